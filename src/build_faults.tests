// Builds that spill and split again, on a simulated machine where things go wrong.
import io
import sim
import system
import server/scenarios {
  CommandResult, check_all_or_nothing, check_concurrent, main_host, read_file_bytes, run_command,
  write_file,
}
import ./build
import ./chunks { Budget }
import ./helpers { old_output, records_of }
import ./machine { on_machine_with }
import ./point { Point }
import ./refusal { Refusal }

// With this budget, `cloud` has chunks that fit, an overfull one and a pile.
const budget = Budget {
  working_bytes: 1 << 20,
  chunk_points: 3,
  sample_spacing: 1,
  grid_bits: 3,
  workers: 2,
}

fn cloud(value: u32) -> List<u8> {
  positions =
    List.filled(4, (0, 0, 0)) + [(7, 5, 0), (1, 0, 0), (2, 5, 0), (6, 5, 4), (3, 4, 0), (0, 4, 1)]
  records_of(positions.map(((x, y, z)) => Point { x: i32(x), y: i32(y), z: i32(z), value }))
}

// It's like the real build command, whose smallest budget would need far larger inputs.
fn main() -> u8 {
  [input, output] = Env.args() else return 2
  build.build("{input}", "{output}", _ => budget, ".") catch e {
    return match e {
      Refusal(:input(_, problem) | :output(problem)) =>
        io.report(1, "{system.unquoted_line(problem.name)}")
      Refusal(:line(_, _, _)) => panic("a build reads no lines")
      io.Error(failure) => io.report(1, "{system.unquoted_line(failure.reason.name)}")
    }
  }

  0
}

// The machine has two inputs, and the output of an earlier build.
const files: [(Str, [u8])] = [("in", cloud(1)), ("other", cloud(2)), ("out", old_output)]

test "after a kill, a power loss or a disk error, build's output is the old or the new"
    with scenarios {
  on_machine_with(main, files, () => check_all_or_nothing("in out"))
}

test "two builds can share a spill folder, and even an output" with scenarios {
  on_machine_with(main, files, () => check_concurrent("in out", each("other out", "other second")))
}

test "build reports a full disk, and leaves the files as they were" with scenarios {
  on_machine_with(main, files, () => {
    main_host().edit_disk((edit disk) => { disk.free_bytes = each(0, 100, 200, 500) })
    expect run_command("in out") == CommandResult { exit_code: 1, stderr: "full\n" }
    main_host().edit_disk((edit disk) => {
      expect disk.files
        == Map.of_pairs([("in", cloud(1)), ("other", cloud(2)), ("out", old_output)])
    })
  })
}

const last_operation = 120

// Each change keeps the file's size and time, so only the build's own checks can notice it.
test "an input that changes during a build never gives a mixed output" with scenarios {
  on_machine_with(main, files, () => {
    expect run_command("in before").exit_code == 0

    // One point moves to another chunk, to a cell that's in none, or out of the bounds, or it gets
    // a value that's too wide for a narrow key.
    var changed = cloud(1)
    (x, y, z, value) =
      each((7, 5, 0, 1), (7, 0, 0, 1), (1000, 0, 0, 1), (7, 7, 7, 1), (0, 0, 0, 0xffff_ffff))
    Point { x: i32(x), y: i32(y), z: i32(z), value: u32(value) }.store(edit changed, 0)
    write_file("changed", changed)
    expect run_command("changed after").exit_code == 0

    operation = each(1..=last_operation)
    (result, change) = sim.pause_at_file_operation(
      operation,
      1m,
      () => run_command("in out"),
      _ => main_host().edit_disk((edit disk) => { disk.files["in"] = changed }),
    )

    if operation == last_operation { expect change is none }  // So no operation was left out.
    if result.exit_code == 0 {
      expect [read_file_bytes("before"), read_file_bytes("after")].has(read_file_bytes("out"))
    } else {
      expect result.exit_code == 1 and result.stderr is "changed\n" | "points_differ\n"
      expect read_file_bytes("out") == old_output
    }
  })
}

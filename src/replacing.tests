// Which files are replaced, through the real main on a simulated machine.
import sim
import server/scenarios { CommandResult, main_host, read_file_bytes, run_command, write_file }
import ./layout
import ./machine { bytes_of, failure, with_sample }
import ./messages { is_output, not_ordered }

// Runs a command that writes the file "out", where there's only an empty one.
fn output_of(command: Str) -> List<u8> {
  write_file("out", "")
  expect run_command(command, input: "7 8 9\n") == CommandResult {}
  bytes_of("out")
}

// Each file is some of an ordered one, perhaps with a byte changed, and then any other bytes.
test "build replaces a file just if it's empty, or begins with a whole and undamaged header" (
  rest: List<u8>,
  has_decimals: Bool,
) with scenarios {
  with_sample(() => {
    built = output_of("build in out")
    write_file(
      "other",
      output_of(if has_decimals { "pack --decimals 2 - out" } else { "pack - out" }),
    )
    ordered = output_of("build other out")
    header = ordered[..if has_decimals { layout.decimal_header_bytes } else { layout.header_bytes }]
    size = sim.one_of([0, header.size - 1, header.size, ordered.size, Sim.below(ordered.size)])
    var there = concat([ordered[..size], rest])
    if size > 0 and sim.one_of([false, true]) { there[Sim.below(size)] ^= u8(1 + Sim.below(255)) }

    write_file("out", there)
    if there.is_empty() or there.starts_with(header) {
      expect run_command("build in out") == CommandResult {}
      expect read_file_bytes("out") == built
    } else {
      expect run_command("build in out") == failure("out: {not_ordered}")
      expect read_file_bytes("out") == there
    }
  })
}

test "only an output that's the input is reported before one that isn't ordered" with scenarios {
  with_sample(() => {
    write_file("out", "1 2 3\n")
    write_file("text", "4 5 6\n")
    expect run_command("build {each("in --spill missing", "text", "missing")} out")
      == failure("out: {not_ordered}")
    expect run_command("build out ./out") == failure("out: {is_output}")
  })
}

// Looking and renaming are two steps, so the very last operations are too late.
test "neither command replaces a text that arrives before the new output is all written"
    with scenarios {
  with_sample(() => {
    command = each("build in out", "pack - out")
    whole = output_of(command)
    var operation = 1
    loop {
      write_file("out", "")
      (result, was_written) = sim.pause_at_file_operation(
        operation,
        1m,
        () => run_command(command, input: "7 8 9\n"),
        _ => {
          is_written = main_host().edit_disk((edit disk) => disk.files.values().has(whole))
          write_file("out", "4 5 6\n")
          is_written
        },
      )

      if was_written != false { break }
      expect result.exit_code == 1 and result.stderr.contains("won't replace it")
      expect read_file_bytes("out") == "4 5 6\n".bytes
      operation += 1
    }

    expect operation > 1
  })
}

// Inputs that change while `pack` or `build` is reading them.
import sim
import server/scenarios { CommandResult, read_file_bytes, run_command, write_file }
import ./helpers { old_output, records_of, text_of }
import ./machine { on_machine, sample, with_sample }
import ./point { Point }

test "pack doesn't make up a point from a text that's rewritten meanwhile" with scenarios {
  on_machine(() => {
    write_file("text", "1 2 3\n")
    (result, _) = sim.pause_at_file_operation(
      each(1..=30),
      1m,
      () => run_command("pack text packed"),
      _ => write_file("text", "1 2 345\n"),
    )

    if result.exit_code == 0 {
      expect read_file_bytes("packed") != records_of([Point { x: 1, y: 2, z: 34 }])
    }
  })
}

type Outcome = from_new | refused | from_old | mixed

// Changes the file "input" just before each of a command's file operations in turn. Returns what
// came of that, without repeats.
fn outcomes_of_a_change(command: Str, before: [u8], after: [u8]) -> List<Outcome> {
  outputs = [before.list(), after.list()].map(input => {
    write_file("input", input)
    expect run_command(command) == CommandResult {}
    read_file_bytes("out")
  })

  var outcomes = List<Outcome>(), operation = 1
  loop {
    write_file("input", before)
    write_file("out", old_output)
    (result, change) = sim.pause_at_file_operation(
      operation,
      1m,
      () => run_command(command),
      _ => write_file("input", after),
    )

    if change is none { break }
    output = read_file_bytes("out")
    outcomes.push(
      if result.exit_code == 1 and output == old_output {
        :refused
      } else if result.exit_code == 0 and outputs.has(output) {
        if output == outputs[0] { :from_old } else { :from_new }
      } else {
        :mixed
      }
    )

    operation += 1
  }

  outcomes.dedup()
  outcomes
}

// A change is either before all of the reading, or after it, or else it's reported.
test "no command saves anything from an input that changes while it's read" with scenarios {
  with_sample(() => {
    before = each(sample[1..3], sample[..0])
    after = each(sample[1..], sample[2..], sample[3..], sample[4..])  // longer, as long or shorter
    outcomes = if each("build", "pack") == "pack" {
      outcomes_of_a_change("pack input out", text_of(before), text_of(after))
    } else {
      outcomes_of_a_change("build input out", records_of(before), records_of(after))
    }

    expect outcomes == [:from_new, :refused, :from_old]
  })
}

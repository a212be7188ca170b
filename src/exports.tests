// Exports that have more than soundings in them, through the real main on a simulated machine.
import server/scenarios { CommandResult, read_file_bytes, run_command, write_file }
import ./helpers { records_of }
import ./main as tool
import ./point { Point }

fn on_machine(scene: fn()) { scenarios.run(tool.main, autostart: false, scene) }

fn failure(message: Str) -> CommandResult {
  CommandResult { exit_code: 1, stderr: "coarse: {message}\n" }
}

test "a comment is skipped anywhere, even if it has a sounding" with scenarios {
  on_machine(() => {
    text = "\u{feff}# Dive 12\r\n1 2 3\n#4 5 6\n \t# turn at 14:05\n7,8,9\n#\n"
    write_file("text", text)
    expect run_command("pack {each("text", "-")} points", input: text) == CommandResult {}
    expect read_file_bytes("points")
      == records_of([Point { x: 1, y: 2, z: 3 }, Point { x: 7, y: 8, z: 9 }])
  })
}

test "a wrong line is named by a number that counts those that were skipped" with scenarios {
  on_machine(() => {
    (text, message) = each(
      (
        "# depth in mm\n1O0 200 -80000\n101 200 -80003\n",
        "line 2: a coordinate has to be a whole number from -2147483648 to 2147483647",
      ),
      ("1 2 3\n# end of li", "line 2: it has no line feed, so the text may have been cut short"),
    )

    write_file("text", text)
    input = each("text", "-")
    expect run_command("pack {input} points", input: text) == failure("{input}: {message}")
    expect read_file_bytes("points") is none
  })
}

const keeps_text = "it looks like text, so `pack` won't replace it"
const needs_pack = "it looks like text, so use `pack` first to turn it into points"

// Each text is a whole number of points long, so that `build` can't refuse it for its size.
fn save_padded(name: Str, start: [u8], rest: [u8]) -> List<u8> {
  text = concat([start, " ".repeat(16 - (start.size + rest.size) % 16), rest])
  write_file(name, text)
  text
}

test "an export isn't built or replaced, whatever bytes it has in a line that's skipped"
    with scenarios {
  on_machine(() => {
    note = each("# 81°N".bytes.list(), ['#', 0xb0], ['#', 0, 0xff])
    (options, soundings) = each(
      ("", "-2147483648 2 3\n2147483647 5 6\n"),
      ("--decimals 0", "999999999999,2,3\n"),
      ("--decimals 2", "0,2,3\n512251.09,2,3\n"),
      ("--decimals 6", "1.5 2 3\n1.000001 2 3\n"),
    )

    text = if each(true, false) {
      save_padded("text", note, "\n{soundings}")
    } else {
      save_padded("text", concat([soundings, note]), "\n")
    }

    expect run_command("pack {options} text points") == CommandResult {}
    expect run_command("build text ordered") == failure("text: {needs_pack}")
    expect run_command("pack - text", input: "1 2 3\n") == failure("text: {keeps_text}")
    expect read_file_bytes("text") == text and read_file_bytes("ordered") is none
  })
}

test "points that only begin and end as an export does are still built and replaced"
    with scenarios {
  on_machine(() => {
    write_file("points", records_of([Point { x: 35, y: 10, z: -80, value: 0x0a00_0000 }]))
    expect run_command("build points ordered") == CommandResult {}
    expect run_command("pack - points", input: "1 2 3\n") == CommandResult {}
  })
}

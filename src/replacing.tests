// Which files `build` and `pack` will replace. What `pack` spares as a text, `build` mustn't take
// for points either, so the tests of what looks like text try both.
import sim
import server/scenarios { CommandResult, main_host, read_file_bytes, run_command, write_file }
import ./helpers { old_output, records_of }
import ./layout
import ./machine { bytes_of, failure, on_machine, sample, with_sample }
import ./messages { is_output, keeps_text, may_be_points, needs_pack, not_ordered }
import ./point { Point }

test "build doesn't replace its input, whatever kind of file that is" with scenarios {
  with_sample(() => {
    write_file("text", each("100 200 -8000 7\n101 200 -8003 9\n", "x,y,z\r\n1.5,2.5,-80.25\r\n"))
    expect run_command("build in ordered") == CommandResult {}
    input = each("in", "text", "ordered")
    kept = bytes_of(input)
    expect run_command("build {input} ./{input}") == failure("{input}: {is_output}")
    expect bytes_of(input) == kept
  })
}

test "build replaces neither an export nor another dive's points" with scenarios {
  with_sample(() => {
    write_file("line1.csv", "x,y,z\n1,2,-80\n")
    expect run_command("pack {each("", "--decimals 2")} line1.csv dive2.points") == CommandResult {}
    output = each("line1.csv", "dive2.points")
    kept = read_file_bytes(output)
    expect run_command("build in {output}") == failure("{output}: {not_ordered}")
    expect read_file_bytes(output) == kept
  })
}

test "build replaces an empty file, but not the text that its points came from" with scenarios {
  on_machine([("good.tsv", "# Dive 12\r \r\n1\t2\t-80\t\t\r\n"), ("ordered", "")], () => {
    expect run_command("pack good.tsv points") == CommandResult {}
    expect run_command("build points good.tsv") == failure("good.tsv: {not_ordered}")
    expect run_command("build points ordered") == CommandResult {}
  })
}

// Runs a command that writes the file "out", where there's only an empty one.
fn output_of(command: Str) -> List<u8> {
  write_file("out", "")
  expect run_command(command, input: "7 8 9\n") == CommandResult {}
  bytes_of("out")
}

// Each file is some of an ordered one, perhaps with a byte changed, and then any other bytes.
test "build replaces a file just if it's empty, or begins with a whole and undamaged header" (
  rest: List<u8>,
  has_decimals: Bool,
) with scenarios {
  with_sample(() => {
    built = output_of("build in out")
    write_file(
      "other",
      output_of(if has_decimals { "pack --decimals 2 - out" } else { "pack - out" }),
    )
    ordered = output_of("build other out")
    header = ordered[..if has_decimals { layout.decimal_header_bytes } else { layout.header_bytes }]
    size = sim.one_of([0, header.size - 1, header.size, ordered.size, Sim.below(ordered.size)])
    var there = concat([ordered[..size], rest])
    if size > 0 and sim.one_of([false, true]) { there[Sim.below(size)] ^= u8(1 + Sim.below(255)) }

    write_file("out", there)
    if there.is_empty() or there.starts_with(header) {
      expect run_command("build in out") == CommandResult {}
      expect read_file_bytes("out") == built
    } else {
      expect run_command("build in out") == failure("out: {not_ordered}")
      expect read_file_bytes("out") == there
    }
  })
}

test "build reports an output that isn't ordered before all else, unless it's the input"
    with scenarios {
  with_sample(() => {
    write_file("out", "1 2 3\n")
    write_file("text", "4 5 6\n")
    expect run_command("build {each("in --spill missing", "text", "missing")} out")
      == failure("out: {not_ordered}")
    expect run_command("build out ./out") == failure("out: {is_output}")
  })
}

test "pack doesn't replace any of its texts, even one that's empty or wrong" with scenarios {
  on_machine([("a", "1 2 3\n"), ("empty", ""), ("wrong", "1 2 3\n\n1 2\n")], () => {
    expect run_command("pack a empty ./empty") == failure("empty: {is_output}")
    expect run_command("pack empty a empty ./a") == failure("a: {is_output}")
    expect run_command("pack wrong ./wrong") == failure("wrong: {is_output}")
    expect run_command("pack --decimals 1 a ./a") == failure("a: {is_output}")
  })
}

test "pack doesn't replace the last text when the output's name is forgotten" with scenarios {
  on_machine(() => {
    write_file("empty", "")
    write_file("a", "1 2 3\n")
    expect run_command("pack empty empty a") == failure("a: {keeps_text}")

    write_file("a.xyz", "1.25 2.5 -80\n")
    write_file("b.xyz", "1.2500 2.5 -80.000\n1.25 2.5 -80.125\n")
    expect run_command("pack --decimals 2 a.xyz b.xyz") == failure("b.xyz: {keeps_text}")
  })
}

test "pack doesn't replace a text, even one that it wasn't given or couldn't pack" with scenarios {
  on_machine(() => {
    kept = each("4 5 6\n", "x,y,z\r\n1.5,2.5", "\u{feff}")
    write_file("a.xyz", each("1 2 3\n", "1 2\n"))
    write_file("b.xyz", kept)
    expect run_command("pack {each("a.xyz", "-")} b.xyz", input: "1 2 3\n")
      == failure("b.xyz: {keeps_text}")
    expect read_file_bytes("b.xyz") == kept.bytes
  })
}

test "pack doesn't replace a text that's written while it waits for its pipe" with scenarios {
  on_machine(() => {
    packing = scenarios.start_command("pack - copy")
    packing.type_text("1 2 3\n")
    expect packing.wait_for_exit(1s) is none
    write_file("copy", "1 2 3\n")
    packing.close_input()
    expect packing.wait_for_exit(1s) == 1
    expect read_file_bytes("copy") == "1 2 3\n".bytes
  })
}

test "pack does replace an empty file, or one that isn't text" with scenarios {
  on_machine(() => {
    write_file("points", each(List<u8>(), old_output, records_of(sample)))
    expect run_command("pack - points", input: "1 2 3\n") == CommandResult {}
    expect read_file_bytes("points") == records_of([Point { x: 1, y: 2, z: 3 }])
  })
}

// Looking and renaming are two steps, so the very last operations are too late.
test "neither command replaces a text that arrives before the new output is all written"
    with scenarios {
  with_sample(() => {
    command = each("build in out", "pack - out")
    whole = output_of(command)
    var operation = 1
    loop {
      write_file("out", "")
      (result, was_written) = sim.pause_at_file_operation(
        operation,
        1m,
        () => run_command(command, input: "7 8 9\n"),
        _ => {
          is_written = main_host().edit_disk((edit disk) => disk.files.values().has(whole))
          write_file("out", "4 5 6\n")
          is_written
        },
      )

      if was_written != false { break }
      expect result.exit_code == 1 and result.stderr.contains("won't replace it")
      expect read_file_bytes("out") == "4 5 6\n".bytes
      operation += 1
    }

    expect operation > 1
  })
}

test "an export with a ° isn't replaced when it's cut, or has a wrong line" with scenarios {
  on_machine(() => {
    text = "# Heading 270°\nx,y,z\n4.5,5{each(",-8", "\n")}"
    write_file("l1.csv", "# Heading 270°\nx,y,z\n1.5,2,-81\n")
    write_file("l2.csv", text)
    expect run_command("pack --decimals 1 l1.csv l2.csv") == failure("l2.csv: {keeps_text}")
    expect read_file_bytes("l2.csv") == text.bytes
  })
}

test "an export with a ° isn't built into points when it's cut" with scenarios {
  on_machine(() => {
    write_file("cut.csv", "# Heading 270°\nx,y,z\n4.5,5,6\n7.5,8,-81.25\n9,9,-")
    expect run_command("build cut.csv ordered") == failure("cut.csv: {needs_pack}")
    expect read_file_bytes("ordered") is none
  })
}

test "no export in UTF-8 is built or replaced, whatever it says and wherever it's cut" (
  note: Text,
  cut: u8,
) with scenarios {
  on_machine(() => {
    written = note.bytes.filter(byte => byte >= ' ' or byte is '\t' | '\n' | '\r')
    whole = concat([each("", "\u{feff}"), "# ", written, "\r\nx,y,z\n4.5,\u{c}5,6\n", written])
    text = whole[..1 + Int(cut) % whole.size]
    write_file("text", text)
    expect run_command("pack - text", input: "1 2 3\n") == failure("text: {keeps_text}")
    expect run_command("build text ordered") == failure("text: {needs_pack}")
    expect read_file_bytes("text") == text and read_file_bytes("ordered") is none
  })
}

// Each text is a whole number of points long, so that `build` can't refuse it for its size.
fn save_padded(name: Str, start: [u8], rest: [u8]) -> List<u8> {
  text = concat([start, " ".repeat(16 - (start.size + rest.size) % 16), rest])
  write_file(name, text)
  text
}

type NoteLine = heading | first | last

test "an export isn't built or replaced, whatever bytes it has in a line that's skipped"
    with scenarios {
  on_machine(() => {
    note = each("# °N".bytes.list(), ['#', 0xb0], ['#', 0, 0xff])
    (options, soundings) = each(
      ("", "-2147483648 2 3\n2147483647 5 6\n"),
      ("--decimals 0", "999999999999,2,3\n"),
      ("--decimals 2", "0,2,3\n512251.09,2,3\n"),
      ("--decimals 6", "1.5 2 3\n1.000001 2 3\n"),
    )

    text = match each(NoteLine.all) {
      :heading => save_padded("text", note[1..], "\n{soundings}")
      :first => save_padded("text", note, "\n{soundings}")
      :last => save_padded("text", concat([soundings, note]), "\n")
    }

    expect run_command("pack {options} text points") == CommandResult {}
    expect run_command("build text ordered") == failure("text: {needs_pack}")
    expect run_command("pack - text", input: "1 2 3\n") == failure("text: {keeps_text}")
    expect read_file_bytes("text") == text and read_file_bytes("ordered") is none
  })
}

test "points that could be comments and a heading are built and replaced, and aren't packed"
    with scenarios {
  on_machine(() => {
    (x, y, z) = each((1, 2, 3), (35, 10, -80), (-1, -2, -3), (0x23bf_bbef, 49, 50))
    points = records_of([Point { x: i32(x), y: i32(y), z: i32(z), value: 0x0a01_0101 }])
    write_file("points", points)
    expect run_command("build points ordered") == CommandResult {}
    expect run_command("pack - points {each("more", "/dev/null")}", input: "1 2 3\n")
      == failure("points: {may_be_points}")
    expect run_command("pack - points", input: "1 2 3\n") == CommandResult {}
  })
}

test "pack refuses a comment that has a byte 0 and is as long as a point" with scenarios {
  on_machine([("odd.xyz", "# no \u{0} sounding\n")], () => {
    expect run_command("pack odd.xyz points") == failure("odd.xyz: {may_be_points}")
  })
}

test "a text with no soundings that can't be points is packed, and isn't built or replaced"
    with scenarios {
  on_machine(() => {
    write_file("text", each("# none at 81°N\n", "Ost Nord Höhe \n", "# \u{0}\n"))
    expect run_command("pack text {each("points", "/dev/null")}") == CommandResult {}
    expect run_command("build text ordered") == failure("text: {needs_pack}")
    expect run_command("pack - text", input: "1 2 3\n") == failure("text: {keeps_text}")
  })
}

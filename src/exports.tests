// Exports that have more than soundings in them, through the real main on a simulated machine.
import server/scenarios { CommandResult, read_file_bytes, run_command, write_file }
import ./helpers { records_of }
import ./machine { failure, on_machine }
import ./messages {
  empty_field, field_count, keeps_text, may_be_points, needs_pack, not_ordered, unended,
}
import ./point { Point }

test "a comment is skipped anywhere, even if it has a sounding" with scenarios {
  on_machine(() => {
    text = "\u{feff}# Dive 12\r\n1 2 3\n#4 5 6\n \t# turn at 14:05\n7,8,9\n#\n"
    write_file("text", text)
    expect run_command("pack {each("text", "-")} points", input: text) == CommandResult {}
    expect read_file_bytes("points")
      == records_of([Point { x: 1, y: 2, z: 3 }, Point { x: 7, y: 8, z: 9 }])
  })
}

test "each text has its own heading, and packs as it would with only its soundings" with scenarios {
  on_machine(() => {
    soundings = [
      "512251.09,6123490.21,-81.32,1970\r\n",
      "512251.94,6123489.88,-81.3,2673\r\n",
      "512252.82 6123489.58 -81.34 2462\n",
      "512260,6123500.05,-80.5\n",
    ]

    write_file(
      "a.csv",
      "\u{feff}# Dive 12, UTM zone 33N\r\n\r\nEasting,Northing,Depth,Intensity\r\n{soundings[0]}"
        + "#512251.5,6123490,-12.5,9\r\n{soundings[1]}",
    )
    piped = "\u{feff}y x depth (m)\n \t# turn at 14:05\n{soundings[2]}#\n"
    write_file("c.csv", "{soundings[3]}# 1 sounding\n")
    expect run_command("pack --decimals 2 a.csv - c.csv points", input: piped) == CommandResult {}
    expect run_command("build points ordered") == CommandResult {}
    expect run_command("read ordered --text") == CommandResult {
      stdout: "512251.09 6123490.21 -81.32 1970\n512260.00 6123500.05 -80.50 0\n"
        + "512252.82 6123489.58 -81.34 2462\n512251.94 6123489.88 -81.30 2673\n",
    }

    expect run_command("pack --decimals 2 - trimmed", input: soundings.join("")) == CommandResult {}
    expect read_file_bytes("points") == read_file_bytes("trimmed")
  })
}

test "a text with only a comment and a heading packs no points" with scenarios {
  on_machine(() => {
    write_file("empty.xyz", "# no soundings on this line\nx y z\n")
    expect run_command("pack empty.xyz - points", input: "7 8 -90\n") == CommandResult {}
    expect read_file_bytes("points") == records_of([Point { x: 7, y: 8, z: -90 }])
  })
}

const not_whole = "a coordinate has to be a whole number from -2147483648 to 2147483647"

test "column names further down are wrong" with scenarios {
  on_machine(() => {
    write_file("a.csv", "x,y,z\n1,2,-80\n")
    write_file("b.csv", "# second line of the dive\n\nx,y,z\n3,4,-81\nx,y,z\n5,6,-82\n")
    expect run_command("pack a.csv b.csv {each("points", "/dev/null")}")
      == failure("b.csv: line 5: {not_whole}")
  })
}

test "a wrong line is named by a number that counts those that were skipped" with scenarios {
  on_machine(() => {
    (text, message) = each(
      ("# depth in mm\n1O0 200 -80000\n101 200 -80003\n", "line 2: {not_whole}"),
      ("x y z\n1 2 3 # wreck\n", "line 2: {field_count}"),
      ("x y z\n1 2 3\n# end of li", "line 3: {unended}"),
      ("# Dive 12\nx y z", "line 2: {unended}"),
    )

    write_file("text", text)
    input = each("text", "-")
    expect run_command("pack {input} points", input: text) == failure("{input}: {message}")
    expect read_file_bytes("points") is none
  })
}

// Each text is a whole number of points long, so that `build` can't refuse it for its size.
fn save_padded(name: Str, start: [u8], rest: [u8]) -> List<u8> {
  text = concat([start, " ".repeat(16 - (start.size + rest.size) % 16), rest])
  write_file(name, text)
  text
}

type Place = heading | first | last

test "an export isn't built or replaced, whatever bytes it has in a line that's skipped"
    with scenarios {
  on_machine(() => {
    note = each("# °N".bytes.list(), ['#', 0xb0], ['#', 0, 0xff])
    (options, soundings) = each(
      ("", "-2147483648 2 3\n2147483647 5 6\n"),
      ("--decimals 0", "999999999999,2,3\n"),
      ("--decimals 2", "0,2,3\n512251.09,2,3\n"),
      ("--decimals 6", "1.5 2 3\n1.000001 2 3\n"),
    )

    text = match each(Place.all) {
      :heading => save_padded("text", note[1..], "\n{soundings}")
      :first => save_padded("text", note, "\n{soundings}")
      :last => save_padded("text", concat([soundings, note]), "\n")
    }

    expect run_command("pack {options} text points") == CommandResult {}
    expect run_command("build text ordered") == failure("text: {needs_pack}")
    expect run_command("pack - text", input: "1 2 3\n") == failure("text: {keeps_text}")
    expect read_file_bytes("text") == text and read_file_bytes("ordered") is none
  })
}

test "points that could be comments and a heading are still built and replaced, and aren't packed"
    with scenarios {
  on_machine(() => {
    (x, y, z) = each((1, 2, 3), (35, 10, -80), (-1, -2, -3), (0x23bf_bbef, 49, 50))
    points = records_of([Point { x: i32(x), y: i32(y), z: i32(z), value: 0x0a01_0101 }])
    write_file("points", points)
    expect run_command("build points ordered") == CommandResult {}
    expect run_command("pack - points {each("more", "/dev/null")}", input: "1 2 3\n")
      == failure("points: {may_be_points}")
    expect run_command("pack - points", input: "1 2 3\n") == CommandResult {}
  })
}

test "any other text with no soundings is packed, and isn't built or replaced" with scenarios {
  on_machine(() => {
    write_file("text", each("# none at 81°N\n", "Ost Nord Höhe \n", "# \u{0}\n"))
    expect run_command("pack text {each("points", "/dev/null")}") == CommandResult {}
    expect run_command("build text ordered") == failure("text: {needs_pack}")
    expect run_command("pack - text", input: "1 2 3\n") == failure("text: {keeps_text}")
  })
}

test "an export with a ° isn't replaced when it's cut, or has a wrong line" with scenarios {
  on_machine(() => {
    text = "# Heading 270°\nx,y,z\n4.5,5{each(",-8", "\n")}"
    write_file("l1.csv", "# Heading 270°\nx,y,z\n1.5,2,-81\n")
    write_file("l2.csv", text)
    expect run_command("pack --decimals 1 l1.csv l2.csv") == failure("l2.csv: {keeps_text}")
    expect read_file_bytes("l2.csv") == text.bytes
  })
}

test "nor is it built into points" with scenarios {
  on_machine(() => {
    write_file("cut.csv", "# Heading 270°\nx,y,z\n4.5,5,6\n7.5,8,-81.25\n9,9,-")
    expect run_command("build cut.csv ordered") == failure("cut.csv: {needs_pack}")
    expect read_file_bytes("ordered") is none
  })
}

test "nor is any export in UTF-8, whatever it says and wherever it's cut" (note: Text, cut: u8)
    with scenarios {
  on_machine(() => {
    written = note.bytes.filter(byte => byte >= ' ' or byte is '\t' | '\n' | '\r')
    whole = concat([each("", "\u{feff}"), "# ", written, "\r\nx,y,z\n4.5,\u{c}5,6\n", written])
    text = whole[..1 + Int(cut) % whole.size]
    write_file("text", text)
    expect run_command("pack - text", input: "1 2 3\n") == failure("text: {keeps_text}")
    expect run_command("build text ordered") == failure("text: {needs_pack}")
    expect read_file_bytes("text") == text and read_file_bytes("ordered") is none
  })
}

test "an empty field between tabs is refused, and doesn't make a false depth" with scenarios {
  on_machine(() => {
    write_file(
      "line.tsv",
      "x\ty\tz\techo\n512251.09\t6123490.21\t-81.32\t1970\n512251.94\t6123489.88\t\t2673\n",
    )
    expect run_command("pack --decimals 2 line.tsv points")
      == failure("line.tsv: line 3: {empty_field}")
    expect read_file_bytes("points") is none
  })
}

// Two tabs before the last of three numbers, any after it, and any among four.
const good_tabs = "# Dive 12\r \r\n1\t2\t-80\t\t\r\n\t2 3 -81\n5\t\t6 -82\n\t6\t\t7\t\t-83\t\t9\n"

test "other tabs are only blanks" with scenarios {
  on_machine(() => {
    write_file("good.tsv", good_tabs)
    expect run_command("pack good.tsv points") == CommandResult {}
    expect read_file_bytes("points") == records_of([
      Point { x: 1, y: 2, z: -80 },
      Point { x: 2, y: 3, z: -81 },
      Point { x: 5, y: 6, z: -82 },
      Point { x: 6, y: 7, z: -83, value: 9 },
    ])

    write_file("ordered", "")
    expect run_command("build points good.tsv") == failure("good.tsv: {not_ordered}")
    expect run_command("build points ordered") == CommandResult {}
  })
}

const has_return = "a comment has more after a carriage return, but only a line feed ends a line"

test "a comment doesn't swallow lines that end in a carriage return alone" with scenarios {
  on_machine(() => {
    text = "# Dive\rx,y,z\r1,2,3\r4,5,6\r"
    input = each("text", "-")
    for (given, message) in [(copy text, unended), ("{text}\n", has_return)] {
      write_file("text", given)
      expect run_command("pack {input} points", input: given)
        == failure("{input}: line 1: {message}")
      expect read_file_bytes("points") is none
    }
  })
}

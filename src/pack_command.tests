// What `pack` makes of its texts, through the real main on a simulated machine.
import server/scenarios { CommandResult, read_file_bytes, run_command, write_file }
import ./helpers { old_output, records_of, text_of }
import ./machine { failure, on_machine, sample }
import ./messages { empty_field, field_count, unended }
import ./point { Point }

test "pack names a bad line, and writes nothing" with scenarios {
  on_machine(() => {
    write_file("text", "1 2 3\n\n1 2\n")
    expect run_command("pack text packed") == failure("text: line 3: {field_count}")
    expect read_file_bytes("packed") is none
  })
}

test "pack splits a line at its commas, and then not at its blanks" with scenarios {
  on_machine(() => {
    expect run_command("pack - points", input: "12,5,-80\n") == CommandResult {}
    expect read_file_bytes("points") == records_of([Point { x: 12, y: 5, z: -80 }])
    expect run_command("pack - points", input: "12,5,-80\n12,5 7 80\n")
      == failure("-: line 2: {field_count}")
  })
}

test "texts are packed in order, each with its own byte-order mark" with scenarios {
  on_machine(() => {
    write_file("a", concat(["\u{feff}", text_of(sample[..2])]))
    write_file("empty", "")
    write_file("b", concat(["\u{feff}", text_of(sample[3..])]))
    expect run_command("pack a empty - b points", input: "\u{feff}11,20,-10,4\n")
      == CommandResult {}
    expect read_file_bytes("points") == records_of(sample)
  })
}

test "the first text that fails is named with its own line, and nothing is written" with scenarios {
  on_machine(() => {
    write_file("good", "1 2 3\n4 5 6\n7 8 9\n")
    write_file("cut", "1 2 3\n4 5 6")
    write_file("points", old_output)
    (texts, message) = each(
      ("good cut good", "cut: line 2: {unended}"),
      ("good - cut", "-: line 1: {empty_field}"),
      ("cut missing", "cut: line 2: {unended}"),
      ("good missing cut", "missing: no such file or folder"),
    )

    expect run_command("pack {texts} {each("points", "/dev/null")}", input: "1,,3\n")
      == failure(message)
    expect read_file_bytes("points") == old_output
  })
}

test "pack needs a text, and takes - only once" with scenarios {
  on_machine([("a", "1 2 3\n")], () => {
    expect run_command(each("pack points", "pack - a - points")).exit_code == 2
  })
}

test "pack refuses a text that's cut inside its last line" with scenarios {
  on_machine(() => {
    text = "0 0 -80000\n100 0 -80"
    write_file("text", text)
    input = each("text", "-")
    expect run_command("pack {input} {each("points", "/dev/null")}", input: text)
      == failure("{input}: line 2: {unended}")
    expect read_file_bytes("points") is none
  })
}

test "any bytes after the last line feed are wrong, unless an earlier line is" with scenarios {
  on_machine(() => {
    (text, message) = each(
      ("5 6 -70\r\n\r\n7 8 -90\r", "line 3: {unended}"),
      ("1 2 3\n ", "line 2: {unended}"),
      ("1 2 3\n4 x", "line 2: {unended}"),
      ("\u{feff}1 2 3", "line 1: {unended}"),
      ("1 2\n3 4 5", "line 1: {field_count}"),
    )

    write_file("text", text)
    write_file("points", old_output)
    input = each("text", "-")
    expect run_command("pack {input} points", input: text) == failure("{input}: {message}")
    expect read_file_bytes("points") == old_output
  })
}

test "an empty text, or a byte-order mark alone, packs no points" with scenarios {
  on_machine(() => {
    text = each("", "\u{feff}")
    write_file("text", text)
    expect run_command("pack {each("text", "-")} points", input: text) == CommandResult {}
    expect read_file_bytes("points") == "".bytes
  })
}

test "a comment is skipped anywhere, even if it has a sounding" with scenarios {
  on_machine(() => {
    text = "\u{feff}# Dive 12\r\n1 2 3\n#4 5 6\n \t# turn at 14:05\n7,8,9\n#\n"
    write_file("text", text)
    expect run_command("pack {each("text", "-")} points", input: text) == CommandResult {}
    expect read_file_bytes("points")
      == records_of([Point { x: 1, y: 2, z: 3 }, Point { x: 7, y: 8, z: 9 }])
  })
}

test "each text has its own heading, and packs as it would with only its soundings" with scenarios {
  on_machine(() => {
    soundings = [
      "512251.09,6123490.21,-81.32,1970\r\n",
      "512251.94,6123489.88,-81.3,2673\r\n",
      "512252.82 6123489.58 -81.34 2462\n",
      "512260,6123500.05,-80.5\n",
    ]

    write_file(
      "a.csv",
      "\u{feff}# Dive 12, UTM zone 33N\r\n\r\nEasting,Northing,Depth,Intensity\r\n{soundings[0]}"
        + "#512251.5,6123490,-12.5,9\r\n{soundings[1]}",
    )
    piped = "\u{feff}y x depth (m)\n \t# turn at 14:05\n{soundings[2]}#\n"
    write_file("c.csv", "{soundings[3]}# 1 sounding\n")
    expect run_command("pack --decimals 2 a.csv - c.csv points", input: piped) == CommandResult {}
    expect run_command("build points ordered") == CommandResult {}
    expect run_command("read ordered --text") == CommandResult {
      stdout: "512251.09 6123490.21 -81.32 1970\n512260.00 6123500.05 -80.50 0\n"
        + "512252.82 6123489.58 -81.34 2462\n512251.94 6123489.88 -81.30 2673\n",
    }

    expect run_command("pack --decimals 2 - trimmed", input: soundings.join("")) == CommandResult {}
    expect read_file_bytes("points") == read_file_bytes("trimmed")
  })
}

test "a text with only a comment and a heading packs no points" with scenarios {
  on_machine(() => {
    write_file("empty.xyz", "# no soundings on this line\nx y z\n")
    expect run_command("pack empty.xyz - points", input: "7 8 -90\n") == CommandResult {}
    expect read_file_bytes("points") == records_of([Point { x: 7, y: 8, z: -90 }])
  })
}

const not_whole = "a coordinate has to be a whole number from -2147483648 to 2147483647"

test "column names after a text's first sounding are wrong" with scenarios {
  on_machine(() => {
    write_file("a.csv", "x,y,z\n1,2,-80\n")
    write_file("b.csv", "# second line of the dive\n\nx,y,z\n3,4,-81\nx,y,z\n5,6,-82\n")
    expect run_command("pack a.csv b.csv {each("points", "/dev/null")}")
      == failure("b.csv: line 5: {not_whole}")
  })
}

test "a wrong line is named by a number that counts those that were skipped" with scenarios {
  on_machine(() => {
    (text, message) = each(
      ("# depth in mm\n1O0 200 -80000\n101 200 -80003\n", "line 2: {not_whole}"),
      ("x y z\n1 2 3 # wreck\n", "line 2: {field_count}"),
      ("x y z\n1 2 3\n# end of li", "line 3: {unended}"),
      ("# Dive 12\nx y z", "line 2: {unended}"),
    )

    write_file("text", text)
    input = each("text", "-")
    expect run_command("pack {input} points", input: text) == failure("{input}: {message}")
    expect read_file_bytes("points") is none
  })
}

test "an empty field between tabs is refused, and doesn't make a false depth" with scenarios {
  on_machine(() => {
    write_file(
      "line.tsv",
      "x\ty\tz\techo\n512251.09\t6123490.21\t-81.32\t1970\n512251.94\t6123489.88\t\t2673\n",
    )
    expect run_command("pack --decimals 2 line.tsv points")
      == failure("line.tsv: line 3: {empty_field}")
    expect read_file_bytes("points") is none
  })
}

// Two tabs before the last of three numbers, any after it, and any among four.
const good_tabs = "# Dive 12\r \r\n1\t2\t-80\t\t\r\n\t2 3 -81\n5\t\t6 -82\n\t6\t\t7\t\t-83\t\t9\n"

test "tabs that leave no column empty are only blanks" with scenarios {
  on_machine(() => {
    write_file("good.tsv", good_tabs)
    expect run_command("pack good.tsv points") == CommandResult {}
    expect read_file_bytes("points") == records_of([
      Point { x: 1, y: 2, z: -80 },
      Point { x: 2, y: 3, z: -81 },
      Point { x: 5, y: 6, z: -82 },
      Point { x: 6, y: 7, z: -83, value: 9 },
    ])
  })
}

const has_return = "a comment has more after a carriage return, but only a line feed ends a line"

test "a comment doesn't swallow lines that end in a carriage return alone" with scenarios {
  on_machine(() => {
    text = "# Dive\rx,y,z\r1,2,3\r4,5,6\r"
    input = each("text", "-")
    for (given, message) in [(copy text, unended), ("{text}\n", has_return)] {
      write_file("text", given)
      expect run_command("pack {input} points", input: given)
        == failure("{input}: line 1: {message}")
      expect read_file_bytes("points") is none
    }
  })
}

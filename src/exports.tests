// Exports that have more than soundings in them, through the real main on a simulated machine.
import server/scenarios { CommandResult, read_file_bytes, run_command, write_file }
import ./helpers { records_of }
import ./machine { failure, on_machine }
import ./messages { empty_field, field_count, unended }
import ./point { Point }

test "a comment is skipped anywhere, even if it has a sounding" with scenarios {
  on_machine(() => {
    text = "\u{feff}# Dive 12\r\n1 2 3\n#4 5 6\n \t# turn at 14:05\n7,8,9\n#\n"
    write_file("text", text)
    expect run_command("pack {each("text", "-")} points", input: text) == CommandResult {}
    expect read_file_bytes("points")
      == records_of([Point { x: 1, y: 2, z: 3 }, Point { x: 7, y: 8, z: 9 }])
  })
}

test "each text has its own heading, and packs as it would with only its soundings" with scenarios {
  on_machine(() => {
    soundings = [
      "512251.09,6123490.21,-81.32,1970\r\n",
      "512251.94,6123489.88,-81.3,2673\r\n",
      "512252.82 6123489.58 -81.34 2462\n",
      "512260,6123500.05,-80.5\n",
    ]

    write_file(
      "a.csv",
      "\u{feff}# Dive 12, UTM zone 33N\r\n\r\nEasting,Northing,Depth,Intensity\r\n{soundings[0]}"
        + "#512251.5,6123490,-12.5,9\r\n{soundings[1]}",
    )
    piped = "\u{feff}y x depth (m)\n \t# turn at 14:05\n{soundings[2]}#\n"
    write_file("c.csv", "{soundings[3]}# 1 sounding\n")
    expect run_command("pack --decimals 2 a.csv - c.csv points", input: piped) == CommandResult {}
    expect run_command("build points ordered") == CommandResult {}
    expect run_command("read ordered --text") == CommandResult {
      stdout: "512251.09 6123490.21 -81.32 1970\n512260.00 6123500.05 -80.50 0\n"
        + "512252.82 6123489.58 -81.34 2462\n512251.94 6123489.88 -81.30 2673\n",
    }

    expect run_command("pack --decimals 2 - trimmed", input: soundings.join("")) == CommandResult {}
    expect read_file_bytes("points") == read_file_bytes("trimmed")
  })
}

test "a text with only a comment and a heading packs no points" with scenarios {
  on_machine(() => {
    write_file("empty.xyz", "# no soundings on this line\nx y z\n")
    expect run_command("pack empty.xyz - points", input: "7 8 -90\n") == CommandResult {}
    expect read_file_bytes("points") == records_of([Point { x: 7, y: 8, z: -90 }])
  })
}

const not_whole = "a coordinate has to be a whole number from -2147483648 to 2147483647"

test "column names further down are wrong" with scenarios {
  on_machine(() => {
    write_file("a.csv", "x,y,z\n1,2,-80\n")
    write_file("b.csv", "# second line of the dive\n\nx,y,z\n3,4,-81\nx,y,z\n5,6,-82\n")
    expect run_command("pack a.csv b.csv {each("points", "/dev/null")}")
      == failure("b.csv: line 5: {not_whole}")
  })
}

test "a wrong line is named by a number that counts those that were skipped" with scenarios {
  on_machine(() => {
    (text, message) = each(
      ("# depth in mm\n1O0 200 -80000\n101 200 -80003\n", "line 2: {not_whole}"),
      ("x y z\n1 2 3 # wreck\n", "line 2: {field_count}"),
      ("x y z\n1 2 3\n# end of li", "line 3: {unended}"),
      ("# Dive 12\nx y z", "line 2: {unended}"),
    )

    write_file("text", text)
    input = each("text", "-")
    expect run_command("pack {input} points", input: text) == failure("{input}: {message}")
    expect read_file_bytes("points") is none
  })
}

test "an empty field between tabs is refused, and doesn't make a false depth" with scenarios {
  on_machine(() => {
    write_file(
      "line.tsv",
      "x\ty\tz\techo\n512251.09\t6123490.21\t-81.32\t1970\n512251.94\t6123489.88\t\t2673\n",
    )
    expect run_command("pack --decimals 2 line.tsv points")
      == failure("line.tsv: line 3: {empty_field}")
    expect read_file_bytes("points") is none
  })
}

// Two tabs before the last of three numbers, any after it, and any among four.
const good_tabs = "# Dive 12\r \r\n1\t2\t-80\t\t\r\n\t2 3 -81\n5\t\t6 -82\n\t6\t\t7\t\t-83\t\t9\n"

test "other tabs are only blanks" with scenarios {
  on_machine(() => {
    write_file("good.tsv", good_tabs)
    expect run_command("pack good.tsv points") == CommandResult {}
    expect read_file_bytes("points") == records_of([
      Point { x: 1, y: 2, z: -80 },
      Point { x: 2, y: 3, z: -81 },
      Point { x: 5, y: 6, z: -82 },
      Point { x: 6, y: 7, z: -83, value: 9 },
    ])
  })
}

const has_return = "a comment has more after a carriage return, but only a line feed ends a line"

test "a comment doesn't swallow lines that end in a carriage return alone" with scenarios {
  on_machine(() => {
    text = "# Dive\rx,y,z\r1,2,3\r4,5,6\r"
    input = each("text", "-")
    for (given, message) in [(copy text, unended), ("{text}\n", has_return)] {
      write_file("text", given)
      expect run_command("pack {input} points", input: given)
        == failure("{input}: line 1: {message}")
      expect read_file_bytes("points") is none
    }
  })
}

// Soundings with decimals, through the real main on a simulated machine.
import server/scenarios { CommandResult, read_file_bytes, run_command, write_file }
import ./envelope { Footer }
import ./frame { Frame }
import ./helpers { earlier, points_of, records_of, text_of }
import ./main as tool
import ./point { Point }

fn on_machine(scene: fn()) { scenarios.run(tool.main, autostart: false, scene) }

fn bytes_of(name: Str) -> List<u8> { read_file_bytes(name) else panic("the file is missing") }

fn expect_failure(command: Str, message: Str, input: Str = "") {
  result = run_command(command, input: input)
  expect result.exit_code == 1 and result.stdout == "" and result.stderr.contains(message)
}

test "a file of points with decimals, worked by hand" with scenarios {
  on_machine(() => {
    text = "42949672.95,-0.01,3,7\n42949672.97 1 2\n"
    expect run_command("pack --decimals 2 - points", input: text) == CommandResult {}
    expect bytes_of("points") == concat([
      envelope.mark,
      records_of([Point { x: -1, y: -1, z: 300, value: 7 }, Point { x: 1, y: 100, z: 200 }]),
      Footer { frame: Frame { places: 2, lowest: [4_294_967_295, -1, 200] }, count: 2 }.encode(),
    ])
  })
}

test "pack refuses what it would have to round, and a wrong number of places" with scenarios {
  on_machine(() => {
    write_file("a.xyz", "1.25 2.5 -80\n")
    write_file("b.xyz", "1.2500 2.5 -80.000\n1.25 2.5 -80.125\n")
    expect_failure(
      "pack --decimals 2 a.xyz b.xyz points",
      "b.xyz: line 2: a coordinate has more decimal places",
    )
    expect_failure("pack --decimals 2 a.xyz b.xyz", "b.xyz: it looks like text")
    expect run_command("pack --decimals {each("7", "-1", "2.0")} a.xyz points").exit_code == 2
    expect read_file_bytes("points") is none
  })
}

const too_far = "it and an earlier point are too far apart"

test "pack refuses the first line that's too far from those of any text" with scenarios {
  on_machine(() => {
    write_file("points", earlier)
    output = each("points", "/dev/null")
    text = "0 6123456.780 -80\n0 1828489.485 -80\n0 6123456.781 -80\n"
    expect_failure("pack --decimals 3 - {output}", "-: line 3: {too_far}", text)

    write_file("north", "0 6123456.781 -80\n")
    write_file("text", text)
    input = each("text", "-")
    expect_failure("pack --decimals 3 north {input} {output}", "{input}: line 2: {too_far}", text)
    expect bytes_of("points") == earlier.bytes
  })
}

test "a plain file can hold the mark of a file with decimals, but can't begin with it"
    with scenarios {
  on_machine(() => {
    write_file("mark", text_of(points_of(envelope.mark)))
    expect_failure("pack - mark points", "mark: its first point would be taken for the mark", "\n")
    expect run_command("pack - mark points", input: "1 2 3\n") == CommandResult {}
    expect run_command("build points ordered") == CommandResult {}
    expect run_command("pack --decimals 0 mark points") == CommandResult {}
  })
}

// The main job from start to end, on a simulated machine. Each command's own tests are in
// pack_command.tests, build_command.tests and read_command.tests.
import server/scenarios { CommandResult, read_file_bytes, run_command }
import ./helpers { records_of }
import ./machine { on_machine, sample }

test "text goes in by pack, and comes out by read" with scenarios {
  on_machine(() => {
    text = "13 23 -7 1\n10 20 -10 3\r\n\n11 20 -10 4\n10 20 -10 2\n12 20 -10 5\n"
    expect run_command("pack - packed", input: text) == CommandResult {}
    expect read_file_bytes("packed") == records_of(sample)
    expect run_command("build packed out") == CommandResult {}

    expect run_command("read out --text --level 0") == CommandResult { stdout: "10 20 -10 2\n" }
    expect run_command("read out --text").stdout
      == "10 20 -10 2\n12 20 -10 5\n13 23 -7 1\n11 20 -10 4\n10 20 -10 3\n"
    expect run_command("read out --text -x 11:12").stdout == "12 20 -10 5\n11 20 -10 4\n"
    expect run_command("read out --text -y 21:99").stdout == "13 23 -7 1\n"
    expect run_command("read out --text -x 11:11 -z -10:-10 --level 1").stdout == "10 20 -10 2\n"
  })
}

const export = """
  x,y,z,echo
  500000.3,6100000.3,-80,8
  500000,6100000,-80.3,9
  500000.3,6100000.1,-80.2,1
  500000.1,6100000,-80.3,5
  500000,6100000,-80.3,4
  500000.2,6100000.1,-80.2,6

  """

const export_info = """
  6 points in x 500000.0:500000.3, y 6100000.0:6100000.3, z -80.3:-80.0
  level  cube width    new points  points so far    prefix bytes
      0         0.4             1              1             465
      1         0.2             2              3             497
      2         0.1             2              5             529
      3     repeats             1              6             545

  """

test "a dive's export goes to an overview and one region" with scenarios {
  on_machine([("dive.csv", export), ("spill/note", "room for temporary files\n")], () => {
    expect run_command("pack --decimals 1 dive.csv points") == CommandResult {}
    expect run_command("build points ordered --memory 16M --spill spill") == CommandResult {}
    expect run_command("info ordered") == CommandResult { stdout: export_info }
    expect run_command("read ordered --level 1 -x 500000.3:500000.3 -y 6100000:6100000 --text")
      == CommandResult { stdout: "500000.2 6100000.1 -80.2 6\n" }
    expect run_command("read ordered -z -80.29:-80.21") == CommandResult {}
  })
}

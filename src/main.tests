// The main job from start to end, on a simulated machine. Each command's own tests are in
// pack_command.tests, build_command.tests and read_command.tests.
import server/scenarios { CommandResult, read_file_bytes, run_command }
import ./helpers { records_of }
import ./machine { on_machine, sample }

test "text goes in by pack, and comes out by read" with scenarios {
  on_machine(() => {
    text = "13 23 -7 1\n10 20 -10 3\r\n\n11 20 -10 4\n10 20 -10 2\n12 20 -10 5\n"
    expect run_command("pack - packed", input: text) == CommandResult {}
    expect read_file_bytes("packed") == records_of(sample)
    expect run_command("build packed out") == CommandResult {}

    expect run_command("read out --text --level 0") == CommandResult { stdout: "10 20 -10 2\n" }
    expect run_command("read out --text").stdout
      == "10 20 -10 2\n12 20 -10 5\n13 23 -7 1\n11 20 -10 4\n10 20 -10 3\n"
    expect run_command("read out --text -x 11:12").stdout == "12 20 -10 5\n11 20 -10 4\n"
    expect run_command("read out --text -y 21:99").stdout == "13 23 -7 1\n"
    expect run_command("read out --text -x 11:11 -z -10:-10 --level 1").stdout == "10 20 -10 2\n"
  })
}

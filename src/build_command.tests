// What `build` makes of its input and options, through the real main on a simulated machine.
import server/scenarios { CommandResult, main_host, read_file_bytes, run_command, write_file }
import ./helpers { records_of }
import ./layout
import ./machine { bytes_of, failure, on_machine, sample, with_sample }
import ./messages { already_ordered, needs_pack }

test "the sample's ordered file is the one worked by hand" with scenarios {
  with_sample(() => {
    expect run_command("build in out") == CommandResult {}
    bytes = bytes_of("out")
    header = layout.decode_header(bytes)
    expect header.counts[..4] == [1, 2, 1, 1]
    expect bytes[header.points_at()..] == records_of([3, 4, 0, 2, 1].map(at => sample[at]))
  })
}

test "an empty cloud makes a file with no points" with scenarios {
  on_machine(() => {
    write_file("empty", "")
    expect run_command("build empty out") == CommandResult {}
    expect run_command("info out") == CommandResult { stdout: "0 points\n" }
    expect run_command("read out") == CommandResult {}
  })
}

test "build refuses an input that it can't order, and writes nothing" with scenarios {
  on_machine(() => {
    write_file("odd", [u8(0); 17])
    expect run_command("build odd out")
      == failure("odd: its size isn't a whole number of 16-byte points")
    expect run_command("build . out")
      == failure(".: it's read several times, so it has to be a regular file")
    expect run_command("build missing out") == failure("missing: no such file or folder")
    expect read_file_bytes("out") is none
  })
}

test "build refuses a text" with scenarios {
  on_machine(() => {
    write_file("text", each("100 200 -8000 7\n101 200 -8003 9\n", "x,y,z\r\n1.5,2.5,-80.25\r\n"))
    expect run_command("build text out") == failure("text: {needs_pack}")
    expect read_file_bytes("out") is none
  })
}

// These points' first bytes are those of an ordered file.
test "build refuses an ordered file, but not the points that it was made from" with scenarios {
  on_machine(() => {
    text = "1380011843 171001171 -80000 7\n1380011943 171001171 -80000 9\n"
    write_file("text", text.replace("\n", "\r\n"))
    expect run_command("pack text points") == CommandResult {}
    expect run_command("build points ordered") == CommandResult {}
    expect run_command("build ordered again") == failure("ordered: {already_ordered}")
    expect read_file_bytes("again") is none
    expect run_command("read ordered --text") == CommandResult { stdout: text }
  })
}

test "--memory takes a size that's large enough to work in" with scenarios {
  with_sample(() => {
    expect run_command("build in out --memory 16M") == CommandResult {}
    expect run_command("build in out --memory 2G") == CommandResult {}
    refused = run_command("build in out --memory {each("15M", "512", "lots")}")
    expect refused.exit_code == 2 and refused.stderr.contains("at least 16M")
  })
}

test "a full spill folder is reported with the option that moves it" with scenarios {
  with_sample(() => {
    main_host().edit_disk((edit disk) => { disk.free_bytes = 0 })
    expect run_command("build in out")
      == failure(".: the disk is full (--spill puts temporary files in another folder)")
  })
}

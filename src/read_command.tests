// What `read` and `info` print, through the real main on a simulated machine.
import server/scenarios { CommandResult, run_command, write_file }
import ./helpers { text_of }
import ./machine { bytes_of, failure, on_machine, sample, with_sample }

test "read refuses a wrong option or file" with scenarios {
  with_sample(() => {
    expect run_command("read in") == failure("in: it isn't an ordered point file")
    expect run_command("read in -x 5:4").exit_code == 2
    expect run_command("read in -x 5").exit_code == 2
    expect run_command("read in -x 0:1000000000000").exit_code == 2
    expect run_command("read in -x 4.8:4.2").exit_code == 2
    expect run_command("read in --level 34").exit_code == 2
  })
}

test "read refuses a second range for an axis, and doesn't drop the first" with scenarios {
  with_sample(() => {
    expect run_command("build in ordered") == CommandResult {}
    result = run_command("read ordered -x 1:2 -x 5:6 --text")
    expect result.exit_code == 2 and result.stdout == "" and result.stderr.contains("-x")
  })
}

test "a repeated option that isn't a range takes its last value" with scenarios {
  with_sample(() => {
    expect run_command("build in out") == CommandResult {}
    expect run_command("read out --text --level 2 --level 0 --text")
      == CommandResult { stdout: "10 20 -10 2\n" }
  })
}

test "the help doesn't say that a range can be repeated" with scenarios {
  on_machine(() => {
    help = run_command("read --help")
    expect help.exit_code == 0 and help.stdout.contains("-z LOW:HIGH  the same for z\n")
    expect not help.stdout.contains("repeated")
  })
}

type Axis = x | y | z

data Asked {
  axis: Axis,
  low: Int where 0 <= it <= 3,
  high: Int where 0 <= it <= 3,
  is_joined: Bool,
}

type FewAsked = List<Asked> where it.size <= 4

test "read obeys every range that it's given, or else names an axis that has two" (ranges: FewAsked)
    with scenarios {
  with_sample(() => {
    expect run_command("build in out") == CommandResult {}
    var command = "read out --text", inside = [3, 4, 0, 2, 1].map(at => sample[at])
    for asked in ranges {
      corner = [10, 20, -10][Int(asked.axis)]
      (low, high) = (corner + min(asked.low, asked.high), corner + max(asked.low, asked.high))
      command.add(" -{asked.axis.name}{if asked.is_joined { "" } else { " " }}{low}:{high}")
      inside.retain(each => low <= [each.x, each.y, each.z][Int(asked.axis)] <= high)
    }

    repeated = Axis.all.filter(axis => ranges.count(asked => asked.axis == axis) > 1)
    result = run_command(command)
    if repeated.is_empty() {
      expect result.exit_code == 0 and result.stdout.bytes == text_of(inside)
    } else {
      expect result.exit_code == 2 and result.stdout == ""
      expect repeated.any(axis => result.stderr.lines()[0].contains("-{axis.name}"))
    }
  })
}

test "a plain file's ranges can have places, and can go beyond 32 bits" with scenarios {
  with_sample(() => {
    expect run_command("build in out") == CommandResult {}
    expect run_command("read out --text -x 10.01:12.99").stdout == "12 20 -10 5\n11 20 -10 4\n"
    expect run_command("read out --text -z -9.5:2147483648").stdout == "13 23 -7 1\n"
    expect run_command("read out -x 11.2:11.8 --level {each(0, 3)}") == CommandResult {}
  })
}

const sample_info = """
  5 points in x 10:13, y 20:23, z -10:-7
  level  cube width    new points  points so far    prefix bytes
      0           4             1              1             440
      1           2             2              3             472
      2           1             1              4             488
      3     repeats             1              5             504

  """

test "info says how long a prefix each level needs, and that prefix can be read" with scenarios {
  with_sample(() => {
    expect run_command("build in out") == CommandResult {}
    expect run_command("info out") == CommandResult { stdout: sample_info }

    write_file("prefix", bytes_of("out")[..472])
    expect run_command("info prefix").stdout
      == sample_info + "This is only a prefix of the file, which ends inside level 2.\n"
    expect run_command("read prefix --text --level 1")
      == CommandResult { stdout: "10 20 -10 2\n12 20 -10 5\n13 23 -7 1\n" }
    expect run_command("read prefix")
      == failure("prefix: it ends inside level 2, so only coarser levels can be read")
  })
}

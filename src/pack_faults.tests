// The real pack command, on a simulated machine where things go wrong.
import unix
import server/scenarios {
  check_all_or_nothing, main_host, read_file_bytes, run_command, start_command, write_file,
}
import ./helpers { old_output, records_of }
import ./machine { failure, on_machine, on_machine_with }
import ./main as tool
import ./point { Point }

// The padding makes a few points take several reads, and two pieces of a file.
const text = "1 2 3\n".pad_start(60_000).repeat(5)
const packed = records_of(List.filled(5, Point { x: 1, y: 2, z: 3 }))

// The machine has the text, and the output of an earlier pack.
const files: [(Str, [u8])] = [("text", text), ("out", old_output)]

fn expect_only_files(out: [u8]) {
  main_host().edit_disk((edit disk) => {
    expect disk.files == Map.of_pairs([("text", text.bytes.list()), ("out", out.list())])
  })
}

test "after a kill, a power loss or a disk error, pack's output is the old or the new"
    with scenarios {
  on_machine(
    files,
    () => check_all_or_nothing(
      "pack {each("text", "-", "text - text", "--decimals 2 text -")} out",
      input: text,
    ),
  )
}

test "pack reports a full disk, and leaves the files as they were" with scenarios {
  on_machine(files, () => {
    main_host().edit_disk((edit disk) => { disk.free_bytes = each(0, 16, packed.size - 1) })
    expect run_command("pack {each("text", "-")} out", input: text)
      == failure("out: the disk is full")
    expect_only_files(old_output)
  })
}

test "a pack that's stopped while its pipe is open saves nothing" with scenarios {
  on_machine(files, () => {
    packing = start_command("pack - out")
    packing.type_text(text)
    expect packing.wait_for_exit(1s) is none
    (signal, exit_code) = each((unix.SignalKind.kill, 137), (:int, 130), (:term, 143), (:hup, 129))
    packing.signal(signal)
    expect packing.wait_for_exit(1s) == exit_code
    expect read_file_bytes("out") == old_output and read_file_bytes("text") == text.bytes
    if signal != :kill { expect_only_files(old_output) }
  })
}

// This asks more than the first test, which lets a pack that fails leave the new output.
test "whichever call to the disk fails, pack saves every point or else nothing" with scenarios {
  on_machine(files, () => {
    command = "pack {each("text", "-")} out"
    var results = List<(Int, List<u8>?)>()
    loop {
      write_file("out", old_output)
      main_host().edit_disk((edit disk) => { disk.failing_calls = [results.size] })
      exit_code = run_command(command, input: text).exit_code
      unused = main_host().edit_disk((edit disk) => replace(edit disk.failing_calls, []))
      if not unused.is_empty() { break }
      expect read_file_bytes("text") == text.bytes
      results.push((exit_code, read_file_bytes("out")))
    }

    // The last call is the sync of the output's folder, which has to come after the rename.
    expect results.pop() == (1, packed)
    for (exit_code, out) in results {
      expect (exit_code == 0 and out == packed) or (exit_code == 1 and out == old_output)
    }
  })
}

// A pipe that gives its bytes, a few for each read, and then can't be read.
shared type BrokenPipe { left: List<u8>, read_size: Size }

BrokenPipe is Stdin {
  fn open_file(self) -> Stdin.open_file { :stream }

  fn stat_file(self) -> Stdin.stat_file { :stream }

  fn read(self, _max_bytes: Int) -> Stdin.read { panic("a Reader only uses read_into") }

  fn read_into(edit self, edit into: [u8]) -> Stdin.read_into {
    if @left.is_empty() { return :failed(:other) }
    size = min(min(@left.size, @read_size), into.size)
    into[..size].copy_from(@left[..size])
    @left.remove_range(0, size)
    :ok(size)
  }
}

test "a read error isn't taken for the end of the text, wherever it comes" with scenarios {
  left = "1 2 3\n4 5 6\n".bytes.first_items(each(0..=12)).list()
  read_size = each(1, 12)
  on_machine_with(() => with Stdin = BrokenPipe { left, read_size } { tool.main() }, files, () => {
    expect run_command("pack - {each("out", "/dev/null")}")
      == failure("standard input: the system reported an error")
    expect_only_files(old_output)
  })
}

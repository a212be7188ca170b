import system { FakeDisk }

with Fs, Disk, FileInfo, FileControl = FakeDisk.new()

fn save_with_an_early_sync() {
  save(
    "out",
    _ => {},
    (take output) => {
      output.add("before, ")
      output.start_sync()
      output.add("after")
      output
    },
  )
}

test "a file whose early sync ran out of time is still durable once it's saved" {
  Disk.sync_yielding.answer_next(each(:timed_out, :canceled))
  save_with_an_early_sync()
  Disk.restart(each(0..9))
  expect io.read_text("out") == "before, after"
}

test "nothing is saved if an early sync fails, whether at once or later" {
  io.save("out", "earlier")
  if each(false, true) { Disk.sync_yielding.answer_next(:timed_out) }
  Disk.sync_yielding.answer_next(:failed(:full))
  expect save_with_an_early_sync() fails io.Error { reason: :full, .. }
  expect io.read_text("out") == "earlier"
}

test "the last look comes after a sync, and can still keep the earlier file" {
  io.save("out", "earlier")
  before = Disk.sync_yielding.calls.size
  expect save(
    "out",
    path => if Disk.sync_yielding.calls.size > before { fail io.error(path, :exists) },
    (take output) => output,
  ) fails io.Error { reason: :exists, .. }
  expect Fs.files == Map.of_pairs([("out", "earlier".bytes.list())])
}

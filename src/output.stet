// Saves a large file whole or not at all, and keeps the disk busy while the rest is being made.
import file_changes { Writer }
import io
import tasks

// Left alone, the system would only start writing at the last sync, which then takes as long again.
const bytes_between_syncs = 64 << 20

pub type Output { writer: Writer, sync_started_at: Size = 0 }

// `fill` has to return the Output that it's given, which can be a fold's accumulator meanwhile.
// A file may be put at `path` meanwhile, as by `tee`, so `last_look` can refuse to replace it after
// all the slow work.
pub fn save<E>(
  path: Path,
  last_look: fn(Path) fails E | io.Error,
  fill: fn(take Output) -> Output fails E | io.Error,
) {
  file_changes.save_by_writer(path, (edit writer) => {
    var filled = fill(Output { writer: writer.take() })

    // This also waits for any sync that's under way and reports its failure. The save then makes
    // its own, which has nothing left to write.
    filled.writer.sync()
    last_look(path)
    writer = take filled.writer
  })
}

// Moves the output out, so that a fold can own it. It has to be put back before it's used or saved.
pub fn Output.take(edit self) -> Output {
  Output { writer: @writer.take(), sync_started_at: @sync_started_at }
}

pub fn Output.add(edit self, bytes: [u8]) {
  @writer.add(bytes)
  if @writer.position() - @sync_started_at >= bytes_between_syncs { @start_sync() }
}

pub fn Output.rewrite(edit self, at: Size, bytes: [u8]) { @writer.rewrite(at, bytes) }

// A sync that times out keeps running on another thread.
fn Output.start_sync(edit self) {
  @sync_started_at = @writer.position()
  @writer.flush()
  tasks.limit_waits(20us, () => @writer.sync()) catch e {
    // If the time was up before it began, that looks like a cancel, and the next sync does its
    // work.
    is_only_late = e.reason is :busy or (e.reason is :canceled and not tasks.is_canceled())
    if not is_only_late { fail e }
  }
}

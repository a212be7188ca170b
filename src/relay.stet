// Prepares jobs on several cores, and delivers their results in order.
//
// Each job's buffers are passed on to a later one, since clearing new ones, and having the system
// supply their pages, would take nearly as long as filling them.
import cores
import io

// Bytes whose room is kept from job to job.
pub type Page { pub room: List<u8> = [], pub size: Size = 0 }

pub fn Page.bytes(self) -> edit [u8] { @room[..@size] }

pub fn Page.resize(edit self, size: Size) {
  @room.grow_to(size, 0)
  @size = size
}

// Adds bytes that the file had earlier, and fails if it no longer has them all.
pub fn Page.read_more(edit self, file: io.File, at: Int, size: Size) {
  start = @size
  @resize(start + size)
  if file.read_at(at, edit @room[start..@size]) < size { fail file.error(:changed) }
}

// Lets the page grow this far without moving. Room that's only reserved takes no memory.
pub fn Page.reserve(edit self, size: Size) { @room.reserve(max(size - @room.size, 0)) }

// Inputs and outputs have different sizes, so each has a pool of its own.
locked port Inputs = Pool { borrow, give_back }
locked port Outputs = Pool { borrow, give_back }

type Pool { pages: List<Page> = [] }

fn Pool.borrow(edit self) -> Page { @pages.pop() else Page {} }

fn Pool.give_back(edit self, take page: Page) {
  page.size = 0
  @pages.push(page)
}

// `prepare` gets a job, an empty page for scratch work and one for its bytes. `deliver` gets those,
// and what `prepare` returned. A failure is reported after all earlier jobs have been delivered.
pub inline fn run<Job: Any, S: Owned, Note: Copy + Owned, E: Copy>(
  jobs: [Job],
  take receiver: S,
  prepare: concurrent fn(Job, edit Page, edit Page) -> Note fails E,
  deliver: concurrent fn(edit S, [u8], Note) fails E,
) -> S {
  with Inputs = Pool {}, Outputs = Pool {} {
    cores.fold(
      jobs,
      :in_order,
      receiver,
      job => {
        var input = Inputs.borrow(), output = Outputs.borrow()
        note = prepare(job, edit input, edit output)
        Inputs.give_back(input)
        (output, note)
      },
      (edit so_far, take done) => {
        (output, note) = take done
        deliver(edit so_far, output.bytes(), note)
        Outputs.give_back(output)
      },
    )
  }
}

import tasks

type Refused { job: Int }

// Later jobs finish sooner, and have fewer bytes than the pages that they inherit.
fn run_jobs(refused: [Int]) -> List<u8> {
  run(
    List.filled_by(20, job => job),
    List<u8>(),
    (job, edit scratch, edit page) => {
      expect scratch.size == 0 and page.size == 0
      scratch.resize(5)
      page.resize(20 - job)
      page.bytes().fill(u8(job))
      _ = tasks.sleep(1ms * (20 - job))
      if refused.has(job) { fail Refused { job } }
    },
    (edit all, bytes, _) => all.extend(bytes),
  )
}

test "jobs that share pages are delivered whole and in order" {
  expected = List.filled_by(20, job => List.filled(20 - job, u8(job))).flatten()
  simulate(() => { expect run_jobs([]) == expected })
}

test "the failure that's reported is the earliest job's" {
  simulate(() => { expect run_jobs([1, 2, 3]) fails Refused { job: 1 } })
}

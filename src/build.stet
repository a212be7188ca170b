// Turns a file of point records into an ordered file.
import cores
import io
import ./chunks { Budget }
import ./key { BitCount }
import ./levels { Levels }
import ./octree { Octree }
import ./output
import ./point { Bounds, record_bytes }
import ./runs { Run }
import ./spill

pub table Problem | message: Str {
  not_a_file      | "it's read several times, so it has to be a regular file"
  partial_point   | "its size isn't a whole number of 16-byte points"
  too_many_points | "it has too many points for so little --memory"
  is_output       | "the output would replace it"
  points_differ   | "the points to be saved aren't the ones first read, so it changed or a disk is faulty"
}

pub fn build(input_path: Path, output_path: Path, budget: Budget, spill_folder: Path) {
  if io.is_same_file(input_path, output_path) { fail Problem.is_output }

  // This comes before the open, which would wait for a named pipe's writer.
  if io.stat(input_path) is some(stat) and stat.kind != :file { fail Problem.not_a_file }
  input = io.open(input_path)
  size = input.size()
  if size % record_bytes != 0 { fail Problem.partial_point }

  count = size / record_bytes
  if levels.memory_to_write(count, budget.workers) > budget.working_bytes {
    fail Problem.too_many_points
  }

  // The output is begun first, so that a wrong path is reported before the long work.
  output.save(output_path, (take ordered) => {
    var (given, sorted) = input.fail_if_changed(() => {
      found = survey(input, count, budget)
      (found, sort_input(input, count, Octree.around(found.bounds), budget, spill_folder))
    })

    var written = sorted.write(ordered)
    if written.fingerprint != given.fingerprint { fail Problem.points_differ }
    take written.file
  })
}

// What the first pass over the input finds.
data Survey { bounds: Bounds = point.nowhere, fingerprint: u64 = 0 }

fn Survey.add(edit self, other: Survey) {
  @bounds = @bounds.union(other.bounds)
  @fingerprint +%= other.fingerprint
}

fn survey(input: io.File, count: Size, budget: Budget) -> Survey {
  cores.fold(
    runs.stripes_of(count, budget.workers),
    :in_order,
    Survey {},
    ((first, stripe_count)) => {
      var found = Survey {}
      runs.read_batches(input, first, stripe_count, records => {
        found.add(Survey {
          bounds: point.bounds_of(records),
          fingerprint: point.fingerprint_of(records),
        })
      })

      found
    },
    (edit all, take found) => all.add(found),
  )
}

fn sort_input(
  input: io.File,
  count: Size,
  tree: Octree,
  budget: Budget,
  spill_folder: Path,
) -> Levels {
  whole = Run { file: input, form: :records(tree), first: 0, count }
  sorted = Levels.create(tree, spill_folder)
  if count == 0 {
    sorted
  } else if count <= budget.chunk_points {
    add_chunks(sorted, [whole], budget)
  } else {
    add_by_splitting(sorted, whole, tree.key_bits(), budget, spill_folder)
  }
}

// Adds a run that's too large for memory, whose keys differ only in their lowest `differing` bits.
fn add_by_splitting(
  take earlier: Levels,
  run: Run,
  differing: BitCount,
  budget: Budget,
  spill_folder: Path,
) -> Levels {
  require differing > 0

  spilled = spill.split(run, differing, budget, spill_folder)
  run.discard()

  var sorted = earlier
  for group in spilled.chunks().chunks_by(chunk => chunk.count <= budget.chunk_points) {
    if group[0].count <= budget.chunk_points {
      sorted = add_chunks(sorted, group, budget)
      continue
    }

    for overfull in group {
      // An overfull chunk is one cell, whose keys all share the grid's digit. So they differ in
      // fewer bits each round, until they fit or are identical.
      left = overfull.differing_bits(budget.workers)
      if left >= differing {
        panic("an overfull chunk is no narrower than what it was split from")
      }

      if left == 0 {
        add_pile(edit sorted, overfull)
      } else {
        sorted = add_by_splitting(sorted, overfull, left, budget, spill_folder)
      }
    }
  }

  sorted
}

// No grid can split identical points, but they're already in order, so any batch is a chunk.
fn add_pile(edit sorted: Levels, pile: Run) {
  pile.each_batch(keys => sorted.add(levels.sort_chunk(sorted.tree, keys)))
  pile.discard()
}

// Sorts the chunks on all cores, and adds them to the levels in order.
fn add_chunks(take sorted: Levels, chunk_runs: [Run], budget: Budget) -> Levels {
  require chunk_runs.all(run => run.count <= budget.chunk_points)

  tree = sorted.tree
  cores.fold(
    List.filled_by(chunk_runs.size, index => index),
    :in_order,
    sorted,
    index => (index, levels.sort_chunk(tree, chunk_runs[index].read_all())),
    (edit so_far, take done) => {
      chunk_runs[done.0].discard()
      so_far.add(done.1)
    },
  )
}

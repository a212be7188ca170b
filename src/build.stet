// Turns a file of point records into an ordered file.
import cores
import io
import ./census { Census }
import ./chunks { Budget }
import ./envelope { footer_bytes }
import ./frame { Frame }
import ./gather
import ./grid { Grid }
import ./guess
import ./levels { Levels }
import ./octree { Octree }
import ./output
import ./pack
import ./point { record_bytes }
import ./runs
import ./spill
import ./survey { Survey }

pub table Problem | message: Str {
  not_a_file      | "it's read several times, so it has to be a regular file"
  already_ordered | "it's already ordered, and `read` gives its points"
  looks_like_text | "it looks like text, so use `pack` first to turn it into points"
  partial_point   | "its size isn't a whole number of 16-byte points"
  bad_start       | "it ends as a file with decimals does, so its start is damaged or has something joined to it"
  bad_end         | "it has decimals, and is cut short, has something joined to its end, or is damaged there"
  bad_points      | "its points don't lie where its footer says, so they're damaged"
  too_many_points | "it has too many points for so little --memory"
  is_output       | "the output would replace it"
  points_differ   | "the points to be saved aren't the ones first read, so it changed or a disk is faulty"
}

// The file that the output would replace is one that `build` didn't make.
pub data OutputNotOrdered {}

// `budget_for` gets the number of points.
pub fn build(
  input_path: Path,
  output_path: Path,
  budget_for: fn(Size) -> Budget,
  spill_folder: Path,
) {
  claim if succeeds {
    guess.is_ordered returned false and guess.is_text returned false
  }

  claim if succeeds { pack.would_take returned false }

  // It never succeeds once the output has been found to be another kind of file.
  claim if succeeds {
    may_replace(output_path) returned true and may_replace never returned false
  }

  if io.is_same_file(input_path, output_path) { fail Problem.is_output }
  refuse_if_unordered(output_path)

  // This comes before the open, which would wait for a named pipe's writer.
  if io.stat(input_path) is some(stat) and stat.kind != :file { fail Problem.not_a_file }
  input = io.open(input_path)

  // The output is begun first, so that a wrong path is reported before the long work.
  output.save(output_path, refuse_if_unordered, (take ordered) => {
    (tree, frame, spilled, fingerprint) = input.fail_if_changed(() => {
      if guess.is_ordered(input) { fail Problem.already_ordered }
      if guess.is_text(input) or pack.would_take(input) { fail Problem.looks_like_text }

      (count, frame) = contents_of(input)
      budget = budget_for(count)
      if not budget.can_write(count) { fail Problem.too_many_points }
      cores.at_most(budget.workers)

      stripes = runs.stripes_of(input, count, budget.workers, frame)
      var survey = Survey.of(stripes, budget.sample_spacing)
      if frame is some(given) and not given.suits(survey.bounds) { fail Problem.bad_points }

      around = Octree.around(survey.bounds)
      grid = Grid.fitted(
        around.key_bits(),
        survey.take_sample(around),
        chunks.samples_per_cell,
        budget.max_cells,
      )
      census = Census.of(stripes, around, grid, survey.value_width, budget)
      distributed = spill.distribute(stripes, around, census, budget, spill_folder)
      (around, frame, distributed, survey.fingerprint)
    })

    var written = gather.write(Levels.of(tree, spilled), frame, ordered)
    if written.fingerprint != fingerprint { fail Problem.points_differ }
    take written.file
  })
}

fn refuse_if_unordered(path: Path) {
  if not may_replace(path) { fail OutputNotOrdered {} }
}

// What isn't a regular file is left for the save to refuse.
fn may_replace(path: Path) -> Bool {
  stat = io.stat(path) else return true
  stat.kind != :file or stat.size == 0 or guess.is_ordered(io.open(path))
}

// Returns how many points a file has, and their frame if they have decimals.
fn contents_of(input: io.File) -> (Size, Frame?) {
  size = input.size()
  has_mark = input.read_exact(0, envelope.mark.size) == envelope.mark
  if not has_mark and size % record_bytes == 0 { return (size / record_bytes, none) }

  end = input.read_exact(max(size - footer_bytes, 0), footer_bytes)
  footer = if end is some(bytes) { envelope.decode_footer(bytes) } else { none }
  if not has_mark {
    fail if footer is none { Problem.partial_point } else { Problem.bad_start }
  }

  if footer is some(found) and found.file_bytes() == size { return (found.count, found.frame) }
  fail Problem.bad_end
}

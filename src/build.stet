// Turns a file of point records into an ordered file.
import cores
import io
import ./census { Census }
import ./chunks { Budget }
import ./envelope { footer_bytes }
import ./frame { Frame }
import ./gather
import ./grid { Grid }
import ./guess
import ./levels { Levels }
import ./octree { Octree }
import ./output
import ./point { record_bytes }
import ./refusal { Problem, Refusal }
import ./runs
import ./spill
import ./survey { Survey }

// `budget_for` gets the number of points.
pub fn build(
  input_path: Path,
  output_path: Path,
  budget_for: fn(Size) -> Budget,
  spill_folder: Path,
) {
  claim if succeeds {
    guess.is_ordered returned false and guess.looks_like_text returned false
  }

  // It never succeeds once the output has been found to be another kind of file.
  claim if succeeds {
    may_replace(output_path) returned true and may_replace never returned false
  }

  if io.is_same_file(input_path, output_path) { fail of_input(:is_output) }
  refuse_if_unordered(output_path)

  // This comes before the open, which would wait for a named pipe's writer.
  if io.stat(input_path) is some(stat) and stat.kind != :file { fail of_input(:not_a_file) }
  input = io.open(input_path)

  // The output is begun first, so that a wrong path is reported before the long work.
  output.save(output_path, refuse_if_unordered, (take ordered) => {
    (tree, frame, spilled, fingerprint) = input.fail_if_changed(() => {
      if guess.is_ordered(input) { fail of_input(:already_ordered) }
      if guess.looks_like_text(input) { fail of_input(:looks_like_text) }

      (count, frame) = contents_of(input)
      budget = budget_for(count)
      if not budget.can_write(count) { fail of_input(:too_many_points) }
      cores.at_most(budget.workers)

      stripes = runs.stripes_of(input, count, budget.workers, frame)
      var survey = Survey.of(stripes, budget.sample_spacing)
      if frame is some(given) and not given.suits(survey.bounds) { fail of_input(:bad_points) }

      around = Octree.around(survey.bounds)
      grid = Grid.fitted(
        around.key_bits(),
        survey.take_sample(around),
        chunks.samples_per_cell,
        budget.max_cells,
      )
      census = Census.of(stripes, around, grid, survey.value_width, budget)
      distributed = spill.distribute(stripes, around, census, budget, spill_folder)
      (around, frame, distributed, survey.fingerprint)
    })

    var written = gather.write(Levels.of(tree, spilled), frame, ordered)
    if written.fingerprint != fingerprint { fail of_input(:points_differ) }
    take written.file
  })
}

// A build has only one input.
fn of_input(problem: Problem) -> Refusal { :input(0, problem) }

fn refuse_if_unordered(path: Path) {
  if not may_replace(path) { fail Refusal.output(:not_ordered) }
}

// What isn't a regular file is left for the save to refuse.
fn may_replace(path: Path) -> Bool {
  stat = io.stat(path) else return true
  stat.kind != :file or stat.size == 0 or guess.is_ordered(io.open(path))
}

// Returns how many points a file has, and their frame if they have decimals.
fn contents_of(input: io.File) -> (Size, Frame?) {
  size = input.size()
  has_mark = input.read_exact(0, envelope.mark.size) == envelope.mark
  if not has_mark and size % record_bytes == 0 { return (size / record_bytes, none) }

  end = input.read_exact(max(size - footer_bytes, 0), footer_bytes)
  footer = if end is some(bytes) { envelope.decode_footer(bytes) } else { none }
  if not has_mark {
    fail of_input(if footer is none { :partial_point } else { :bad_start })
  }

  if footer is some(found) and found.file_bytes() == size { return (found.count, found.frame) }
  fail of_input(:bad_end)
}

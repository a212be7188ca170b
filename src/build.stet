// Turns a file of point records into an ordered file.
import cores
import io
import ./census { Census }
import ./chunks { Budget }
import ./gather
import ./grid { Grid }
import ./guess
import ./levels { Levels }
import ./octree { Octree }
import ./output
import ./point { record_bytes }
import ./runs
import ./spill
import ./survey { Survey }

pub table Problem | message: Str {
  not_a_file      | "it's read several times, so it has to be a regular file"
  already_ordered | "it's already ordered, and `read` gives its points"
  looks_like_text | "it looks like text, so use `pack` first to turn it into points"
  partial_point   | "its size isn't a whole number of 16-byte points"
  too_many_points | "it has too many points for so little --memory"
  is_output       | "the output would replace it"
  points_differ   | "the points to be saved aren't the ones first read, so it changed or a disk is faulty"
}

// `budget_for` gets the number of points.
pub fn build(
  input_path: Path,
  output_path: Path,
  budget_for: fn(Size) -> Budget,
  spill_folder: Path,
) {
  claim if succeeds {
    guess.is_ordered returned false and guess.is_text returned false
  }

  if io.is_same_file(input_path, output_path) { fail Problem.is_output }

  // This comes before the open, which would wait for a named pipe's writer.
  if io.stat(input_path) is some(stat) and stat.kind != :file { fail Problem.not_a_file }
  input = io.open(input_path)

  // The output is begun first, so that a wrong path is reported before the long work.
  output.save(output_path, (take ordered) => {
    (tree, spilled, fingerprint) = input.fail_if_changed(() => {
      if guess.is_ordered(input) { fail Problem.already_ordered }
      if guess.is_text(input) { fail Problem.looks_like_text }

      size = input.size()
      if size % record_bytes != 0 { fail Problem.partial_point }

      count = size / record_bytes
      budget = budget_for(count)
      if not budget.can_write(count) { fail Problem.too_many_points }
      cores.at_most(budget.workers)

      stripes = runs.stripes_of(input, count, budget.workers)
      var survey = Survey.of(stripes, budget.sample_spacing)
      around = Octree.around(survey.bounds)
      grid = Grid.fitted(
        around.key_bits(),
        survey.take_sample(around),
        chunks.samples_per_cell,
        budget.max_cells,
      )
      census = Census.of(stripes, around, grid, survey.value_width, budget)
      (around, spill.distribute(stripes, around, census, budget, spill_folder), survey.fingerprint)
    })

    var written = gather.write(Levels.of(tree, spilled), ordered)
    if written.fingerprint != fingerprint { fail Problem.points_differ }
    take written.file
  })
}

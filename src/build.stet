// Turns a file of point records into an ordered file.
import file_changes
import io
import ./levels { Levels }
import ./octree { Octree }
import ./point { record_bytes }
import ./runs { Run }

pub table Refusal | message: Str {
  not_a_file      | "it's read several times, so it has to be a regular file"
  partial_point   | "its size isn't a whole number of 16-byte points"
  is_output       | "the output would replace it"
}

pub fn build(input_path: Path, output_path: Path, spill_folder: Path) {
  if io.is_same_file(input_path, output_path) { fail Refusal.is_output }
  input = io.open(input_path)
  stat = input.stat()
  if stat.kind != :file { fail Refusal.not_a_file }
  if stat.size % record_bytes != 0 { fail Refusal.partial_point }

  var sorted =
    input.fail_if_changed(() => sort_input(input, stat.size / record_bytes, spill_folder))
  file_changes.save_by_writer(output_path, (edit writer) => { _ = sorted.write(edit writer) })
}

fn sort_input(input: io.File, count: Size, spill_folder: Path) -> Levels {
  var bounds = point.nowhere
  runs.read_batches(input, 0, count, records => { bounds = bounds.union(point.bounds_of(records)) })
  tree = Octree.around(bounds)

  var sorted = Levels.create(tree, spill_folder)
  whole = Run { file: input, form: :records(tree), first: 0, count }
  if count > 0 { sorted.add(levels.sort_chunk(tree, whole.read_all())) }
  sorted
}

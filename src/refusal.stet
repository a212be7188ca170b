// Why `pack` or `build` turns a file down, and how that's put to the user.
import ./xyz { Mistake }

// `index` counts among the command's inputs, and `number` from 1 at that input's first line.
pub type Refusal =
  | input(index: Size, Problem)
  | line(index: Size, number: Size, Mistake)
  | output(Problem)

pub table Problem  | message: Str {
  is_output        | "the output would replace it"

  // These are about the file that would be replaced.
  may_be_export    | "it looks like text, so `pack` won't replace it"
  not_ordered      | "it's not an ordered file, so `build` won't replace it"

  // These are about one of `pack`'s texts.
  starts_with_mark | "its first point would be taken for the mark of a file with decimals, so put another first"
  may_be_points    | "it looks like points, and not a text"

  // These are about `build`'s input.
  not_a_file       | "it's read several times, so it has to be a regular file"
  already_ordered  | "it's already ordered, and `read` gives its points"
  looks_like_text  | "it looks like text, so use `pack` first to turn it into points"
  partial_point    | "its size isn't a whole number of 16-byte points"
  bad_start        | "it ends as a file with decimals does, so its start is damaged or has something joined to it"
  bad_end          | "it has decimals, and is cut short, has something joined to its end, or is damaged there"
  bad_points       | "its points don't lie where its footer says, so they're damaged"
  too_many_points  | "it has too many points for so little --memory"
  points_differ    | "the points to be saved aren't the ones first read, so it changed or a disk is faulty"
}

// It takes the files' names as the user gave them.
pub fn Refusal.message(self, inputs: [Text], output: Str) -> Text {
  match self {
    :input(index, problem) => "{inputs[index]}: {problem.message}"
    :line(index, number, mistake) => "{inputs[index]}: line {number}: {mistake.message}"
    :output(problem) => "{output}: {problem.message}"
  }
}

// The command line. It exits with 1 if the work fails, and with 2 for a wrong argument.
import cli
import io
import system
import ./build

// Reorders a point cloud so that any prefix is an even overview, and reads regions of it.
type Command =
  | build(points: cli.File, ordered: cli.File, BuildOptions)  // order a file of 16-byte points

data BuildOptions {
  spill: cli.File?,  // the folder for temporary files (default: the current one)
}

Command is cli.Cli
BuildOptions is cli.Cli { spill as "--spill FOLDER" }

fn run_build(points: cli.File, ordered: cli.File, options: BuildOptions) -> u8 {
  spill_folder: Path = if options.spill is some(folder) { folder.path() } else { "." }
  build.build(points.path(), ordered.path(), spill_folder) catch e {
    return match e {
      build.Refusal(refusal) => report("{points}: {refusal.message}")
      io.Error(failure) => report(failure.unquoted())
    }
  }

  0
}

fn report(message: Str) -> u8 { io.report(1, "coarse: {system.unquoted_line(message)}") }

fn main() -> u8 {
  command = cli.read<Command>("coarse") catch e { return cli.report(e) }
  match command {
    :build(points, ordered, options) => run_build(points, ordered, options)
  }
}

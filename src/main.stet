// The command line. It exits with 1 if the work fails, and with 2 for a wrong argument.
import cli
import cores
import io
import settings
import sockets
import system
import ./build
import ./chunks { Budget, Memory }
import ./layout
import ./number { Places }
import ./octree { Level }
import ./pack
import ./query
import ./range { Range }
import ./refusal { Refusal }
import ./summary

// Reorders a point cloud so that any prefix is an even overview, and reads regions of it.
type Command =
  // turn lines of "x y z [value]" into 16-byte points
  | pack(text: Texts, points: cli.File, PackOptions)
  | build(points: cli.File, ordered: cli.File, BuildOptions)  // order a file of 16-byte points
  | info(ordered: cli.File)  // print the bounds, and the size of each level
  | read(ordered: cli.File, ReadOptions)  // print the points of a region, through a level

type Texts = List<cli.FileOrDash>
  where it.size > 0, it.count(text => text.file() is none) <= 1, "can only have `-` once"

data PackOptions {
  decimals: Places?,  // take coordinates with up to this many decimal places
}

data BuildOptions {
  memory: MemoryOption = MemoryOption { bytes: 512 << 20 },  // the most memory to use
  spill: cli.File?,  // the folder for temporary files (the current one by default)
}

data ReadOptions {
  level: Level?,  // the finest level to read (all of them by default)
  x: OneRange,    // only the cubes that reach into this range of x
  y: OneRange,    // the same for y
  z: OneRange,    // the same for z
  text: Bool,     // print lines of "x y z value", and not 16-byte points
}

// Given twice, an option that isn't a List would keep only its last value.
type OneRange = List<Range> where it.size <= 1, "can only be given once"

data MemoryOption { bytes: Memory }

MemoryOption is Shown {
  fn text(self) -> Text { "{@bytes >> 20}M" }
}

MemoryOption is FromText {
  misfit = "must be a size of at least 16M, such as 512M or 2G"

  fn read(text: Str) -> MemoryOption? {
    MemoryOption { bytes: try Memory.of(try settings.SizeBase.binary.parse_size(text)) }
  }
}

Command is cli.Cli
PackOptions is cli.Cli { decimals as "--decimals N" }
ReadOptions is cli.Cli { x as "-x LOW:HIGH", y as "-y LOW:HIGH", z as "-z LOW:HIGH" }
BuildOptions is cli.Cli { memory as "--memory SIZE", spill as "--spill FOLDER" }

fn run_pack(texts: [cli.FileOrDash], points: cli.File, options: PackOptions) -> u8 {
  pack.pack(texts.map(text => text.path()), points.path(), options.decimals) catch e {
    return match e {
      Refusal(refusal) => report(refusal.message(texts.map(text => "{text}"), "{points}"))
      io.Error(failure) => report(failure.unquoted())
    }
  }

  0
}

const current_folder = "."

// A temporary file has no name, so its errors name its folder. Someone who left that to the default
// wouldn't know why the current folder is written to, or that there's another choice.
fn needs_spill_hint(failure: io.Error) -> Bool {
  failure.path == current_folder and failure.reason is :full | :denied | :read_only
}

fn run_build(points: cli.File, ordered: cli.File, options: BuildOptions) -> u8 {
  spill_folder: Path = if options.spill is some(folder) { folder.path() } else { current_folder }
  build.build(
    points.path(),
    ordered.path(),
    count => Budget.of(options.memory.bytes, cores.count(), count),
    spill_folder,
  ) catch e {
    return match e {
      Refusal(refusal) => report(refusal.message(["{points}"], "{ordered}"))
      io.Error(failure) if needs_spill_hint(failure) => {
        report("{failure.unquoted()} (--spill puts temporary files in another folder)")
      }
      io.Error(failure) => report(failure.unquoted())
    }
  }

  0
}

fn run_info(ordered: cli.File) -> u8 {
  {
    file = query.open(ordered.path())
    print("{summary.describe(file.header, file.first_incomplete_level())}\n")
  } catch e {
    return match e {
      layout.Fault(fault) => report("{ordered}: {fault.message}")
      io.Error(failure) => report(failure.unquoted())
    }
  }

  0
}

fn run_read(ordered: cli.File, options: ReadOptions) -> u8 {
  ranges = [options.x.first(), options.y.first(), options.z.first()]
  level = options.level else octree.finest_level
  form: query.Form = if options.text { :text } else { :records }
  {
    file = query.open(ordered.path())
    region = range.region_of(ranges, file.header.frame)
    _ = file.read(region, level, form, Printer {}, Printer.print)
  } catch e {
    return match e {
      layout.Fault(fault) => report("{ordered}: {fault.message}")
      query.Unreadable(unreadable) => report("{ordered}: {unreadable}")
      io.Error(failure) => report(failure.unquoted())
    }
  }

  0
}

type Printer {}

fn Printer.print(edit self, bytes: [u8]) { print(bytes) }

// Any core can call this. If the reader has gone, as with `| head`, the program ends quietly.
fn print(bytes: [u8]) {
  Stdout.write(bytes)
  if Stdout.flush() is :failed(reason) { fail io.Error { path: "standard output", reason } }
}

fn report(message: Str) -> u8 { io.report(1, "coarse: {system.unquoted_line(message)}") }

// Turns Ctrl-C into a cancel, so that a half-written output, which may be huge, is removed.
fn with_cleanup_on_signal(work: fn() -> u8) -> u8 {
  (exit_code, received) = sockets.until_signal([:int, :term, :hup], 1m, work)
  if received is some(signal) { Signals.exit_with_signal(signal) }
  exit_code
}

// std/cli says that any List can be repeated, which isn't so of a OneRange.
fn print_help(lines: [LogLine]) -> u8 {
  for line in lines { Console.print("{line}".trim_suffix(" (can be repeated)")) }
  0
}

fn main() -> u8 {
  command = cli.read<Command>("coarse", prints_help: false) catch e {
    return if e.reason is :help { print_help(e.help) } else { cli.report(e) }
  }

  match command {
    :pack(texts, points, options) => with_cleanup_on_signal(() => run_pack(texts, points, options))
    :build(points, ordered, options) =>
      with_cleanup_on_signal(() => run_build(points, ordered, options))
    :info(ordered) => run_info(ordered)
    :read(ordered, options) => run_read(ordered, options)
  }
}

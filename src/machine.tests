// The simulated machine on which tests run whole commands.
import server/scenarios { CommandResult, read_file_bytes }
import ./helpers { records_of }
import ./main as tool
import ./point { Point }

// The disk starts with `files`, each a name and its bytes.
pub fn on_machine(files: [(Str, [u8])] = [], scene: fn()) {
  on_machine_with(tool.main, files, scene)
}

// The same, with another program in place of the real main.
pub fn on_machine_with(program: concurrent fn() -> u8, files: [(Str, [u8])], scene: fn()) {
  scenarios.run(program, autostart: false, files: files, scene)
}

// Four units wide, with a pile at the lowest corner.
pub const sample = [
  Point { x: 13, y: 23, z: -7, value: 1 },
  Point { x: 10, y: 20, z: -10, value: 3 },
  Point { x: 11, y: 20, z: -10, value: 4 },
  Point { x: 10, y: 20, z: -10, value: 2 },
  Point { x: 12, y: 20, z: -10, value: 5 },
]

// The file "in" has the sample's points.
pub fn with_sample(scene: fn()) { on_machine([("in", records_of(sample))], scene) }

pub fn bytes_of(name: Str) -> List<u8> { read_file_bytes(name) else panic("the file is missing") }

pub fn failure(message: Str) -> CommandResult {
  CommandResult { exit_code: 1, stderr: "coarse: {message}\n" }
}

// Prints a made-up multibeam survey as text, in the order recorded: `dive [SOUNDINGS [export]]`.
//
// The robot runs 16 overlapping lines over 2.5 km by 2.5 km of rolling seabed. On the way it
// circles a wreck, and its sonar sticks for a while. All lengths are in millimeters, except
// in an export, which has meters on a map grid, with three decimals and commas.
import io
import random
import /src/number

const beams = 512
const lines = 16
const survey_width = 2_500_000.0
const swath_width = 200_000.0

fn seabed(x: F64, y: F64) -> F64 {
  18_000.0 * (x / 210_000.0).sin() * (y / 330_000.0).cos()
    + 2500.0 * ((x + y) / 31_000.0).sin()
    - 150_000.0
}

// Where a beam meets the seabed, with `progress` from 0 to 1 and `across` from -0.5 to 0.5.
fn footprint(progress: F64, across: F64) -> (F64, F64) {
  if 0.40 <= progress < 0.45 {
    return (1_010_000.0 + across * 20_000.0, 900_000.0 + (progress * 100.0) % 1.0 * 60_000.0)
  }

  line = (progress * F64(lines)).floor()
  along = progress * F64(lines) - line
  x = (line + 0.5) * survey_width / F64(lines) + 3000.0 * (along * 40.0).sin()
  y = survey_width * (if line % 2.0 == 0.0 { along } else { 1.0 - along })
  (x + across * swath_width, y + across * 4000.0 * (along * 90.0).sin())
}

fn line_of(x: Int, y: Int, z: Int, value: Int, is_export: Bool) -> Text {
  if not is_export { return "{x} {y} {z} {value}\n" }
  meters = [512_000_000 + x, 6_123_000_000 + y, z].map(steps => number.text_of(steps, 3))
  "{meters.join(",")},{value}\n"
}

fn main() {
  count = Env.args().first()?.to_int() else 100_000_000
  is_export = Env.args() is [_, "export"]
  var rng = random.new(1)
  io.with_stdout(
    add => for index in 0..count {
      progress = F64(index / beams * beams) / F64(count)
      if 0.70 <= progress < 0.71 {
        add(line_of(1_796_875, 2_000_000, -151_234, 17, is_export))
        continue
      }

      (x, y) = footprint(progress, F64(index % beams) / F64(beams) - 0.5)
      wild = if rng.below(10_000) == 0 { rng.below(280_000) - 140_000 } else { 0 }
      [noisy_x, noisy_y, noisy_z] = [x, y, seabed(x, y)].map(exact => {
        (exact.to_int() else panic("the survey is only kilometers wide")) + rng.below(61) - 30
      }) else panic("there are three axes")

      add(line_of(noisy_x, noisy_y, noisy_z + wild, rng.below(256), is_export))
    }
  )
}

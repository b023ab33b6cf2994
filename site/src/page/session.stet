// The town that's on the page, and how fast its time runs. It's kept apart from the GPU's things,
// so that it survives if the browser takes the GPU away.
import ../town { Town }

const ticks_per_second = 60.0

pub var town = Town.at_opening_time(1)

// Starting between two ticks keeps a frame that's a hair early or late from running none or two.
var unspent_ticks = 0.5

pub fn pass_time(seconds: F64) {
  @unspent_ticks += seconds * ticks_per_second
  while @unspent_ticks >= 1.0 {
    @town.step()
    @unspent_ticks -= 1.0
  }
}

// The town that's on the page, and how fast its time runs. It's kept apart from the GPU's things,
// so that it survives if the browser takes the GPU away.
import storage
import widgets/toasts
import ../rules/fleet { VanId }
import ../town { Town, first_plan }

pub table Pace | label: Str            | ticks_per_second: F64 {
  paused       | "Pause"               | 0.0
  normal       | "Play"                | 60.0
  fast         | "A day a minute"      | 240.0
  fastest      | "A day in 15 seconds" | 960.0
}

live kept = storage.slot("plan", first_plan, shows_notice: false)
var has_warned_of_storage = false

pub var town = Town.at_opening_time(1, plan: @kept.value)
pub var pace = Pace.normal

// The town changes on every frame, so views that follow just the bikes read this.
pub live fleet = @town.scheme.fleet

// Starting between two ticks keeps a frame that's a hair early or late from running none or two.
var unspent_ticks = 0.5

pub fn set_pace(chosen: Pace) { @pace = chosen }

pub fn open_dock(corner: Int) {
  @town.open_dock(corner)
  keep_plan()
}

pub fn close_dock(dock: Int) {
  @town.close_dock(dock)
  keep_plan()
}

pub fn set_round(van: VanId, stops: [Int]) {
  @town.set_round(van, stops)
  keep_plan()
}

fn keep_plan() {
  @kept.set(@town.plan())
  if @kept.has_failed and not @has_warned_of_storage {
    @has_warned_of_storage = true
    warn("This browser can't keep your plan, so a reload will lose your changes.")
  }
}

task report_unusable_plan {
  if @kept.is_unreadable {
    warn("The plan that was kept couldn't be used, so this is the first plan.")
  }
}

// These are said only once, so they stay until they're dismissed.
fn warn(text: Str) { toasts.show(text, kind: :warning, duration: 0s) }

pub fn pass_time(seconds: F64) {
  @unspent_ticks += seconds * @pace.ticks_per_second
  while @unspent_ticks >= 1.0 {
    @town.step()
    @unspent_ticks -= 1.0
  }
}

// The town that's on the page, and how fast its time runs. It's kept apart from the GPU's things,
// so that it survives if the browser takes the GPU away.
import storage
import extra/undo { History }
import ../city/crowd { city_seed }
import ../plan { Plan }
import ../planning { Change }
import ../rules/fleet { VanId }
import ../starting_plan { first_plan }
import ../town { Town }
import ./keeping

pub table Pace | label: Str            | ticks_per_second: F64 {
  paused       | "Pause"               | 0.0
  normal       | "Play"                | 60.0
  fast         | "A day a minute"      | 240.0
  fastest      | "A day in 15 seconds" | 960.0
}

live kept =
  storage.slot("plan", first_plan, shows_notice: false, on.outside_change: follow_other_tab())

live saver =
  keeping.saver(@kept, "This browser can't keep your plan, so a reload will lose your changes.")

pub var town = Town.at_opening_time(city_seed, plan: @kept.value)
pub var pace = Pace.normal

var history = History<Plan>.new()
pub live can_undo = @history.can_undo()

// The town changes on every frame, so views that follow just the bikes or the plan read these.
pub live fleet = @town.scheme.fleet
pub live present_plan = @town.plan()

// Starting between two ticks keeps a frame that's a hair early or late from running none or two.
var unspent_ticks = 0.5

pub fn set_pace(chosen: Pace) { @pace = chosen }

pub fn open_dock(corner: Int) { make(:open_dock(corner)) }
pub fn close_dock(dock: Int) { make(:close_dock(dock)) }

pub fn set_round(van: VanId, stops: [Int]) {
  make(:set_round(van, stops)) catch _ { panic("only a change of docks can be refused") }
}

fn make(change: Change) {
  planning.make(change, edit @town, edit @history)
  keep_plan()
}

pub fn undo() {
  if not @can_undo { return }
  planning.take_back(edit @town, edit @history)
  keep_plan()
}

pub fn start_over() {
  @town = Town.at_opening_time(city_seed)
  @history.clear()
  keep_plan()
}

pub fn adopt(plan: Plan) {
  adopt_without_keeping(plan)
  keep_plan()
}

// Tabs share one kept plan, so one that didn't follow the others would save over their work. It
// doesn't save what it follows, since that's kept already, and might replace a still newer plan.
fn follow_other_tab() { adopt_without_keeping(@kept.found else return) }

fn adopt_without_keeping(plan: Plan) {
  planning.make(:adopt(plan), edit @town, edit @history) catch _ { panic("no plan is refused") }
}

fn keep_plan() { @saver.save(@town.plan()) }

task report_unusable_plan {
  if @kept.is_unreadable {
    keeping.warn("The plan that was kept couldn't be used, so this is the first plan.")
  }
}

pub fn pass_time(seconds: F64) {
  @unspent_ticks += seconds * @pace.ticks_per_second
  while @unspent_ticks >= 1.0 {
    @town.step()
    @unspent_ticks -= 1.0
  }
}

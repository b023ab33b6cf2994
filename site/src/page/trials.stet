// The trial whose report is open. It's played in a worker, so the city on the map keeps its pace.
import worker
import widgets/toasts
import ../plan { Plan }
import ../trial { Report, try_week }
import ./pinning
import ./session

pub var report: Report? = none

// The report opens as soon as a trial begins, to say that it's working.
pub live is_open = @report is not none or try_present_plan.running

pub live has_plan_changed = @report is some(report) and report.plan != session.present_plan

// Only the pinned plan is kept, and not its figures, so it's tried again when a report needs them.
var last_pinned_report: Report? = none

pub live pinned_report = if @last_pinned_report?.plan == pinning.pinned {
  @last_pinned_report
} else {
  none
}

task try_pinned_plan {
  run while @is_open and @pinned_report is none and pinning.pinned is some(plan)
  restart on pinning.pinned

  @last_pinned_report = if @report?.plan == plan { @report } else { await play(plan) }
  if @last_pinned_report is none { close() }
}

pub action try_present_plan() {
  restart if running

  @report = none
  @report = await play(session.present_plan)
}

pub fn close() {
  try_present_plan.stop()
  @report = none
}

// The worker's code is only fetched for the first trial, and by then the page may be offline.
fn play(take plan: Plan) -> Report? {
  played = await worker.run(() => try_week(plan))
  if played is none {
    toasts.show("The trial couldn't start. Check your connection, and try again.", kind: :error)
  }

  played
}

// The trial whose report is open. It's played in a worker, so the city on the map keeps its pace.
import worker
import ../plan { Plan }
import ../trial { Report, try_week }
import ./session

pub var report: Report? = none

// The report opens as soon as a trial begins, to say that it's working.
pub live is_open = @report is not none or try_present_plan.running

pub live has_plan_changed = @report is some(report) and report.plan != session.present_plan

pub action try_present_plan() {
  restart if running

  @report = none
  @report = await play(session.present_plan)
}

pub fn close() {
  try_present_plan.stop()
  @report = none
}

// A page that has gone offline may not be able to start a worker, and then does the work itself.
fn play(take plan: Plan) -> Report { await worker.run(() => try_week(plan)) else try_week(plan) }

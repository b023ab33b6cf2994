// The pinned plan. It's kept under its own key, so nothing that happens to it can harm the plan.
import storage
import ../plan { Plan }
import ./keeping
import ./session

const storage_key = "pinned"

live kept = storage.slot<Plan?>(storage_key, none, shows_notice: false)

live saver = keeping.saver(
  @kept,
  "This browser can't keep the pinned plan, so a reload will forget what you pin or unpin.",
)

pub live pinned = @kept.value
pub live can_go_back = @pinned is some(plan) and plan != session.present_plan

pub fn pin(take plan: Plan) { @saver.save(plan) }
pub fn unpin() { @saver.save(none) }

pub fn go_back() { session.adopt(@pinned else return) }

// There's no Unpin while nothing is pinned, so this drops it, or every visit would say so again.
task drop_unusable_pin {
  run while @kept.is_unreadable

  keeping.warn("The pinned plan couldn't be used, so none is pinned.")

  // The slot holds none already, and so wouldn't save that.
  _ = Storage.set(:local, storage_key, none)
}

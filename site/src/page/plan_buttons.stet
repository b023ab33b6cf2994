// The buttons that take changes back. They're on the map, since the panel may be scrolled away.
import icons { Icon }
import widgets/dialog
import ./session

action ask_to_start_over() {
  skip if running

  is_sure = await dialog.confirm(
    "Start over?",
    detail: "This brings back the first docks, the first round and the first morning. It can't be undone.",
    accept: "Yes, start over",
    is_destructive: true,
  )
  if is_sure { session.start_over() }
}

pub view PlanButtons() {
  <div class="plan-buttons">
    <button aria-label="Undo" disabled={not session.can_undo} on.click={session.undo()}>
      <Icon name={icons.undo_2}/>
      <span>"Undo"</span>
    </button>
    <button aria-label="Start over" on.click={ask_to_start_over()}>
      <Icon name={icons.rotate_ccw}/>
      <span>"Start over"</span>
    </button>
  </div>
}

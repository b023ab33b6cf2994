// The buttons that take changes back. They're on the map, since the panel may be scrolled away.
import icons { Icon }
import ./session

pub view PlanButtons() {
  <div class="plan-buttons">
    <button aria-label="Undo" disabled={not session.can_undo} on.click={session.undo()}>
      <Icon name={icons.undo_2}/>
      <span>"Undo"</span>
    </button>
  </div>
}

// The buttons that start a trial.
import icons { Icon }
import ../page/trials

pub view TrialButtons() {
  <button id="try" class="primary" on.click={start_trial()}>
    <Icon name={icons.calendar_range}/>
    "Try a week"
  </button>
}

pub fn start_trial() {
  trials.try_present_plan()
  Window.focus("report")
  Window.scroll_to("report")
}

// The buttons that start a trial, and that use the pinned plan.
import icons { Icon }
import ../page/choice
import ../page/pinning
import ../page/trials

pub view TrialButtons() {
  <div class="trial-buttons" tabindex="-1">
    <button id="try" class="primary" on.click={start_trial()}>
      <Icon name={icons.calendar_range}/>
      "Try a week"
    </button>
    if trials.report is none { <PinButtons/> }
  </div>
}

// These move to the report while there is one, to be beside its figures.
pub view PinButtons() {
  if trials.report is none and pinning.pinned is none { return }
  <div class="pin-buttons">
    if trials.report is some(report) {
      <button
        class="small"
        disabled={pinning.pinned == report.plan}
        on.click={pinning.pin(report.plan)}
      >
        <Icon name={icons.pin}/>
        "Pin this plan"
      </button>
    }
    if pinning.pinned is not none {
      <button class="small" on.click={pinning.unpin()}><Icon name={icons.pin_off}/>"Unpin"</button>
      <button class="small" disabled={not pinning.can_go_back} on.click={pinning.go_back()}>
        "Go back to the pinned plan"
      </button>
    }
  </div>
}

pub fn start_trial() {
  trials.try_present_plan()

  // On a phone, a dock's card would cover most of the report.
  choice.clear()
  Window.focus("report")
  Window.scroll_to("report")
}

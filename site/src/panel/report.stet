// What a trial found.
import icons { Icon }
import ../advice { goal_percent, percent_who_rode }
import ../page/tools
import ../page/trials
import ../town { Comparison }
import ./account_tables { DockAccounts, VanAccounts }
import ./trial_buttons { PinButtons, start_trial }

// Escape puts down the tool first, as it does everywhere else.
pub view TrialReport() {
  <section
    id="report"
    class="report"
    tabindex="-1"
    aria-label="Report"
    on.keydown.escape={if tools.tool == :look { close() }}
  >
    <header>
      <h2>"A week's trial"</h2>
      <button class="ghost icon small" aria-label="Close the report" on.click={close()}>
        <Icon name={icons.x}/>
      </button>
      <div role="status">
        if trials.has_plan_changed {
          <p class="changed">
            <span>"The plan has changed since this trial."</span>
            <button class="small" on.click={start_trial()}>"Try again"</button>
          </p>
        }
      </div>
    </header>
    <div role="status">
      if trials.report is some(report) {
        <Headline people={report.people}/>
      } else {
        <p class="working"><span class="spinner"></span>"Working through the week…"</p>
      }
    </div>
    if trials.report is some(report) {
      <Walkers people={report.people}/>
      <PinButtons/>
      <DockAccounts docks={report.docks}/>
      <VanAccounts vans={report.vans}/>
      <p class="muted">
        "The week runs from 05:00 on day 2 to 05:00 on day 9, with the same people for every plan."
      </p>
    }
  </section>
}

fn close() {
  trials.close()
  Window.focus("try")
}

view Headline(people: Comparison) {
  live tally = people.with_vans
  live percent = percent_who_rode(@tally)
  live meets_goal = @percent >= goal_percent

  <div class="headline" class.on-target={@meets_goal}>
    <b>"{@percent}%"</b>
    <p>
      "Of {(@tally.rode + @tally.walked()).with_commas()} people who wanted a bike, "
      <strong>"{@tally.rode.with_commas()} got one"</strong>
      ". That {if @meets_goal { "meets" } else { "is short of" }} the goal of {goal_percent}%. "
      "With no vans, {people.without_vans.rode.with_commas()} would have."
    </p>
  </div>
}

view Walkers(people: Comparison) {
  live tally = people.with_vans

  <dl class="let-down">
    <div><dt>"Walkers who found a dock empty"</dt><dd>{@tally.found_empty.with_commas()}</dd></div>
    <div><dt>"Walkers with no dock in reach"</dt><dd>{@tally.found_no_dock.with_commas()}</dd></div>
    <div>
      <dt>"Walkers with the same dock at both ends"</dt>
      <dd>{@tally.found_same_dock.with_commas()}</dd>
    </div>
    <div><dt>"Times a rider met a full dock"</dt><dd>{@tally.found_full.with_commas()}</dd></div>
  </dl>
}

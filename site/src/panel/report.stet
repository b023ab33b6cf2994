// What a trial found.
import icons { Icon }
import ../advice { goal_percent }
import ../comparison { Comparison }
import ../contrast
import ../page/pinning
import ../page/tools
import ../page/trials
import ../trial { Report }
import ./account_tables { DockAccounts, VanAccounts }
import ./trial_buttons { PinButtons, start_trial }
import ./words

// Escape puts down the tool first, as it does everywhere else.
pub view TrialReport() {
  <section
    id="report"
    class="report"
    tabindex="-1"
    aria-label="Report"
    on.keydown.escape={if tools.tool == :look { close() }}
  >
    <header>
      <h2>"A week's trial"</h2>
      <button class="ghost icon small" aria-label="Close the report" on.click={close()}>
        <Icon name={icons.x}/>
      </button>
      <div role="status">
        if trials.has_plan_changed {
          <p class="changed">
            <span>"The plan has changed since this trial."</span>
            <button class="small" on.click={start_trial()}>"Try again"</button>
          </p>
        }
      </div>
    </header>
    <div class="outcome" role="status">
      if trials.report is some(report) {
        <Headline people={report.people}/>
        if trials.pinned_report is some(pinned) {
          <AgainstPin tried={report} pinned={pinned}/>
        } else if pinning.pinned is not none {
          <Working>"Working through the pinned plan's week…"</Working>
        }
      } else {
        <Working>"Working through the week…"</Working>
      }
    </div>
    if trials.report is some(report) {
      <Walkers people={report.people}/>
      <PinButtons/>
      <DockAccounts tried={report} pinned={trials.pinned_report}/>
      <VanAccounts vans={report.vans}/>
      <p class="muted">
        "The week runs from 05:00 on day 2 to 05:00 on day 9, with the same people for every plan."
      </p>
    }
  </section>
}

fn close() {
  trials.close()
  Window.focus("try")
}

view Working(children: view()) {
  <p class="working"><span class="spinner"></span>children()</p>
}

view Headline(people: Comparison) {
  live tally = people.with_vans
  live percent = @tally.percent_who_rode()
  live meets_goal = @percent >= goal_percent

  <div class="headline" class.on-target={@meets_goal}>
    <b>"{@percent}%"</b>
    <p>
      "Of {@tally.wanted().with_commas()} people who wanted a bike, "
      <strong>"{@tally.rode.with_commas()} got one"</strong>
      ". That {if @meets_goal { "meets" } else { "is short of" }} the goal of {goal_percent}%. "
      "With no vans, {people.without_vans.rode.with_commas()} would have."
    </p>
  </div>
}

view AgainstPin(tried: Report, pinned: Report) {
  <p class="against-pin">
    "The pinned plan's share is "<b>"{pinned.people.with_vans.percent_who_rode()}%"</b>". "
    "With this plan, "
    <b>{words.more_or_fewer_people(contrast.more_who_rode(tried, pinned))}</b>
    " got a bike."
  </p>
}

view Walkers(people: Comparison) {
  live tally = people.with_vans

  <dl class="let-down">
    <div><dt>"Walkers who found a dock empty"</dt><dd>{@tally.found_empty.with_commas()}</dd></div>
    <div><dt>"Walkers with no dock in reach"</dt><dd>{@tally.found_no_dock.with_commas()}</dd></div>
    <div>
      <dt>"Walkers with the same dock at both ends"</dt>
      <dd>{@tally.found_same_dock.with_commas()}</dd>
    </div>
    <div><dt>"Times a rider met a full dock"</dt><dd>{@tally.found_full.with_commas()}</dd></div>
  </dl>
}

// The cycling advocate, who sets the goal and says what to try next.
import ../advice { Advice, goal_percent }
import ../city/streets
import ../page/liveries
import ../page/session

pub view Advocate() {
  live percent = session.town.last_day().with_vans.percent_who_rode()
  live next_step = advice.advise(session.town)

  <section class="advocate" class.delighted={@next_step == :celebrate}>
    <p class="share"><b>"{@percent}%"</b>" got a bike "<small>"Goal: {goal_percent}%"</small></p>
    <p class="advice">{say(@next_step)}</p>
  </section>
}

fn say(next_step: Advice) -> Text {
  match next_step {
    :celebrate => "A whole day on target! I'm taking this to the council. How high can you go?"
    :draw_round(van) =>
      "The {liveries.of(van).label} is idle. Pick it, and drag from a full dock up to an empty one."
    :call_at(dock) => "{streets.name(dock)} loses bikes every day, and no van calls there."
    :fill_gaps => "Most walkers have no dock in reach. Add some near the red dots."
    :tune_rounds => "A van fills the first hilltop that it reaches. Try a pickup before each one."
    :wait => "That's more like it. Can you keep it up for a whole day?"
  }
}

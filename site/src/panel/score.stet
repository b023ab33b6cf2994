// How many people had to walk in each of the last hours, and how many would have with no vans.
import ../city/clock { ticks_per_hour }
import ../page/session
import ../town { hours_remembered }

pub view Score() {
  live hours = session.town.hours
  live day = session.town.last_day()
  live tallest = max(
    @hours.map(hour => max(hour.with_vans.walked(), hour.without_vans.walked())).max() else 0,
    30,
  )
  live first_hour = session.town.now / ticks_per_hour + 1 - @hours.size

  <section>
    <h2>"Who had to walk"</h2>
    <div class="hours" role="img" aria-label="Walkers in each hour, with your vans and with none">
      for k, hour in @hours key k {
        <div style.width="{100.0 / F64(hours_remembered)}%">
          <span
            class="without"
            style.height="{hour.without_vans.walked() * 100 / @tallest}%"
          ></span>
          <span class="with" style.height="{hour.with_vans.walked() * 100 / @tallest}%"></span>
        </div>
      }
    </div>
    <p class="axis">
      for later in [0, 12, 24] {
        <span>{clock.time_text((@first_hour + later) * ticks_per_hour)}</span>
      }
    </p>
    <p class="key">
      <i class="with"></i>
      <b>"{@day.with_vans.walked()} walked"</b>
      <i class="without"></i>
      "{@day.without_vans.walked()} would have with no vans"
    </p>
    <p class="causes muted">
      "{@day.with_vans.found_empty} found a dock empty, {@day.with_vans.found_no_dock} had none in reach, "
      "and {@day.with_vans.found_same_dock} had the same one at both ends. "
      "{@day.with_vans.rode} rode, and met a full dock {@day.with_vans.found_full.with_noun("time", "times")}."
    </p>
  </section>
}

// The whole argument in one picture: every dock, lined up on one slope from the highest to the
// lowest, with the bikes that are in it.
import ../city/streets { corners }
import ../page/choice
import ../page/session
import ../page/tools
import ../rules/loading { dock_capacity }

// The highest dock that there can be stands about halfway up the chart.
const percent_per_meter = 0.42

pub view Hillside() {
  live docks = session.fleet.docks.keys().sorted_by(dock => -corners[dock].height)

  <section>
    <h2>"Where the bikes are"</h2>
    <div class="hillside" role="group" aria-label="Docks, from the highest to the lowest">
      for dock in @docks {
        <Step dock={dock} bikes={session.fleet.docks.get(dock) else 0}/>
      }
    </div>
    <p class="axis"><span>"Hilltops"</span><span>"Waterfront"</span></p>
    <Census/>
  </section>
}

// Each dock is a button too, so the tools can be used on it from the keyboard.
view Step(dock: Int, bikes: Int) {
  live label = "{streets.name(dock)}: {bikes.with_noun("bike", "bikes")}"

  <button
    class="plain step"
    class.chosen={choice.dock == dock or tools.stops.has(dock)}
    aria-label={@label}
    data-tip={streets.name(dock)}
    on.click={tools.use_on(dock)}
  >
    <span class="tube" class.drained={bikes == 0} class.choked={bikes == dock_capacity}>
      <span style.height="{bikes * 100 / dock_capacity}%"></span>
    </span>
    <span
      class="ground"
      style.height="{5.0 + F64(corners[dock].height) * percent_per_meter}%"
    ></span>
  </button>
}

// The total is added up afresh, so that the viewer can see that it never changes.
view Census() {
  live docked = session.fleet.docks.values().sum(bikes => Int(bikes))
  live ridden = session.town.scheme.riders.size
  live carried = session.fleet.loads.sum(bikes => Int(bikes))

  <p class="census">
    <b>"{@docked}"</b>" docked + "<b>"{@ridden}"</b>" ridden + "<b>"{@carried}"</b>" in vans = "
    <b>"{@docked + @ridden + @carried}"</b>
  </p>
}

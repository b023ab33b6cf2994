// What each van is carrying, and what it chose to do at its last stop or where it's handing in.
import ../city/streets
import ../page/liveries
import ../page/session
import ../rules/fleet { VanId, van_count }
import ../rules/loading { van_capacity }
import ./words

pub view VanReports() {
  <section>
    for van in 0..van_count {
      <VanReport id={van}/>
    }
  </section>
}

view VanReport(id: VanId) {
  live van = session.town.scheme.vans[id]

  <p class="van-report" style.--ink={liveries.of(id).color}>
    <b>"{liveries.of(id).label}, {session.fleet.loads[id]} of {van_capacity}. "</b>
    if @van.hand_in_dock is some(dock) {
      "Handing in its bikes at {streets.name(dock)}."
    } else if @van.round.is_empty() {
      "Parked, with no round."
    } else if @van.last_visit is some(visit) {
      {words.about_visit(visit)}
    } else {
      "On the way to its first stop."
    }
  </p>
}

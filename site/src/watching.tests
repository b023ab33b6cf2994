// Helpers for the tests that run a town without the page.
import extra/undo { History }
import ./city/clock { Tick, time_text }
import ./city/naming { corner }
import ./city/streets { corners }
import ./plan { Plan }
import ./planning { Change }
import ./town { Town }

pub const plum = 0
pub const blue = 1

pub fn run_for(edit town: Town, ticks: Tick) {
  for _ in 0..ticks { town.step() }
}

// A town whose changes can be undone, which begins under the first plan at 09:00 on day 1. `stops`
// has those of the van that's being watched, as in "09:06 Quay & 9th -12".
pub data Watch { van: Int, town: Town, history: History<Plan>, stops: List<Text> = [] }

pub fn Watch.new(van: Int) -> Watch {
  Watch { van, town: Town.at_opening_time(1), history: History<Plan>.new() }
}

pub fn Watch.make(edit self, change: Change) { planning.make(change, edit @town, edit @history) }
pub fn Watch.undo(edit self) { planning.take_back(edit @town, edit @history) }

pub fn Watch.step(edit self) {
  tick = @town.now
  @town.step()
  if @town.scheme.vans[@van].visit_at(tick) is some(visit) {
    @stops.push("{time_text(tick)} {streets.name(visit.dock)} {visit.left}")
  }
}

pub fn Watch.run_to(edit self, time: Str) {
  while time_text(@town.now) != time { @step() }
}

pub fn Watch.run_to_next_stop(edit self) -> Text {
  made = @stops.size
  while @stops.size == made { @step() }
  @stops[made]
}

pub fn Watch.heads_for(self) -> Text { streets.name(@town.scheme.vans[@van].journey.destination()) }

pub fn Watch.load(self) -> Int { @town.scheme.fleet.loads[@van] }

pub fn Watch.hands_in_at(self) -> Text? { @town.scheme.vans[@van].hand_in_dock.map(streets.name) }

pub fn Watch.is_at(self, name: Str) -> Bool {
  @town.scheme.vans[@van].journey.position() == corners[corner(name)].at
}

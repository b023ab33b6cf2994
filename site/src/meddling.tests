// The things that a user can do to a town, for tests to do at random.
import random { Rng }
import ./city/streets { corner_count }
import ./plan { Plan }
import ./rules/fleet { VanId, van_count }
import ./town { Town }
import ./watching { run_for }

pub type CornerId = Int where 0 <= it < corner_count
pub type Meddling = open(CornerId) | close(u8) | draw(VanId, List<u8>) | wait(u8)

pub fn meddle(edit town: Town, meddling: Meddling) {
  docks = town.scheme.fleet.docks.keys()
  match meddling {
    :open(corner) => town.open_dock(corner) catch _ {}
    :close(pick) => town.close_dock(docks[pick % docks.size]) catch _ {}
    :draw(van, picks) => town.set_round(van, picks.map(pick => docks[pick % docks.size]))
    :wait(ticks) => run_for(edit town, ticks)
  }
}

// A plan that a user could have come to, with any number of docks that the city may have.
pub fn any_plan(edit rng: Rng) -> Plan {
  var corners = List.filled_by(corner_count, corner => corner)
  rng.shuffle(edit corners)
  var docks = corners[..[9, 24, 9 + rng.below(16)][rng.below(3)]].map(corner => corner)
  rounds = List.filled_by(van_count, _ => {
    rng.shuffle(edit docks)
    docks[..rng.below(docks.size + 1)].map(corner => corner)
  })

  Plan { docks: Set.of(docks), rounds }
}

// Two plans that are drawn apart seldom share a stop, so this one keeps most of another's docks.
// Each round loses the stops whose docks have gone, and may then lose more, or be drawn afresh.
pub fn any_plan_near(plan: Plan, edit rng: Rng) -> Plan {
  var docks = plan.docks.keys()
  rng.shuffle(edit docks)
  docks.truncate(docks.size - rng.below(5))
  size = (plan.docks.size + rng.below(5) - 2).clamp(9, 24)
  while docks.size < size {
    corner = rng.below(corner_count)
    if not docks.has(corner) { docks.push(corner) }
  }

  rounds = plan.rounds.map(round => {
    kept = round.filter(stop => docks.has(stop))
    rng.shuffle(edit docks)
    match rng.below(4) {
      0 => kept
      1 => kept.filter(stop => stop != kept[0])
      2 => kept.reversed()
      else => docks[..rng.below(7)].map(corner => corner)
    }
  })

  Plan { docks: Set.of(docks), rounds }
}

// Generated steps seldom last long enough for a van to get anywhere, so the long runs draw theirs.
pub fn any_meddling(edit rng: Rng) -> Meddling {
  match rng.below(4) {
    0 => :open(rng.below(corner_count))
    1 => :close(u8(rng.below(256)))
    else => :draw(rng.below(van_count), List.filled_by(rng.below(6), _ => u8(rng.below(256))))
  }
}

// A van, and the round of docks that it drives.
import ../city/clock { Tick }
import ../city/journey { Journey, route }
import ../city/streets { corners }
import ../rules/fleet { Fleet }
import ../rules/loading { Errand, Outlook, VanLoad }
import ./stops { is_rightly_bound }

// In units for each tick. A van doesn't mind the hills.
const speed: F32 = 0.27

// A stop takes some time to pull in, and some more for each bike.
const ticks_to_stop = 14
pub const ticks_per_bike = 4

// What a van did at a stop. `left` is negative if it picked bikes up. The outlooks are the dock's,
// as the van found it and as it left it.
pub data Visit { dock: Int, tick: Tick, left: Int, before: Outlook, after: Outlook }

pub fn Visit.ends(self) -> Tick { @tick + ticks_to_stop + @left.abs() * ticks_per_bike }

// The van is on its way to `round[next]`, and goes back to the first stop after the last.
// `circuit` has every corner that it passes on the way round. A van with no round may be on its way
// to `hand_in_dock`, to leave its bikes there.
pub type Van {
  pub readonly round: List<Int> = [],
  pub readonly circuit: List<Int> = [],
  next: Int = 0,
  pub readonly journey: Journey,
  pub readonly last_visit: Visit? = none,
  pub readonly hand_in_dock: Int? = none,
}
  claim @round.is_empty() or @round.get(@next) == @journey.destination()
  // No dock is on a round twice, so a van's place in it is known from where it's going.
  claim @round.all_distinct(stop => stop)
  claim if @hand_in_dock is some(dock) { @round.is_empty() and @journey.destination() == dock }

pub fn Van.new(corner: Int) -> Van { Van { journey: Journey(corner, corner) } }

pub fn Van.errand(self) -> Errand {
  if @round.is_empty() { :hand_in } else { :round }
}

pub spec fn Van.next_stop(self) -> Int? {
  if @round.is_empty() { @hand_in_dock } else { @journey.destination() }
}

pub spec fn stop_after(dock: Int, round: [Int]) -> Int? {
  round.get((try round.find(dock)) + 1) else round.first()
}

// Where a van should head once its round has become `round`.
pub spec fn Van.next_stop_on(self, round: [Int]) -> Int? {
  if round.is_empty() { return @hand_in_dock }
  bound_for = @journey.destination()
  if round.has(bound_for) { return bound_for }
  loses_just_that = @round.has(bound_for) and round == @round.filter(stop => stop != bound_for)
  if loses_just_that { stop_after(bound_for, @round) } else { round.first() }
}

// Gives the van its round once a change to the plan is complete, and decides where it heads. A
// change turns a van aside in no other way. `closed` has the docks that the change removed, in the
// order that they went.
pub fn Van.send(edit self, take round: List<Int>, load: VanLoad, fleet: Fleet, closed: [Int]) {
  proved require round.all_distinct(stop => stop)
  proved require load > 0 or @hand_in_dock is none
  claim @round == old round and @last_visit == old @last_visit
  claim is_rightly_bound(old self, self, load, fleet)

  if not round.is_empty() { return @join_round(round) }
  @leave_round(closed)
  has_a_dock = @hand_in_dock is some(dock) and fleet.docks.has(dock)
  if load > 0 and not has_a_dock { @head_for_emptiest(fleet.docks.keys(), fleet) }
}

fn Van.join_round(edit self, take round: List<Int>) {
  proved require round.all_distinct(stop => stop) and not round.is_empty()
  claim @round == old round and @last_visit == old @last_visit and @hand_in_dock is none
  claim @next_stop() == (old self).next_stop_on(@round)

  place = @place_on(round)
  @journey.divert(round[place])
  (@next, @circuit, @hand_in_dock) = (place, circuit_through(round), none)
  @round = round
}

// The van keeps going to the same dock if that's on its new round. If the round has lost just that
// stop, it goes on to the one after, and otherwise to the first.
fn Van.place_on(self, round: [Int]) -> Int {
  proved require not round.is_empty()
  claim 0 <= result < round.size and round[result] == @next_stop_on(round)

  bound_for = @journey.destination()
  if round.find(bound_for) is some(place) { return place }
  if round != @round.filter(stop => stop != bound_for) { return 0 }

  // The stop that followed has moved up into the lost one's place, unless that was the last.
  proof dropping_a_stop_closes_the_gap(@round, @next)
  if @next < round.size { @next } else { 0 }
}

// The van makes for the next corner. If it's standing on one, that's on the way to the first of its
// coming stops that's still a dock, or to the last that closed if none is.
fn Van.leave_round(edit self, closed: [Int]) {
  claim @round.is_empty() and @last_visit == old @last_visit and @hand_in_dock == old @hand_in_dock

  if @round.is_empty() { return }
  coming = @round[@next..] + @round[..@next]
  longest_open = coming.max_by(stop => closed.find(stop) else closed.size)
  @journey.divert(longest_open else panic("the round has a stop"))
  @journey.divert(@journey.street().1)
  (@round, @circuit, @next) = ([], [], 0)
}

pub spec fn is_emptiest(dock: Int, docks: [Int], fleet: Fleet) -> Bool {
  docks.has(dock) and every other in docks { fleet.docks[dock] <= fleet.docks[other] }
}

// Heads for whichever of these docks has the fewest bikes, and the nearest if several have as few.
pub fn Van.head_for_emptiest(edit self, docks: [Int], fleet: Fleet) {
  proved require @round.is_empty() and not docks.is_empty()
  claim @round == old @round and @last_visit == old @last_visit
  claim @hand_in_dock is some(dock) and is_emptiest(dock, docks, fleet) and every other in docks {
    fleet.docks[other] > fleet.docks[dock]
      or not ((old self).distance_to(other) < (old self).distance_to(dock))
  }

  fewest = docks.min_by(dock => fleet.docks[dock]) else panic("there's a dock to choose")
  emptiest = docks.filter(dock => fleet.docks[dock] == fleet.docks[fewest])
  chosen = emptiest.min_by(dock => @distance_to(dock)) else panic("one of them has the fewest")
  @journey.divert(chosen)
  @hand_in_dock = chosen
}

// As the crow flies.
fn Van.distance_to(self, corner: Int) -> F32 { (corners[corner].at - @journey.position()).length() }

proof fn dropping_a_stop_closes_the_gap(round: [Int], place: Int) {
  require round.all_distinct(stop => stop), 0 <= place < round.size

  spec dropped = round[place]
  claim round.filter(stop => stop != dropped) == round[..place] + round[place + 1..]
  claim round.find(dropped) == place
}

fn circuit_through(stops: [Int]) -> List<Int> {
  var circuit: List<Int> = [stops.first() else return []]
  for k, stop in stops {
    circuit.extend(route(stop, stops[(k + 1) % stops.size])[1..])
  }

  circuit
}

pub fn Van.is_loading(self, now: Tick) -> Bool { @last_visit is some(visit) and now < visit.ends() }

// The stop that the van made in this tick, if that's when it made its last.
pub fn Van.visit_at(self, tick: Tick) -> read Visit? {
  if @last_visit is some(visit) and visit.tick == tick { visit } else { none }
}

// Drives for one tick, and returns the dock that it has reached, if any.
pub fn Van.drive(edit self, now: Tick) -> Int? {
  claim @round == old @round and @next_stop() == old @next_stop()
  claim @last_visit == old @last_visit
  claim result == if @journey.has_arrived() and not @is_loading(now) { @next_stop() } else { none }

  if @is_loading(now) { return none }
  @journey.advance(speed)
  if @journey.has_arrived() { @round.get(@next) else @hand_in_dock } else { none }
}

pub fn Van.finish_stop(edit self, take visit: Visit) {
  proved require @next_stop() == visit.dock and @journey.has_arrived()
  claim @round == old @round and @last_visit == old visit
  claim @next_stop() == stop_after(old visit.dock, @round)

  if @round.is_empty() {
    @hand_in_dock = none
  } else {
    @next = (@next + 1) % @round.size
    @journey = Journey(visit.dock, @round[@next])
  }

  @last_visit = visit
}

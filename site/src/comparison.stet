// How people fared in the city, beside how they fared in its twin, which has no vans.
import ./scheme/events { Event }
import ./scheme/tally { Tally }

// What happened to people in one tick, in the two schemes.
pub data Happenings { with_vans: List<Event>, without_vans: List<Event> }

// What became of the people who wanted bikes, in the two schemes.
pub data Comparison { with_vans: Tally = Tally {}, without_vans: Tally = Tally {} }

pub fn Comparison.count(edit self, happenings: Happenings) {
  @with_vans.count(happenings.with_vans)
  @without_vans.count(happenings.without_vans)
}

// Whether the two schemes met as many people with two docks for their trip, as many with an end of
// it out of reach, and as many with the same dock at both.
pub spec fn Comparison.is_fair(self) -> Bool {
  @with_vans.rode + @with_vans.found_empty == @without_vans.rode + @without_vans.found_empty
    and @with_vans.found_no_dock == @without_vans.found_no_dock
    and @with_vans.found_same_dock == @without_vans.found_same_dock
}

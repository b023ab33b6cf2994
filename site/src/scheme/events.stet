// What happens to people, as the score and the accounts hear of it.
import ../city/clock { Tick }

// Someone whose nearest dock is the same at both ends of their trip has nowhere to ride to.
pub type Outcome =
  | hired
  | parked
  | found_empty
  | found_full
  | found_no_dock
  | found_same_dock
  | staff_found_full

// Something that has just happened to a person on a corner.
pub data Event { outcome: Outcome, corner: Int, tick: Tick }

// The bikes that these people brought to a dock, less those that they rode away.
pub spec fn bikes_brought(events: [Event], dock: Int) -> Int {
  events.count(event => event.outcome == :parked and event.corner == dock)
    - events.count(event => event.outcome == :hired and event.corner == dock)
}

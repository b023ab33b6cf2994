// How a trial went, beside the pinned plan's. A difference is negative if it's fewer.
import ./accounts { DockAccount }
import ./trial { Report }

pub fn more_who_rode(tried: Report, pinned: Report) -> Int {
  tried.people.with_vans.rode - pinned.people.with_vans.rode
}

// It's none if the dock is new.
pub fn more_who_found_empty(dock: DockAccount, pinned: Report) -> Int? {
  was = try pinned.docks.first_where(other => other.corner == dock.corner)
  dock.found_empty - was.found_empty
}

// The pinned plan's accounts of the docks that only it has, in its report's order.
pub fn gone_docks(tried: Report, pinned: Report) -> List<DockAccount> {
  pinned.docks.filter(dock => not tried.plan.docks.has(dock.corner))
}

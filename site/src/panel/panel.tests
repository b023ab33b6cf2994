import test_tabs { css }
import ../app
import ../city/streets { corner_id, corners }
import ../seeing { open_city, pause_after }

with test_tabs

test "the hillside lists the docks from the top down, and the census adds up to the fleet" {
  set_time_limit(3m)
  tab = open_city()
  scheme = pause_after(tab, 2).scheme
  (ridden, carried) = (scheme.fleet.ridden, scheme.fleet.loads.sum(bikes => Int(bikes)))
  expect tab.texts(css(".census"))
    == ["{216 - ridden - carried} docked + {ridden} ridden + {carried} in vans = 216"]
  expect tab.count(css(".step")) == 18
  expect tab.attribute(css(".step:first-child"), "aria-label") == "Belvedere & 13th: 0 bikes"
  expect tab.count(css(".choked")) == scheme.fleet.docks.count((_, bikes) => bikes == 24)
}

test "the score counts the walkers, with the vans and without" {
  set_time_limit(3m)
  tab = open_city()
  hours = pause_after(tab, 4).hours
  empty = hours.sum(hour => hour.with_vans.found_empty)
  no_dock = hours.sum(hour => hour.with_vans.found_no_dock)
  otherwise = hours.sum(hour => hour.without_vans.found_empty) + no_dock
  expect empty + no_dock < otherwise
  expect tab.texts(css(".key b")) == ["{empty + no_dock} walked"]
  expect tab.has_text(css(".key"), "{otherwise} would have with no vans")
  expect tab.texts(css(".causes"))[0]
    .starts_with("{empty} found a dock empty, and {no_dock} had none")
  expect tab.count(css(".hours .with")) == hours.size
}

// A count of what became of the people who wanted bikes.
import ./events { Event }

type Count = Int where it >= 0

pub data Tally {
  rode: Count = 0,
  found_empty: Count = 0,
  found_no_dock: Count = 0,
  found_same_dock: Count = 0,
  found_full: Count = 0,
}

pub fn Tally.walked(self) -> Int { @found_empty + @found_no_dock + @found_same_dock }

pub fn Tally.wanted(self) -> Int { @rode + @walked() }

// It's rounded down, and is 100 until anyone has wanted a bike.
pub fn Tally.percent_who_rode(self) -> Int {
  if @wanted() == 0 { 100 } else { @rode * 100 / @wanted() }
}

expect Tally {}.percent_who_rode() == 100

expect Tally { rode: 899, found_empty: 100, found_no_dock: 1, found_full: 50 }.percent_who_rode()
  == 89

pub fn Tally.add(edit self, other: Tally) {
  @rode += other.rode
  @found_empty += other.found_empty
  @found_no_dock += other.found_no_dock
  @found_same_dock += other.found_same_dock
  @found_full += other.found_full
}

pub fn Tally.count(edit self, events: [Event]) {
  claim @rode == old @rode + events.count(event => event.outcome == :hired)
  claim @found_empty == old @found_empty + events.count(event => event.outcome == :found_empty)
  claim @found_full == old @found_full + events.count(event => event.outcome == :found_full)
  claim @found_no_dock
    == old @found_no_dock + events.count(event => event.outcome == :found_no_dock)
  claim @found_same_dock
    == old @found_same_dock + events.count(event => event.outcome == :found_same_dock)

  for event in events {
    match event.outcome {
      :hired => @rode += 1
      :found_empty => @found_empty += 1
      :found_no_dock => @found_no_dock += 1
      :found_full => @found_full += 1
      :found_same_dock => @found_same_dock += 1
      :parked | :staff_found_full => {}
    }
  }
}

// The dock that the user has chosen, whose card is in the panel.
import ./scrolling
import ./session

// This may have been removed since. If it comes back, so does its card.
var last_chosen: Int? = none

pub live dock = if @last_chosen is some(last) and session.fleet.docks.has(last) {
  last
} else {
  none
}

// Choosing a dock brings its card into sight, even if it was the chosen one already.
pub fn choose(chosen: Int) {
  @last_chosen = chosen
  scrolling.show_dock_card()
}

pub fn clear() { @last_chosen = none }

// The dock that the user has chosen, whose card is in the panel.
import ../panel/details
import ./session

// This may have been removed since. If it comes back, so does its card.
var last_chosen: Int? = none

pub live dock = if @last_chosen is some(last) and session.fleet.docks.has(last) {
  last
} else {
  none
}

// Choosing a dock brings its card into sight, even if it was the chosen one already.
pub fn choose(chosen: Int, from_row: Str? = none) {
  @last_chosen = chosen
  details.show_card(from_row)
}

pub fn clear() { @last_chosen = none }

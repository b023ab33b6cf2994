// A drag that's drawing a round.
import shading { Vec2 }
import ./picking
import ./session

// The docks that it has passed through so far.
pub var docks: List<Int> = []

// How far it has been followed. That's behind the pointer while a press may still be a tap.
var followed_to = Vec2.zero()

pub live is_under_way = not @docks.is_empty()

// A drag that hasn't reached a second dock leaves the van's round alone.
pub live is_a_round = @docks.size > 1

pub fn begin(dock: Int, place: Vec2) {
  @docks = [dock]
  @followed_to = place
}

// A quick drag is seen in only a few places, and is taken to go straight between them.
pub fn extend_to(place: Vec2) {
  for dock in picking.docks_along(@followed_to, place, session.fleet) {
    if not @docks.has(dock) { @docks.push(dock) }
  }

  @followed_to = place
}

pub fn drop() { @docks = [] }

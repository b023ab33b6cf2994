// The tool in the user's hand, and what it does to the town.
import shading { Vec2 }
import widgets/toasts
import ../city/streets { columns, corner_beside, corner_id, rows }
import ../draw/docks { dial_center }
import ../draw/guides { Guides }
import ../draw/stage { corner_in_picture }
import ../rules/fleet { Refusal, VanId, fewest_docks, most_docks }
import ./picking
import ./scrolling
import ./session

pub type Tool = look | add_dock | remove_dock | round(VanId)

pub var tool = Tool.look

var picked_dock: Int? = none

// The dock that the panel describes, for as long as it's there.
pub live chosen_dock = if @picked_dock is some(dock) and session.fleet.docks.has(dock) {
  dock
} else {
  none
}

// Where the pointer is in the picture.
var pointer: Vec2? = none

// The docks that a drag has passed through so far, which become a round when it ends.
var sketch: List<Int> = []

// How far that drag has been followed. It's behind the pointer while a press may still be a tap.
var sketch_end = Vec2.zero()

pub live is_sketching = not @sketch.is_empty()

// The stops of the round that's being drawn or changed.
pub live stops = match @tool {
  :round(_) if @sketch.size > 1 => @sketch
  :round(van) => session.town.scheme.vans[van].round
  else => List<Int>()
}

pub live hovered_dock = if @pointer is some(place) {
  picking.dock_at(place, session.fleet)
} else {
  none
}

// The corner where a new dock would go.
live chosen_site = if @pointer is some(place) { picking.corner_at(place) } else { none }

pub fn take_up(chosen: Tool) {
  @tool = chosen
  drop_sketch()

  // The other tools can be used on the hillside's buttons, but this one needs the map's keys.
  if chosen == :add_dock { Window.focus("map") }
}

// Choosing a dock brings its card into sight, even if it was the chosen one already.
pub fn choose_dock(dock: Int?) {
  @picked_dock = dock
  if dock is not none { scrolling.show_dock_card() }
}

pub fn point_at(place: Vec2?) { @pointer = place }

// Points at the next corner, starting from the middle of the city, and returns where that is.
pub fn move_site(across: Int, down: Int) -> Vec2 {
  from = @chosen_site else corner_id(columns / 2, rows / 2)
  place = corner_in_picture(corner_beside(from, across, down))
  @pointer = place
  place
}

pub fn add_dock_at_site() { add_dock(@chosen_site else return) }

// With a van in hand, a drag that starts on a dock draws its round.
pub fn press(place: Vec2) {
  @pointer = place
  if @tool is :round(_) and @hovered_dock is some(dock) {
    @sketch = [dock]
    @sketch_end = place
  }
}

// A quick drag is seen in only a few places, and is taken to go straight between them.
pub fn sketch_to(place: Vec2) {
  for dock in picking.docks_along(@sketch_end, place, session.fleet) {
    if not @sketch.has(dock) { @sketch.push(dock) }
  }

  @sketch_end = place
}

pub fn finish_sketch() {
  if @tool is :round(van) and @sketch.size > 1 { session.set_round(van, @sketch) }
  drop_sketch()
}

pub fn drop_sketch() { @sketch = [] }

pub fn tap(place: Vec2) {
  if @tool == :add_dock {
    add_dock(picking.corner_at(place) else return)
  } else if picking.dock_at(place, session.fleet) is some(dock) {
    use_on(dock)
  } else {
    choose_dock(none)
  }
}

pub fn use_on(dock: Int) {
  match @tool {
    :look | :add_dock => choose_dock(dock)
    :remove_dock => remove_dock(dock)
    :round(van) => session.set_round(
      van,
      if @stops.has(dock) { @stops.filter(stop => stop != dock) } else { @stops + [dock] },
    )
  }
}

fn add_dock(corner: Int) {
  session.open_dock(corner) catch refusal { return toasts.show(explain(refusal)) }
  choose_dock(corner)
}

fn remove_dock(dock: Int) {
  session.close_dock(dock) catch refusal { toasts.show(explain(refusal)) }
}

fn explain(refusal: Refusal) -> Text {
  match refusal {
    :already_there => "That corner has a dock already."
    :no_dock => "There's no dock there."
    :too_many_docks => "The city can afford only {most_docks} docks. Remove one first."
    :too_few_docks => "The fleet needs {fewest_docks} docks, or some bikes would have no slot."
  }
}

// What the map should show to help with the tool.
pub fn current_guides() -> Guides {
  match @tool {
    :look => Guides { dock: @chosen_dock else @hovered_dock }
    :round(van) => {
      var thread = @sketch.map(dial_center)
      if @is_sketching and @pointer is some(place) { thread.push(place) }
      Guides { van, thread }
    }
    :remove_dock => Guides { dock: @hovered_dock, shows_gaps: true }
    :add_dock => Guides { site: @chosen_site, shows_gaps: true }
  }
}

// The tool in the user's hand, and what it does to the town.
import shading { Vec2 }
import widgets/toasts
import ../draw/docks { dial_center }
import ../draw/guides { Guides }
import ../rules/fleet { Refusal, VanId, fewest_docks, most_docks }
import ./choice
import ./picking
import ./pointer
import ./session
import ./sketch

pub type Tool = look | add_dock | remove_dock | round(VanId)

pub var tool = Tool.look

// The stops of the round that's being drawn or changed.
pub live stops = match @tool {
  :round(_) if sketch.is_a_round => sketch.docks
  :round(van) => session.town.scheme.vans[van].round
  else => List<Int>()
}

pub fn take_up(chosen: Tool) {
  @tool = chosen
  sketch.drop()

  // The other tools can be used on the hillside's buttons, but this one needs the map's keys.
  if chosen == :add_dock { Window.focus("map") }
}

pub fn add_dock_at_pointer() { add_dock(pointer.corner else return) }

// With a van in hand, a drag that starts on a dock draws its round.
pub fn press(place: Vec2) {
  pointer.move_to(place)
  if @tool is :round(_) and pointer.dock is some(dock) { sketch.begin(dock, place) }
}

pub fn finish_sketch() {
  if @tool is :round(van) and sketch.is_a_round { session.set_round(van, sketch.docks) }
  sketch.drop()
}

pub fn tap(place: Vec2) {
  if @tool == :add_dock {
    add_dock(picking.corner_at(place) else return)
  } else if picking.dock_at(place, session.fleet) is some(dock) {
    use_on(dock)
  } else {
    choice.clear()
  }
}

pub fn use_on(dock: Int) {
  match @tool {
    :look | :add_dock => choice.choose(dock)
    :remove_dock => remove_dock(dock)
    :round(van) => session.set_round(
      van,
      if @stops.has(dock) { @stops.filter(stop => stop != dock) } else { @stops + [dock] },
    )
  }
}

fn add_dock(corner: Int) {
  session.open_dock(corner) catch refusal { return toasts.show(explain(refusal)) }
  choice.choose(corner)
}

fn remove_dock(dock: Int) {
  session.close_dock(dock) catch refusal { toasts.show(explain(refusal)) }
}

fn explain(refusal: Refusal) -> Text {
  match refusal {
    :already_there => "That corner has a dock already."
    :no_dock => "There's no dock there."
    :too_many_docks => "The city can afford only {most_docks} docks. Remove one first."
    :too_few_docks => "The fleet needs {fewest_docks} docks, or some bikes would have no slot."
  }
}

// What the map should show to help with the tool.
pub fn current_guides() -> Guides {
  match @tool {
    :look => Guides { dock: choice.dock else pointer.dock }
    :round(van) => {
      var thread = sketch.docks.map(dial_center)
      if sketch.is_under_way and pointer.place is some(place) { thread.push(place) }
      Guides { van, thread }
    }
    :remove_dock => Guides { dock: pointer.dock, shows_gaps: true }
    :add_dock => Guides { site: pointer.corner, shows_gaps: true }
  }
}

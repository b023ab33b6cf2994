// The words and numbers on the map. They're laid over the canvas, in the same units as its picture.
import shading { Camera2d }
import ../draw/docks { dial_center }
import ../rules/fleet { VanId, van_count }
import ../rules/loading { dock_capacity }
import ./liveries
import ./session
import ./tools

// The hills' names are above the skyline, where no dock's dial can reach. Those at the sides also
// have to stay below the map's buttons, which leaves them little room.
table District | label: Str         | x: F64 | y: F64 {
  castle       | "Castle Hill"      | 17.0   | 6.4
  observatory  | "Observatory Rise" | 66.0   | -2.2
  windmill     | "Windmill Heights" | 126.0  | 5.2
  harbor       | "The Harbor"       | 72.0   | 88.0
}

pub view Lettering(camera: Camera2d) {
  <svg
    viewBox="{camera.top_left.x} {camera.top_left.y} {camera.size.x} {camera.size.y}"
    aria-hidden="true"
  >
    for district in District.all {
      <text class="district" x={district.x} y={district.y}>{district.label}</text>
    }
    for dock, bikes in session.fleet.docks {
      <DockCount dock={dock} bikes={bikes}/>
    }
    for van in 0..van_count {
      <Delivery van={van}/>
    }
    if tools.tool is :round(van) {
      for order, stop in tools.stops key stop {
        at = dial_center(stop).to_f64()
        <g class="stop" transform="translate({at.x + 3.0} {at.y - 2.4})">
          <circle r="1.6" fill={liveries.of(van).color}/>
          <text y="0.68">"{order + 1}"</text>
        </g>
      }
    }
  </svg>
}

view DockCount(dock: Int, bikes: Int) {
  live center = dial_center(dock).to_f64()

  <text
    class="count"
    class.stuck={bikes == 0 or bikes == dock_capacity}
    x={@center.x}
    y={@center.y + 0.68}
  >
    "{bikes}"
  </text>
}

const delivery_ticks = 100

// The number of bikes that a van has just left or taken drifts up from the dock.
view Delivery(van: VanId) {
  visit = session.town.scheme.vans[van].last_visit else return
  age = F64(session.town.now - visit.tick) / F64(delivery_ticks)

  if age < 1.0 and visit.left != 0 {
    at = dial_center(visit.dock).to_f64()
    <text
      class="delivery"
      x={at.x}
      y={at.y - 3.6 - age * 2.0}
      fill={liveries.of(van).color}
      opacity={1.0 - age.powi(4)}
    >
      if visit.left > 0 { "+{visit.left}" } else { "−{-visit.left}" }
    </text>
  }
}

// The buttons that choose a tool, under a line that says how to use it.
import icons { Icon }
import ../rules/fleet { most_docks }
import ./session
import ./tools { Tool }

pub view Toolbar() {
  <div class="toolbar">
    <p class="hint" role="status">{hint()}</p>
    <div class="tools" role="group" aria-label="Tools">
      <ToolButton tool={:look} label="Look"><Icon name={icons.search}/></ToolButton>
      <ToolButton tool={:add_dock} label="Add dock"><Icon name={icons.map_pin_plus}/></ToolButton>
      <ToolButton tool={:remove_dock} label="Remove dock"><Icon name={icons.map_pin_x}/></ToolButton>
    </div>
  </div>
}

view ToolButton(tool: Tool, label: Str, children: view(), ...button) {
  <button aria-label={label} aria-pressed={tools.tool == tool} on.click={tools.take_up(tool)} ...>
    children()
    <span>{label}</span>
  </button>
}

fn hint() -> Text {
  match tools.tool {
    :look => "Click a dock to see its forecast."
    :add_dock => "Click a corner. Red dots have no dock in reach. You have {most_docks - session.fleet.docks.size} left."
    :remove_dock => "Click a dock to remove it. Its bikes are ridden to its neighbors."
  }
}

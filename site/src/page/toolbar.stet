// The buttons that choose a tool, under a line that says how to use it.
import icons { Icon }
import ../rules/fleet { most_docks, van_count }
import ./liveries
import ./session
import ./tools { Tool }

pub view Toolbar(...div) {
  <div class="toolbar" ...>
    // The map keeps clear of the toolbar, so this holds its height the same for every tool.
    <p class="longest-hint" aria-hidden="true">"{hint(:round(0))} "<u>"Clear the round"</u></p>
    <p class="hint" role="status">
      {hint(tools.tool)}
      if tools.tool is :round(van) and not tools.stops.is_empty() {
        " "
        <button class="link" on.click={session.set_round(van, [])}>"Clear the round"</button>
      }
    </p>
    <div class="tools" role="group" aria-label="Tools">
      <ToolButton tool={:look} label="Look"><Icon name={icons.search}/></ToolButton>
      <ToolButton tool={:add_dock} label="Add dock"><Icon name={icons.map_pin_plus}/></ToolButton>
      <ToolButton tool={:remove_dock} label="Remove dock">
        <Icon name={icons.map_pin_x}/>
      </ToolButton>
      for van in 0..van_count {
        livery = liveries.of(van)
        <ToolButton
          tool={:round(van)}
          label={livery.label}
          style.--ink={livery.color}
          class.idle={session.town.scheme.vans[van].round.is_empty()}
        >
          <Icon name={icons.truck}/>
        </ToolButton>
      }
    </div>
  </div>
}

view ToolButton(tool: Tool, label: Str, children: view(), ...button) {
  <button aria-label={label} aria-pressed={tools.tool == tool} on.click={tools.take_up(tool)} ...>
    children()
    <span>{label}</span>
  </button>
}

fn hint(tool: Tool) -> Text {
  match tool {
    :look => "Click a dock to see its forecast, or pick a van to draw its round."
    :round(_) => "Drag through docks, low and high, to draw a round. Click one to add or drop it."
    :add_dock => "Click a corner. Red dots have no dock in reach. You have {most_docks - session.fleet.docks.size} left."
    :remove_dock => "Click a dock to remove it. Its bikes are ridden to its neighbors."
  }
}

// A report's docks and vans, each with its account.
import fields { Fields }
import extra/data_table { Column }
import ../accounts { DockAccount, VanAccount }
import ../city/streets
import ../contrast
import ../page/choice
import ../page/liveries
import ../page/session
import ../rules/fleet { VanId, van_count }
import ../trial { Report, percent_of_week }
import ./words

// The order of the rows is one of the report's rules, so no column sorts them.
fn column(field: Str, label: Str) -> Column { data_table.column(field, label, sortable: false) }

fn entry(field: Str, label: Str) -> Column {
  data_table.column(field, label, sortable: false, cell_class: "entry")
}

pub view DockAccounts(tried: Report, pinned: Report?) {
  live columns = [
    column("corner", "Dock"),
    column("found_empty", "Found it empty"),
    column("found_full", "Met it full"),
    column("ticks_empty", "Had no bike"),
    entry("at_start", "Bikes at start"),
    entry("ridden_in", "Ridden in"),
    entry("ridden_away", "Ridden away"),
    entry("left_by_vans", "Left by vans"),
    entry("taken_by_vans", "Taken by vans"),
    entry("at_end", "Bikes at end"),
  ]
  live table = data_table.table(tried.docks, dock => "{dock.corner}", @columns)

  <h3>"Docks"</h3>
  if pinned is not none {
    <p class="muted">"The figures in brackets are against the pinned plan."</p>
  }
  <data_table.Table table={@table} label="Docks" cards={false} class="accounts docks">
    view cell(dock, field) {
      match field {
        "corner" => <DockName corner={dock.corner}/>
        "found_empty" => {
          "{dock.found_empty.with_commas()} "
          if pinned is some(other) {
            <Difference more={contrast.more_who_found_empty(dock, other)}/>
          }
        }
        "ticks_empty" => "{percent_of_week(dock.ticks_empty)}%"
        else => "{@table.cell_text(dock, field)}"
      }
    }
  </data_table.Table>
  if pinned is some(other) { <GoneDocks docks={contrast.gone_docks(tried, other)}/> }
}

view Difference(more: Int?) {
  <small
    class="difference"
    class.better={more is some(n) and n < 0}
    class.worse={more is some(n) and n > 0}
  >
    if more is some(n) { "({words.more_or_fewer(n)})" } else { <span class="badge">"new"</span> }
  </small>
}

// They're kept out of the table, since their figures are no part of this report's totals.
view GoneDocks(docks: List<DockAccount>) {
  if docks.is_empty() { return }
  <ul class="gone">
    for dock in docks key dock.corner {
      <li>
        <DockName corner={dock.corner}/>" "<span class="badge">"gone"</span>
        " {dock.found_empty.with_commas()} found it empty under the pinned plan."
      </li>
    }
  </ul>
}

view DockName(corner: Int) {
  live is_on_map = session.present_plan.docks.has(corner)

  if @is_on_map {
    <button
      id="dock-{corner}"
      class="link"
      aria-current={choice.dock == corner}
      on.click={choice.choose(corner, from_row: "dock-{corner}")}
    >
      {streets.name(corner)}
    </button>
  } else {
    <span>{streets.name(corner)}</span>
  }
}

data VanRow { id: VanId, account: VanAccount }
VanRow is Fields

pub view VanAccounts(vans: List<VanAccount>) {
  live columns = [
    column("id", "Van"),
    column("account.stops", "Stops"),
    column("account.idle_stops", "Stops that moved no bike"),
    entry("account.at_start", "Load at start"),
    entry("account.taken", "Taken"),
    entry("account.left", "Left"),
    entry("account.at_end", "Load at end"),
  ]
  live rows = List.filled_by(van_count, id => VanRow { id, account: vans[id] })
  live table = data_table.table(@rows, van => "{van.id}", @columns)

  <h3>"Vans"</h3>
  <data_table.Table table={@table} label="Vans" cards={false} class="accounts vans">
    view cell(van, field) {
      match field {
        "id" => <b style.color={liveries.of(van.id).color}>{liveries.of(van.id).label}</b>
        else => "{@table.cell_text(van, field)}"
      }
    }
  </data_table.Table>
}

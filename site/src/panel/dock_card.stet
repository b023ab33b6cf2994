// One dock's forecast, which is the same one that a van would go by.
import icons { Icon }
import ../city/streets { corners }
import ../page/choice
import ../page/session
import ../rules/loading { dock_capacity }
import ./words

pub view DockCard(dock: Int) {
  live bikes = session.fleet.docks.get(dock) else 0
  live changes = session.town.scheme.forecast.changes(dock, session.town.now)
  live outlook = loading.outlook(@bikes, @changes)

  <section class="dock-card">
    <header>
      <h2>{streets.name(dock)}</h2>
      <small class="muted">"{corners[dock].height.to_fixed(0)} m up"</small>
      <button class="ghost icon small" aria-label="Close" on.click={choice.clear()}>
        <Icon name={icons.x}/>
      </button>
    </header>
    <p class="flow-words">{words.about_flow(session.town.scheme.forecast.daily_flow(dock))}</p>
    <div class="forecast">
      <Level label="now" bikes={@bikes} change={0} wanted={@bikes}/>
      for hour, change in @changes key hour {
        before = if hour == 0 { @bikes } else { @outlook.levels[hour - 1] }
        <Level
          label="{hour + 1} h"
          bikes={@outlook.levels[hour]}
          change={change}
          wanted={before + change}
        />
      }
    </div>
    <p class="verdict">"Unless a van calls, expect "<b>{words.about_outlook(@outlook)}</b>"."</p>
    <p class="muted">"This counts every trip that people want, even one that will find no bike."</p>
  </section>
}

// `wanted` is the level that the dock would reach if it had no floor and no ceiling.
view Level(label: Str, bikes: Int, change: Int, wanted: Int) {
  <div class="level" class.short={wanted < 0} class.over={wanted > dock_capacity}>
    <span class="change">
      if change > 0 { "+{change}" } else if change < 0 { "−{-change}" }
    </span>
    <div class="gauge">
      <div style.height="{bikes * 100 / dock_capacity}%"></div><b>"{bikes}"</b>
    </div>
    <span class="muted">{label}</span>
  </div>
}

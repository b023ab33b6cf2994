// The part of the panel that has the report and the chosen dock's card, and how the card is kept in
// sight. This file scrolls to it, and details.css makes it stick where it lies over a report.
import browser
import ../page/choice
import ../page/trials
import ./dock_card { DockCard }
import ./report { TrialReport }

pub view Details() {
  <div class="details">
    if trials.is_open { <TrialReport/> }
    if choice.dock is some(dock) { <DockCard dock={dock}/> }
  </div>
}

// `row` is the id of the report's button that the dock was chosen by, if it was. The card would
// open over a row near the foot of the panel, so that's scrolled clear of it.
pub fn show_card(row: Str?) {
  scroll_to_card()
  if row is some(id) { Window.scroll_into_view(id) }
}

// In pixels, between the card and the foot of the panel. details.css leaves the same gap.
const gap = 4.0

// Scrolls just far enough to show the whole card, or its top if the panel is too short. The
// browser's own scroll_into_view may show a tall card's foot instead, and goes by the padding that
// keeps the keyboard's focus clear of the card.
action scroll_to_card() {
  restart if running

  await next_draw()
  card = document.query_selector(".dock-card") else return
  panel = document.element("aside")
  (box, frame) = (card.get_bounding_client_rect(), panel.get_bounding_client_rect())
  overhang = max(box.bottom + gap - frame.bottom, 0.0)
  panel.scroll_by(top: min(overhang, (box.top - frame.top).floor()))

  // Over a report, a card that's too tall scrolls inside itself.
  card.scroll_top = 0
}

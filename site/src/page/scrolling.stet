// Scrolling the panel.
import browser

// In pixels, between the card and the foot of the panel.
const gap = 4.0

// Scrolls just far enough to show the whole card, or its top if the panel is too short. The
// browser's own scroll_into_view may show a tall card's foot instead, and goes by the padding that
// keeps the keyboard's focus clear of the card.
pub action show_dock_card() {
  restart if running

  await next_draw()
  card = document.query_selector(".dock-card") else return
  panel = document.element("aside")
  (box, frame) = (card.get_bounding_client_rect(), panel.get_bounding_client_rect())
  overhang = max(box.bottom + gap - frame.bottom, 0.0)
  panel.scroll_by(top: min(overhang, (box.top - frame.top).floor()))

  // Over a report, a card that's too tall scrolls inside itself.
  card.scroll_top = 0
}

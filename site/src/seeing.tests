// Helpers for the tests that open the page and look at its picture.
import shading { Vec2 }
import test_tabs { BoundingBox, BrowserTab, TestColor, css, open_blank_tab, wait }
import ./city/clock { ticks_per_hour }
import ./draw/stage { in_picture }
import ./page/viewport { Viewport }
import ./scheme/footprints { Print }
import ./town { Town }
import ./using { tick_of }
import ./watching { run_for }

// The GPU is slow in a test, so it only draws when `redraw` asks it to. A city that
// opens paused is still at its first tick.
pub fn open_city(has_touch_screen: Bool = false, is_paused: Bool = false) -> BrowserTab {
  tab = open_blank_tab()
  if has_touch_screen { tab.add_touch_screen() }
  tab.add_gpu()
  tab.resize(1100, 620)
  tab.set_frame_rate(10)
  tab.visit("/")
  tab.set_gpu_drawing(false)
  if is_paused { tab.click("Pause") }
  wait(200ms)
  if is_paused { expect tick_of(tab) == 9 * ticks_per_hour }
  tab
}

pub fn redraw(tab: BrowserTab) {
  tab.set_gpu_drawing(true)
  wait(200ms)
  tab.set_gpu_drawing(false)
}

pub fn let_time_pass(tab: BrowserTab, time: Duration) {
  tab.set_frame_rate(4)
  wait(time)
  tab.set_frame_rate(10)
  wait(300ms)
}

pub fn pause_after(tab: BrowserTab, hours: Int) -> Town {
  tab.click("A day in 15 seconds")
  let_time_pass(tab, 625ms * hours)
  pause(tab)
}

// Returns a town that has been run as far as the page's. It says where to look for things, as long
// as the test hasn't changed any dock or round.
pub fn pause(tab: BrowserTab) -> Town {
  tab.click("Pause")
  redraw(tab)

  var town = Town.at_opening_time(1)
  run_for(edit town, tick_of(tab) - town.now)
  town
}

// Things in the picture may hide each other, so this asks only that most of them can be seen. The
// sample is spread over the whole list, since neighbors tend to be hidden together.
pub fn mostly_shows(tab: BrowserTab, places: [Vec2], hex: Int) -> Bool {
  count = min(places.size, 12)
  sample = List.filled_by(count, k => places[k * places.size / count])
  2 * sample.count(place => is_like(color_of(tab, place), hex)) > sample.size
}

pub fn sole_of(print: Print) -> Vec2 { in_picture(print.at) + print.heading * 0.18 }

// The part of the picture that the map shows, in the picture's units.
pub fn part_shown(tab: BrowserTab) -> BoundingBox {
  box = tab.attribute(css(".map > svg"), "viewBox") else panic("the map has no lettering")
  [x, y, width, height] =
    box.words().list().filter_map(word => word.to_float()) else panic("a viewBox has four numbers")
  BoundingBox { x, y, width, height }
}

// Where a place in the picture is on the canvas, while the map is zoomed right out.
pub fn pixel_of(tab: BrowserTab, place: Vec2) -> (F64, F64) {
  canvas = tab.bounding_box(css("canvas"))
  toolbar_height = canvas.y + canvas.height - tab.bounding_box(css(".toolbar")).y
  camera = Viewport { width: canvas.width, height: canvas.height, toolbar_height }.camera()
  share = ((place - camera.top_left) / camera.size).to_f64()
  (share.x * canvas.width, share.y * canvas.height)
}

pub fn color_of(tab: BrowserTab, place: Vec2) -> TestColor {
  (x, y) = pixel_of(tab, place)
  tab.color_at(css("canvas"), x, y)
}

// Whether a color is close to one that's written as in CSS. The light tints everything a little.
pub fn is_like(color: TestColor, hex: Int) -> Bool {
  differences = [color.r - (hex >> 16), color.g - ((hex >> 8) & 255), color.b - (hex & 255)]
  differences.all(difference => difference.abs() <= 24)
}

pub fn point_to(tab: BrowserTab, place: Vec2) {
  (x, y) = pixel_of(tab, place)
  tab.point_at(css("canvas"), x, y)
}

pub fn click_on(tab: BrowserTab, place: Vec2) {
  point_to(tab, place)
  tab.pointer_down()
  tab.pointer_up()
}

pub fn tap_on(tab: BrowserTab, place: Vec2) {
  (x, y) = pixel_of(tab, place)
  tab.finger_down(css("canvas"), x, y)
  tab.finger_up()
}

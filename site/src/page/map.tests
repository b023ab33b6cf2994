import test_tabs { BoundingBox, BrowserTab, css, wait }
import ../city/naming { corner, corners_at }
import ../city/streets { corner_count }
import ../draw/docks { dial_center, dial_radius }
import ../draw/stage { corner_in_picture }
import ../seeing { click_on, open_city, part_shown, pixel_of }
import ../using { try_a_week }

with test_tabs

// Where docks on these corners would be in the window, each with its dial and its post.
fn boxes_of(tab: BrowserTab, docks: [Int]) -> List<BoundingBox> {
  (canvas, shown) = (tab.bounding_box(css("canvas")), part_shown(tab))
  (scale, radius) = (canvas.width / shown.width, F64(dial_radius))
  docks.map(dock => {
    (dial, foot) = (dial_center(dock).to_f64(), corner_in_picture(dock).to_f64())
    BoundingBox {
      x: canvas.x + (dial.x - radius - shown.x) * scale,
      y: canvas.y + (dial.y - radius - shown.y) * scale,
      width: 2.0 * radius * scale,
      height: (foot.y - dial.y + radius) * scale,
    }
  })
}

// Whether something is all on the map, and under none of its controls.
fn is_clear(box: BoundingBox, map: BoundingBox, controls: [BoundingBox]) -> Bool {
  map.x <= box.x <= map.x + map.width - box.width
    and map.y <= box.y <= map.y + map.height - box.height
    and not controls.any(control => control.overlaps(box))
}

const map_controls = ".hint, .tools, .map button"

// The names of those that are off the map, or under one of its controls.
fn out_of_sight(tab: BrowserTab, docks: [Int]) -> List<Text> {
  (map, controls) = (tab.bounding_box(css("canvas")), tab.bounding_boxes(css(map_controls)))
  var names = List<Text>()
  for k, box in boxes_of(tab, docks) {
    if not is_clear(box, map, controls) { names.push(streets.name(docks[k])) }
  }

  names
}

fn touch(tab: BrowserTab, docks: [Int]) {
  for order, dock in docks {
    (x, y) = pixel_of(tab, dial_center(dock))
    if order == 0 {
      tab.finger_down(css("canvas"), x, y)
    } else {
      tab.finger_move(css("canvas"), x, y)
    }
  }

  tab.finger_up()
}

test "on a phone on its side, a waterfront dock can be seen and tapped, and a round drawn from it" {
  set_time_limit(12m)
  (width, height) = each((740, 360), (667, 375))
  tab = open_city(has_touch_screen: true)
  tab.resize(width, height)
  wait(200ms)
  (quay_and_9th, summit_and_8th) = (corner("Quay & 9th"), corner("Summit & 8th"))
  expect out_of_sight(tab, [quay_and_9th, summit_and_8th]) == []
  touch(tab, [quay_and_9th])
  expect tab.texts(css(".dock-card h2")) == ["Quay & 9th"]
  card = tab.bounding_box(css(".dock-card"))
  expect card.y >= 0.0 and card.y + card.height <= F64(height)

  tab.tap("Close")
  tab.tap("Blue van")
  touch(tab, [quay_and_9th, summit_and_8th])
  expect tab.texts(css(".stop text")) == ["1", "2"]
  for name in ["Quay & 9th", "Summit & 8th"] {
    expect tab.count(css(".step.chosen[data-tip='{name}']")) == 1
  }
}

const windows: List<(Int, Int)> = [
  (740, 360), (667, 375), (568, 320), (844, 390), (932, 430), (740, 280), (320, 568), (360, 740),
  (700, 600), (768, 1024), (1024, 500), (1100, 620), (1920, 1080),
]

test "in any window and with any tool, a dock on any corner is in sight, and the map holds still" {
  set_time_limit(12m)
  tab = open_city(has_touch_screen: each(false, true))
  tab.click("Pause")
  corners = List.filled_by(corner_count, id => id)
  for (width, height) in windows {
    tab.resize(width, height)
    wait(200ms)
    boxes = boxes_of(tab, corners)

    // Shrinking the city to a speck would keep it clear of the controls too.
    expect boxes[0].width >= 8.0
    (map, buttons) = (tab.bounding_box(css(".map")), tab.bounding_box(css(".tools")))
    expect map.x <= buttons.x and buttons.x + buttons.width <= map.x + map.width
    expect not tab.overflows_horizontally(css("aside"))
    for tool in ["Look", "Add dock", "Remove dock", "Plum van", "Blue van"] {
      tab.click(tool)
      wait(200ms)
      expect (width, height, out_of_sight(tab, corners)) == (width, height, [])
      expect boxes_of(tab, corners) == boxes
    }
  }
}

test "a dock on any corner is still in sight when a report has widened the panel" {
  set_time_limit(12m)
  tab = open_city()
  tab.resize(1200, 620)
  try_a_week(tab)
  wait(200ms)
  expect tab.bounding_box(css("aside")).width > 600.0
  expect out_of_sight(tab, List.filled_by(corner_count, id => id)) == []
}

test "one Undo gives back the round that a stray drag replaced, and the keys still work after it" {
  set_time_limit(12m)
  tab = open_city(has_touch_screen: true)
  tab.tap("Plum van")
  touch(tab, corners_at("Quay & 9th, Summit & 8th"))
  expect tab.count(css(".stop")) == 2
  tab.click("Undo")
  expect tab.count(css(".stop")) == 5 and tab.is_disabled("Undo")
  tab.press("2")
  expect tab.attribute("Blue van", "aria-pressed") == "true"
}

// The docks whose dials would have a place's name across them.
fn under_a_name(tab: BrowserTab, docks: [Int]) -> List<Text> {
  names = tab.bounding_boxes(css(".district"))
  var crossed = List<Text>()
  for k, box in boxes_of(tab, docks) {
    dial = BoundingBox { ..box, height: box.width }
    if names.any(name => name.overlaps(dial)) { crossed.push(streets.name(docks[k])) }
  }

  crossed
}

fn shows_every_name(tab: BrowserTab) -> Bool {
  (map, controls) = (tab.bounding_box(css("canvas")), tab.bounding_boxes(css(map_controls)))
  tab.texts(css(".district"))
      == ["Castle Hill", "Observatory Rise", "Windmill Heights", "The Harbor"]
    and tab.bounding_boxes(css(".district")).all(name => is_clear(name, map, controls))
}

test "the four names show in full, and none crosses a dock that's added on a hilltop" {
  set_time_limit(12m)
  tab = open_city()
  tab.click("Pause")
  tab.resize(1300, 720)
  wait(200ms)
  expect shows_every_name(tab)
  hilltops = corners_at("Skylark & 2nd, Skylark & 6th, Skylark & 13th, Skylark & 14th")
  tab.click("Add dock")
  for site in hilltops { click_on(tab, corner_in_picture(site)) }
  expect tab.texts(css("text.count"))[18..] == ["0"; 4]
  expect under_a_name(tab, hilltops) == []
}

test "in any window, no name crosses the dial of a dock on any corner, and each shows in full" {
  set_time_limit(12m)
  tab = open_city(has_touch_screen: each(false, true))
  tab.click("Pause")
  corners = List.filled_by(corner_count, id => id)
  for (width, height) in windows {
    tab.resize(width, height)
    wait(200ms)
    expect (width, height, under_a_name(tab, corners)) == (width, height, [])
    expect (width, height, shows_every_name(tab)) == (width, height, true)
  }
}

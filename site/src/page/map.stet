// The canvas, and the loop that runs the town and draws it.
import browser
import gpu
import graphics
import shading { Vec2 }
import extra/gestures
import extra/zoomable/buttons { Buttons }
import ../draw/scene { Scene }
import ./lettering { Lettering }
import ./plan_buttons { PlanButtons }
import ./pointer
import ./session
import ./sketch
import ./toolbar { Toolbar }
import ./tools
import ./viewport { Viewport, closest_zoom }

// A hidden tab gets no frames, and the town doesn't make up the time that it missed.
const longest_frame_seconds = 0.25

var screen: HTMLCanvasElement? = none
var toolbar_element: HTMLElement? = none
var has_gpu: Bool? = none
var viewport = Viewport {}
var gesture = gestures.Pointers.new()

// A browser may take its GPU away, as after a long sleep, and then have none for a while.
task find_gpu {
  loop {
    @has_gpu = await gpu.start()
    if @has_gpu == true {
      await gpu.lost()
      @has_gpu = none
    }

    await sleep(2s)
  }
}

task play {
  run while @has_gpu == true and @screen is some(canvas) and @toolbar_element is some(controls)

  scene = Scene()
  var last_frame = await Window.next_frame()
  loop {
    now = await Window.next_frame()
    session.pass_time(min((now - last_frame) / 1000.0, longest_frame_seconds))
    last_frame = now
    graphics.resize_to_display(canvas)
    @viewport.width = F64(max(canvas.client_width, 1))
    @viewport.height = F64(max(canvas.client_height, 1))
    @viewport.toolbar_height = @viewport.height - F64(controls.offset_top)
    scene.draw(canvas, @viewport.camera(), session.town, tools.current_guides())
  }
}

fn press(event: PointerEvent) {
  if event.button != 0 { return }
  @gesture.press(event)

  // A second finger turns the gesture into a pinch.
  if @gesture.count() == 1 { tools.press(place_of(event)) } else { sketch.drop() }
}

fn move(event: PointerEvent) {
  // There's no motion while a press may still be a tap, so nothing counts as both a tap and a drag.
  if @gesture.move(event) is some(motion) {
    if sketch.is_under_way { sketch.extend_to(place_of(event)) } else { @viewport.follow(motion) }
  }

  pointer.move_to(place_of(event))
}

fn lift(event: PointerEvent) {
  // A flick may be let go beyond the last place where it was seen to move.
  if sketch.is_under_way { move(event) }
  tools.finish_sketch()
  if @gesture.lift(event) { tools.tap(place_of(event)) }
}

fn cancel(event: PointerEvent) {
  sketch.drop()
  @gesture.cancel(event)
}

table direction_of(key: Str) -> (Int, Int)? {
  "ArrowLeft"  => (-1, 0)
  "ArrowRight" => (1, 0)
  "ArrowUp"    => (0, -1)
  "ArrowDown"  => (0, 1)
  else         => none
}

// The arrows pan the map, unless they're choosing a corner for a new dock.
fn press_key(event: KeyEvent) {
  if event.ctrl or event.alt or event.meta { return }
  if tools.tool == :add_dock and direction_of(event.key) is some((across, down)) {
    @viewport.center_on(pointer.step(across, down))
  } else if tools.tool == :add_dock and event.key == "Enter" {
    if not event.repeat { tools.add_dock_at_pointer() }
  } else {
    @viewport.follow(gestures.key(event, @viewport.width, @viewport.height) else return)
  }

  event.prevent_default()
}

fn place_of(event: PointerEvent) -> Vec2 { @viewport.place_at(event.x, event.y) }

fn zoom_by(scale: F64) {
  @viewport.follow(gestures.Motion { x: @viewport.width / 2.0, y: @viewport.height / 2.0, scale })
}

pub view CityMap() {
  <div class="map">
    <canvas
      id="map"
      role="application"
      tabindex="0"
      aria-label="A city on three hills above a bay, with its bike docks, riders, walkers and vans."
      class.over-dock={pointer.dock is not none}
      on.mount={@screen = element}
      on.pointerdown={press(event)}
      on.pointermove={move(event)}
      on.pointerup={lift(event)}
      on.pointercancel={cancel(event)}
      on.pointerleave={pointer.move_to(none)}
      on.keydown={press_key(event)}
      on.blur={pointer.move_to(none)}
      on.wheel.prevent={@viewport.follow(gestures.wheel(event, always_zooms: true))}
    ></canvas>
    if @has_gpu == true { <Lettering camera={@viewport.camera()}/> }
    <PlanButtons/>
    <div class="zoom">
      scale = @viewport.zoom.scale
      <Buttons
        can_zoom_in={scale < closest_zoom}
        can_zoom_out={scale > 1.0}
        on.zoom={zoom_by(value)}
      />
    </div>
    <Toolbar on.mount={@toolbar_element = element}/>
    if @has_gpu == false { <p class="alert" role="alert">"This page needs WebGPU."</p> }
  </div>
}

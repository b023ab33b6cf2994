// The canvas, and the loop that runs the town and draws it.
import browser
import gpu
import graphics
import ../draw/scene { Scene }
import ./lettering { Lettering }
import ./session
import ./viewport { Viewport }

// A hidden tab gets no frames, and the town doesn't make up the time that it missed.
const longest_frame_seconds = 0.25

var screen: HTMLCanvasElement? = none
var has_gpu: Bool? = none
var viewport = Viewport {}

// A browser may take its GPU away, as after a long sleep, and then have none for a while.
task find_gpu {
  loop {
    @has_gpu = await gpu.start()
    if @has_gpu == true {
      await gpu.lost()
      @has_gpu = none
    }

    await sleep(2s)
  }
}

task play {
  run while @has_gpu == true and @screen is some(canvas)

  scene = Scene()
  var last_frame = await Window.next_frame()
  loop {
    now = await Window.next_frame()
    session.pass_time(min((now - last_frame) / 1000.0, longest_frame_seconds))
    last_frame = now
    graphics.resize_to_display(canvas)
    @viewport.width = F64(max(canvas.client_width, 1))
    @viewport.height = F64(max(canvas.client_height, 1))
    scene.draw(canvas, @viewport.camera(), session.town)
  }
}

pub view CityMap() {
  <div class="map">
    <canvas
      role="img"
      aria-label="A city on three hills above a bay, with its bike docks, riders, walkers and vans."
      on.mount={@screen = element}
    ></canvas>
    if @has_gpu == true { <Lettering camera={@viewport.camera()}/> }
    if @has_gpu == false { <p class="alert" role="alert">"This page needs WebGPU."</p> }
  </div>
}

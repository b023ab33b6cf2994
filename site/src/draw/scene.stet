// Draws the town, a layer at a time from the ground up.
import browser
import gpu
import graphics as g
import shading { Camera2d, black, white }
import ../town { Town }
import ./buildings
import ./docks { Dial }
import ./ground
import ./guides { Guides }
import ./landmarks
import ./people
import ./plots { Plot }
import ./prints
import ./roads { Roads, Stroke }
import ./stage { Stage }
import ./vans

// The parts of the picture that never change, which stay on the GPU.
pub type Scene { roads: Roads, plots: gpu.Buffer<Plot> }

pub fn Scene.new() -> Scene { Scene { roads: Roads(), plots: gpu.Buffer.of(plots.all()) } }

pub fn Scene.draw(self, canvas: HTMLCanvasElement, camera: Camera2d, town: Town, guides: Guides) {
  frame = g.Frame.new(canvas)
  stage = Stage(camera, camera.size.y / F32(frame.height), town.now)
  frame.render_to_screen(black, (edit pass) => {
    pass.camera = camera
    ground.draw(edit pass, stage)
    @roads.draw(edit pass, stage)
    prints.draw(edit pass, town.scheme.footprints, town.now, stage)
    roads.draw_strokes(edit pass, gpu.Buffer.of(round_lines(town, guides)), stage, stage.glow())
    buildings.draw(edit pass, @plots, stage)
    landmarks.draw(edit pass, stage)
    roads.draw_strokes(edit pass, gpu.Buffer.of(guides.strokes(town.scheme)), stage, white)
    docks.draw_ripples(edit pass, town, stage)
    people.draw_walkers(edit pass, town.scheme.walkers, stage)
    people.draw_riders(edit pass, town.scheme.riders, stage)
    vans.draw_loading(edit pass, town.scheme, town.now, stage)
    vans.draw(edit pass, town.scheme, stage)
    docks.draw_dials(
      edit pass,
      town.scheme.fleet.docks.map(Dial.of) + guides.dials(town.scheme),
      stage,
    )
  })
}

fn round_lines(town: Town, guides: Guides) -> List<Stroke> {
  var strokes = List<Stroke>()
  for id, van in town.scheme.vans {
    strokes.append(vans.round_line(id, van, if guides.van == id { 0.5 } else { 0.27 }))
  }

  strokes
}

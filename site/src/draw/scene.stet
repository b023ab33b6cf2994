// Draws the town, a layer at a time from the ground up.
import browser
import graphics as g
import shading { Camera2d, black }
import ../town { Town }
import ./ground
import ./roads { Roads }
import ./stage { Stage }

// The parts of the picture that never change, which stay on the GPU.
pub type Scene { roads: Roads }

pub fn Scene.new() -> Scene { Scene { roads: Roads() } }

pub fn Scene.draw(self, canvas: HTMLCanvasElement, camera: Camera2d, town: Town) {
  frame = g.Frame.new(canvas)
  stage = Stage(camera, camera.size.y / F32(frame.height), town.now)
  frame.render_to_screen(black, (edit pass) => {
    pass.camera = camera
    ground.draw(edit pass, stage)
    @roads.draw(edit pass, stage)
  })
}

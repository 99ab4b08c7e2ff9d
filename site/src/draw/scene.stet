// Draws a job. The scene also keeps whatever is only for show, and the rules never read it.
import browser
import graphics { Frame }
import shading { Rgb, Vec2, black, transparent, vec2 }
import ../rules/grid { ticks_a_second }
import ../rules/job { Job }
import ./camera { Camera, View }
import ./ground { ground_color }
import ./light { Light }
import ./terrain { Terrain }

pub type Scene { terrain: Terrain, camera: Camera = Camera {} }

pub fn Scene.new(job: Job) -> Scene { Scene { terrain: Terrain(job.earth) } }

// Call this after each of the job's ticks.
pub fn Scene.step(edit self, job: Job) {
  if job.tick % 4 == 0 { @terrain.trample(job.earth) }
  if job.fleet.driven() is some(machine) { @camera.follow(machine.pose.at, 1) }
}

pub fn Scene.draw(self, canvas: HTMLCanvasElement, job: Job) {
  var frame = Frame.new(canvas)
  view = @camera.view(vec2(F32(frame.width), F32(frame.height)))
  light = Light(F32(job.tick) / ticks_a_second)
  maps = @terrain.render(edit frame, job.earth, light)
  (width, height) = (max(frame.width, frame.height), min(frame.width, frame.height))
  picture = frame.render_to_texture(width, height, transparent, (edit pass) => {
    pass.camera = view.area
    pass.fill(pixel => ground_color(pixel.position_2d(), maps, light))
  })

  frame.render_to_screen(black, (edit pass) => {
    pass.fill(pixel => developed(picture.sample(view.upright(pixel.uv)).rgb(), pixel.uv))
  })
}

// Darkens the corners a little, and lets bright colors fade gently to white.
fn developed(color: Rgb, uv: Vec2) -> Rgb {
  exposed = color * (1.18 - 0.55 * (uv - 0.5).length_squared())
  exposed.map(shading.tanh)
}

// Draws a job. The scene also keeps whatever is only for show, and the rules never read it.
import browser
import gpu
import graphics { Frame, RenderPass }
import shading { Rgb, Vec2, black, transparent, vec2 }
import ../rules/grid { ticks_a_second }
import ../rules/job { Job }
import ./camera { Camera, View }
import ./dozer { Dozer }
import ./load { Load }
import ./ground { ground_color }
import ./light { Light }
import ./terrain { Terrain }

pub type Scene { terrain: Terrain, dozers: List<Dozer>, pub readonly camera: Camera = Camera {} }

pub fn Scene.new(job: Job) -> Scene {
  Scene { terrain: Terrain(job.earth), dozers: job.fleet.machines.map(Dozer.new) }
}

// Call this after each of the job's ticks.
pub fn Scene.step(edit self, job: Job) {
  if job.tick % 4 == 0 { @terrain.trample(job.earth) }
  for id, edit dozer in @dozers { dozer.follow(job.fleet.machines[id]) }
  if job.fleet.driven() is some(machine) { @camera.follow(machine.pose.at, 1) }
}

pub fn Scene.draw(self, canvas: HTMLCanvasElement, job: Job) {
  var frame = Frame.new(canvas)
  view = @camera.view(vec2(F32(frame.width), F32(frame.height)))
  light = Light(F32(job.tick) / ticks_a_second)
  maps = @terrain.render(edit frame, job.earth, light)
  (width, height) = (max(frame.width, frame.height), min(frame.width, frame.height))
  picture = frame.render_to_texture(width, height, transparent, (edit pass) => {
    pass.camera = view.area
    pass.fill(pixel => ground_color(pixel.position_2d(), maps, light))
    @draw_machines(edit pass, job, light, view.pixel)
  })

  frame.render_to_screen(black, (edit pass) => {
    pass.fill(pixel => developed(picture.sample(view.upright(pixel.uv)).rgb(), pixel.uv))
  })
}

fn Scene.draw_machines(self, edit pass: RenderPass, job: Job, light: Light, pixel_size: F32) {
  dozers = gpu.Buffer.of(@dozers)
  loads = List.filled_by(@dozers.size, id => Load(@dozers[id], job.earth.blades[id]))
  pass.draw_quads(
    dozers,
    :multiply,
    Dozer.quad,
    (pixel, dozer) => dozer.shadow_at(pixel.position_2d(), light),
  )
  pass.draw_quads(
    gpu.Buffer.of(loads),
    :premultiplied,
    Load.quad,
    (pixel, load) => load.color_at(pixel.position_2d(), light),
  )
  pass.draw_quads(
    dozers,
    :premultiplied,
    Dozer.quad,
    (pixel, dozer) => dozer.color_at(pixel.position_2d(), light, pixel_size),
  )
}

// Darkens the corners a little, and lets bright colors fade gently to white.
fn developed(color: Rgb, uv: Vec2) -> Rgb {
  exposed = color * (1.18 - 0.55 * (uv - 0.5).length_squared())
  exposed.map(shading.tanh)
}

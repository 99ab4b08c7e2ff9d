// Draws a job. The scene also keeps whatever is only for show, and the rules never read it.
import browser
import gpu
import graphics { Frame, RenderPass }
import shading { Rgb, Vec2, black, mix, transparent, vec2 }
import ../rules/grid { ticks_a_second }
import ../rules/job { Job }
import ./camera { Camera }
import ./chain { draw_chain }
import ./dozer { Dozer }
import ./ground { ground_color }
import ./guides { draw_goal, draw_survey }
import ./light { Light }
import ./load { Load }
import ./prints { Prints }
import ./terrain { Maps, Terrain }

// How the viewer has chosen to look at the site.
pub data Viewing { is_close: Bool = false, shows_survey: Bool = false }

// `survey` fades from 0 to 1 as the survey is turned on.
pub type Scene {
  pub readonly camera: Camera = Camera {},
  terrain: Terrain,
  dozers: List<Dozer>,
  prints: Prints = Prints(),
  survey: F32 = 0,
}

pub fn Scene.new(job: Job) -> Scene {
  Scene { terrain: Terrain(job.earth), dozers: job.fleet.machines.map(Dozer.new) }
}

// Call this after each of the job's ticks.
pub fn Scene.step(edit self, job: Job, viewing: Viewing) {
  for id, edit dozer in @dozers {
    before = copy dozer
    dozer.follow(job.fleet.machines[id])
    @prints.stamp(job, before, dozer)
  }

  if job.tick % 4 == 0 {
    @terrain.trample(job.earth)
    @prints.weather(job, 4)
  }

  @survey = mix(@survey, if viewing.shows_survey { 1 } else { 0 }, 0.15)
  target = job.fleet.driven()?.pose.at else @camera.focus
  @camera.follow(target, if viewing.is_close { 2.2 } else { 1 })
}

pub fn Scene.draw(self, canvas: HTMLCanvasElement, job: Job) {
  var frame = Frame.new(canvas)
  view = @camera.view(vec2(F32(frame.width), F32(frame.height)))
  light = Light(F32(job.tick) / ticks_a_second)
  maps = @terrain.render(edit frame, job.earth, light)
  (width, height) = (max(frame.width, frame.height), min(frame.width, frame.height))
  picture = frame.render_to_texture(width, height, transparent, (edit pass) => {
    pass.camera = view.area
    @draw_ground(edit pass, job, maps, light)
    @draw_machines(edit pass, job, light, view.pixel)
  })

  frame.render_to_screen(black, (edit pass) => {
    pass.fill(pixel => developed(picture.sample(view.upright(pixel.uv)).rgb(), pixel.uv))
  })
}

fn Scene.draw_ground(self, edit pass: RenderPass, job: Job, maps: Maps, light: Light) {
  pass.fill(pixel => ground_color(pixel.position_2d(), maps, light))
  @prints.draw(edit pass, maps)
  if @survey > 0.01 { draw_survey(edit pass, maps, @survey) }
  draw_goal(edit pass, job.fleet, light.time)
}

fn Scene.draw_machines(self, edit pass: RenderPass, job: Job, light: Light, pixel_size: F32) {
  dozers = gpu.Buffer.of(@dozers)
  loads = List.filled_by(@dozers.size, id => Load(@dozers[id], job.earth.blades[id]))
  pass.draw_quads(
    dozers,
    :multiply,
    Dozer.quad,
    (pixel, dozer) => dozer.shadow_at(pixel.position_2d(), light),
  )
  pass.draw_quads(
    gpu.Buffer.of(loads),
    :premultiplied,
    Load.quad,
    (pixel, load) => load.color_at(pixel.position_2d(), light),
  )
  if job.fleet.driver is some(tractor) and job.fleet.hooked is some(wreck) {
    draw_chain(edit pass, @dozers[tractor], @dozers[wreck], light, pixel_size)
  }

  pass.draw_quads(
    dozers,
    :premultiplied,
    Dozer.quad,
    (pixel, dozer) => dozer.color_at(pixel.position_2d(), light, pixel_size),
  )
}

// Darkens the corners a little, and lets bright colors fade gently to white.
fn developed(color: Rgb, uv: Vec2) -> Rgb {
  exposed = color * (1.18 - 0.55 * (uv - 0.5).length_squared())
  exposed.map(shading.tanh)
}

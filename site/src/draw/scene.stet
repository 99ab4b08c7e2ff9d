// Draws a job. The scene also keeps whatever is only for show, and the rules never read it.
import browser
import gpu
import graphics { Frame, RenderPass }
import shading { Rgb, Vec2, black, mix, transparent, vec2 }
import ../rules/grid { ticks_a_second }
import ../rules/job { Job }
import ./camera { Camera, Stage }
import ./chain { draw_chain }
import ./dozer { Dozer, outline_of }
import ./ducks { Family }
import ./fixtures { draw_bays, draw_cones, draw_floodlight, row_of_cones }
import ./glows { draw_glows }
import ./ground { ground_color }
import ./guides { draw_goal, draw_survey }
import ./light { Headlamp, Light }
import ./load { Load }
import ./particles { Particles }
import ./plants { Plants }
import ./prints { Prints }
import ./rain { draw_rain }
import ./terrain { Maps, Terrain }
import ./willows { Willow, draw_willows, hedgerow }

// How the viewer has chosen to look at the site.
pub data Viewing { is_zoomed: Bool = false, shows_survey: Bool = false }

// `survey` fades from 0 to 1 as the survey is turned on. `ticks` go on from one site to the next.
pub type Scene {
  pub readonly camera: Camera = Camera {},
  terrain: Terrain,
  plants: Plants,
  willows: List<Willow>,
  cones: List<Vec2> = row_of_cones(),
  family: Family,
  dozers: List<Dozer>,
  prints: Prints = Prints(),
  particles: Particles = Particles(),
  survey: F32 = 0,
  ticks: Int = 0,
}

pub fn Scene.new(job: Job) -> Scene {
  Scene {
    terrain: Terrain(job.earth),
    plants: Plants(job.earth, job.number),
    willows: hedgerow(job.number),
    family: Family(job.earth),
    dozers: job.fleet.machines.map(Dozer.new),
  }
}

// The job may be well under way, but its plants grew on the site as it was laid out.
pub fn Scene.joining(job: Job) -> Scene {
  var scene = Scene { ..Scene(Job(job.number)), dozers: job.fleet.machines.map(Dozer.new) }
  scene.terrain.trample(job.earth)
  scene
}

// Begins a new site, at the same time of day.
pub fn Scene.move_to(edit self, job: Job) {
  self = Scene { ..Scene(job), camera: @camera, survey: @survey, ticks: @ticks }
}

// Call this after each of the job's ticks.
pub fn Scene.step(edit self, job: Job, viewing: Viewing, stage: Stage) {
  @ticks += 1
  for id, edit dozer in @dozers {
    before = copy dozer
    dozer.follow(job.fleet.machines[id])
    @prints.stamp(job, before, dozer)
    @cones.retain(cone => (cone - dozer.at).length() > 3.4)
    @particles.emit(job.earth, job.fleet.machines[id], dozer)
  }

  @step_ducks(job)
  @particles.step()
  if job.tick % 4 == 0 {
    @terrain.trample(job.earth)
    @prints.weather(job, 4)
  }

  @look_at(job, viewing, stage)
}

// The camera and the survey move on by a tick, even while the job stands still.
pub fn Scene.look_at(edit self, job: Job, viewing: Viewing, stage: Stage) {
  @survey = mix(@survey, if viewing.shows_survey { 1 } else { 0 }, 0.15)
  var in_sight = if viewing.is_zoomed {
    []
  } else {
    job.fleet.rescue_list().map(it => outline_of(it.pose))
  }

  if job.fleet.driven() is some(machine) { in_sight.push(outline_of(machine.pose)) }
  target = job.fleet.driven()?.pose.at else @camera.focus
  @camera.follow(stage, target, if viewing.is_zoomed { 2.2 } else { 1 }, in_sight)
}

fn Scene.step_ducks(edit self, job: Job) {
  @family.step(job.earth, @dozers.map(dozer => dozer.at))
  if job.tick % 40 == 0 { @particles.ripple(@family.ducks[0].at, 2.4) }
}

pub fn Scene.draw(self, canvas: HTMLCanvasElement, job: Job) {
  var frame = Frame.new(canvas)
  view = @camera.view(vec2(F32(frame.width), F32(frame.height)))
  light = @light(job)
  maps = @terrain.render(edit frame, job.earth, light)
  (width, height) = (max(frame.width, frame.height), min(frame.width, frame.height))
  picture = frame.render_to_texture(width, height, transparent, (edit pass) => {
    pass.camera = view.area
    @draw_ground(edit pass, job, maps, light, view.pixel)
    @draw_machines(edit pass, job, light, view.pixel)
    @draw_overhead(edit pass, job, light, view.pixel)
  })

  frame.render_to_screen(black, (edit pass) => {
    pass.fill(pixel => developed(picture.sample(view.upright(pixel.uv)).rgb(), pixel.uv))
  })
}

fn Scene.light(self, job: Job) -> Light {
  headlamp = job.fleet.driver.map(id => Headlamp {
    at: @dozers[id].place(vec2(2.6, 0)),
    forward: @dozers[id].forward,
  })

  // An F32 would grow too coarse to animate by, so the time starts again every two hours.
  time = F32(@ticks % (7200 * ticks_a_second)) / ticks_a_second
  Light(time, F32(job.weather().rain) / 100, headlamp else Headlamp {})
}

fn Scene.draw_ground(
  self,
  edit pass: RenderPass,
  job: Job,
  maps: Maps,
  light: Light,
  pixel_size: F32,
) {
  pass.fill(pixel => ground_color(pixel.position_2d(), maps, light))
  draw_bays(edit pass, light)
  @prints.draw(edit pass, maps)
  @particles.draw_ripples(edit pass, maps, light)
  @plants.draw(edit pass, maps, light, pixel_size)
  @family.draw(edit pass, light, pixel_size)
  draw_cones(edit pass, @cones, light, pixel_size)
  if @survey > 0.01 { draw_survey(edit pass, maps, @survey) }
  draw_goal(edit pass, job.fleet, light.time)
}

fn Scene.draw_machines(self, edit pass: RenderPass, job: Job, light: Light, pixel_size: F32) {
  dozers = gpu.Buffer.of(@dozers)
  loads = List.filled_by(@dozers.size, id => Load(@dozers[id], job.earth.blades[id]))
  pass.draw_quads(
    dozers,
    :multiply,
    Dozer.quad,
    (pixel, dozer) => dozer.shadow_at(pixel.position_2d(), light),
  )
  pass.draw_quads(
    gpu.Buffer.of(loads),
    :premultiplied,
    Load.quad,
    (pixel, load) => load.color_at(pixel.position_2d(), light),
  )
  if job.fleet.driver is some(tractor) and job.fleet.hooked is some(wreck) {
    draw_chain(edit pass, @dozers[tractor], @dozers[wreck], light, pixel_size)
  }

  pass.draw_quads(
    dozers,
    :premultiplied,
    Dozer.quad,
    (pixel, dozer) => dozer.color_at(pixel.position_2d(), light, pixel_size),
  )
}

fn Scene.draw_overhead(self, edit pass: RenderPass, job: Job, light: Light, pixel_size: F32) {
  @particles.draw_airborne(edit pass, light)
  draw_willows(edit pass, @willows, light, pixel_size)
  draw_floodlight(edit pass, light, pixel_size)
  draw_glows(edit pass, @dozers, job.fleet.duties, light)
  draw_rain(edit pass, light)
}

// Darkens the corners a little, and lets bright colors fade gently to white.
fn developed(color: Rgb, uv: Vec2) -> Rgb {
  exposed = color * (1.18 - 0.55 * (uv - 0.5).length_squared())
  exposed.map(shading.tanh)
}

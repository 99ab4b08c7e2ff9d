// The canvas, the GPU that draws on it, and the scene that it shows.
import browser
import gpu
import graphics
import page
import shading { vec2 }
import ./draw/camera { Stage, View }
import ./draw/framing { Bounds }
import ./draw/scene { Scene, Viewing }
import ./game { News }
import ./play

// The ground takes a lot of work for each pixel, so a very fine screen gets fewer than it has.
const most_pixels = 2_400_000

pub var has_gpu: Bool? = none
pub var screen: HTMLCanvasElement? = none
pub var viewing = Viewing {}

// The scene keeps nothing on the GPU, so it outlasts the loss of one.
var scene = Scene.joining(play.game.job)

pub fn show_on(canvas: HTMLCanvasElement) { @screen = canvas }

pub fn toggle_survey() { @viewing.shows_survey = not @viewing.shows_survey }
pub fn toggle_zoom() { @viewing.is_zoomed = not @viewing.is_zoomed }

pub fn view_on(stage: Stage) -> View { @scene.camera.view(stage.window) }

pub fn after_tick(news: News, stage: Stage) {
  if play.game.is_waiting() { return @scene.look_at(play.game.job, @viewing, stage) }
  if news.is_new_job { @scene.move_to(play.game.job) }
  @scene.step(play.game.job, @viewing, stage)
}

pub fn draw(canvas: HTMLCanvasElement) { @scene.draw(canvas, play.game.job) }

// A browser may take its GPU away, as after a long sleep, and then have none for a while.
task find_gpu {
  loop {
    @has_gpu = await gpu.start()
    if @has_gpu == true {
      await gpu.lost()
      @has_gpu = none
    }

    await sleep(2s)
  }
}

// Sizes the canvas to its place in the window, and measures the panels that lie over it.
pub fn set_stage(canvas: HTMLCanvasElement) -> Stage {
  graphics.resize_to_display(canvas, most_pixels: most_pixels)

  // The advice's width changes with its words, so the machines are kept out of its whole strip.
  strip =
    bounds_over(canvas, ".advice").map(it => Bounds { low: vec2(0, it.low.y), high: vec2(1, 1) })
  Stage {
    window: vec2(F32(max(canvas.width, 1)), F32(max(canvas.height, 1))),
    panels: [bounds_over(canvas, ".roster"), strip].filter_map(it => it),
  }
}

fn bounds_over(canvas: HTMLCanvasElement, panel: Str) -> Bounds? {
  (box, whole) = (try page.rect(panel), canvas.get_bounding_client_rect())
  size = vec2(F32(max(whole.width, 1.0)), F32(max(whole.height, 1.0)))
  low = vec2(F32(box.x - whole.x), F32(box.y - whole.y)) / size
  Bounds { low, high: low + vec2(F32(box.width), F32(box.height)) / size }
}

// The page's state: the game, what the player is pressing, and the loop that runs and draws it.
import browser
import gpu
import graphics
import page
import shading { Vec2, vec2 }
import ./controls { Controls, lever_for }
import ./draw/camera { Stage }
import ./draw/framing { Bounds }
import ./draw/scene { Scene, Viewing }
import ./game { Game }
import ./hands { Hands }
import ./keeper
import ./panel/notices
import ./rules/earth { MachineId }
import ./rules/grid { ticks_a_second }
import ./rules/layout { SiteNumber }
import ./rules/machine { BladeSetting }
import ./target_finder { targets_of }

const tick_ms = 1000.0 / ticks_a_second

// The ground takes a lot of work for each pixel, so a very fine screen gets fewer than it has.
const most_pixels = 2_400_000

// This leaves a second to spare, so a slow frame doesn't make it more than five.
const ms_between_saves = 4000.0

pub var game = keeper.first_game()
pub var has_gpu: Bool? = none
pub var is_fast = false
pub var viewing = Viewing {}

// The game waits while the help or the logbook is open, as it does for a question.
pub var shows_help = false
pub var shows_logbook = false

// The scene keeps nothing on the GPU, so it outlasts the loss of one.
var scene = Scene.joining(@game.job)
var screen: HTMLCanvasElement? = none
var hands = Hands()

pub fn show_on(canvas: HTMLCanvasElement) { @screen = canvas }

pub fn set_blade(setting: BladeSetting) { announce_if_afresh(@game.set_blade(setting)) }
pub fn toggle_chain() { announce_if_afresh(@game.toggle_chain()) }
pub fn toggle_foreman() { announce_if_afresh(@game.toggle_foreman()) }
fn take_over() { announce_if_afresh(@game.take_over()) }

fn announce_if_afresh(started_afresh: Bool) {
  if started_afresh { notices.tell_of_fresh_start() }
}

pub fn toggle_fast() { @is_fast = not @is_fast }
pub fn toggle_survey() { @viewing.shows_survey = not @viewing.shows_survey }
pub fn toggle_close_up() { @viewing.is_close = not @viewing.is_close }

pub fn go_to(number: SiteNumber) {
  @game.go_to(number)
  if @game.is_asking() { let_go() }
}

// The logbook stays open under a question, for a player who keeps their site.
pub fn choose(site: SiteNumber) {
  @game.go_to(site, is_chosen: true)
  @shows_logbook = @game.is_asking()
}

pub fn answer(is_confirmed: Bool) {
  if is_confirmed { @game.confirm() } else { @game.keep_site() }
  if is_confirmed { @shows_logbook = false }
  keeper.drop_job_if_over(@game)
  let_go()
}

pub fn show_help(is_shown: Bool) {
  @shows_help = is_shown
  let_go()
}

pub fn show_logbook(is_shown: Bool) {
  if is_shown { keeper.read_records() }
  @shows_logbook = is_shown
  let_go()
}

// A tap can be over before the next tick, so a press takes over from the foreman by itself.
pub fn press_key(event: KeyEvent) {
  // A Mac may never report a key that's let go while Cmd is down.
  if event.meta or event.key == "Meta" { let_go() }
  if lever_for(event.code) is none or event.ctrl or event.meta or event.alt { return }
  event.prevent_default()
  if event.repeat { return }
  take_over()
  @hands.press_key(event.code)
}

pub fn release_key(event: KeyEvent) { @hands.release_key(event.code) }

pub fn press_pointer(event: PointerEvent) {
  take_over()
  @hands.press_pointer(event.id, place_of(event))
}

pub fn move_pointer(event: PointerEvent) { @hands.move_pointer(event.id, place_of(event)) }

pub fn release_pointer(event: PointerEvent) { @hands.release_pointer(event.id) }

fn place_of(event: PointerEvent) -> Vec2 {
  vec2(F32(event.x / max(event.width, 1.0)), F32(event.y / max(event.height, 1.0)))
}

fn let_go() { @hands = Hands() }

// A key that's let go in another window is never reported.
task let_go_on_leaving {
  loop {
    await Window.wait_for(["blur"])
    let_go()
  }
}

// A context menu can swallow a release too. But a phone asks for one whenever a finger is held
// down, and on the ground that's driving.
task let_go_for_menus {
  window.on_contextmenu(event => {
    is_driving = event.pointer_type is "touch" | "pen" and @hands.pointing_at() is not none
    if is_driving { event.prevent_default() } else { let_go() }
  })
}

// A tab that's already hidden hears only pagehide as it's closed.
task save_on_leaving {
  document.on_visibilitychange(_ => if not Window.is_visible() { keeper.save_job(@game) })
  window.on_pagehide(_ => keeper.save_job(@game))
}

// A browser may take its GPU away, as after a long sleep, and then have none for a while.
task find_gpu {
  loop {
    @has_gpu = await gpu.start()
    if @has_gpu == true {
      await gpu.lost()
      @has_gpu = none
    }

    await sleep(2s)
  }
}

task animate {
  run while @has_gpu == true and @screen is some(canvas)

  var last_frame = await Window.next_frame(), unspent = tick_ms / 4
  var last_save = last_frame - ms_between_saves
  loop {
    now = await Window.next_frame()

    is_paused = @shows_help or @shows_logbook or @game.is_asking()
    pace = if is_paused { 0.0 } else if @is_fast { 3.0 } else { 1.0 }

    // A hidden tab gets no frames, so the gap is limited.
    unspent += min(now - last_frame, 110.0) * pace
    last_frame = now
    graphics.resize_to_display(canvas, most_pixels: most_pixels)
    stage = measure_stage(canvas)
    while unspent >= tick_ms {
      tick(stage)
      unspent -= tick_ms
    }

    if not is_paused and now - last_save >= ms_between_saves {
      keeper.save_job(@game)
      last_save = now
    }

    @scene.draw(canvas, @game.job)
  }
}

// The advice's width changes with its words, so the machines are kept out of its whole strip.
fn measure_stage(canvas: HTMLCanvasElement) -> Stage {
  strip =
    bounds_over(canvas, ".advice").map(it => Bounds { low: vec2(0, it.low.y), high: vec2(1, 1) })
  Stage {
    window: vec2(F32(max(canvas.width, 1)), F32(max(canvas.height, 1))),
    panels: [bounds_over(canvas, ".roster"), strip].filter_map(it => it),
  }
}

fn bounds_over(canvas: HTMLCanvasElement, panel: Str) -> Bounds? {
  (box, whole) = (try page.rect(panel), canvas.get_bounding_client_rect())
  size = vec2(F32(max(whole.width, 1.0)), F32(max(whole.height, 1.0)))
  low = vec2(F32(box.x - whole.x), F32(box.y - whole.y)) / size
  Bounds { low, high: low + vec2(F32(box.width), F32(box.height)) / size }
}

fn tick(stage: Stage) {
  view = @scene.camera.view(stage.window)
  target = @hands.pointing_at().map(uv => view.place_at(uv))
  news = @game.step(Controls { held: @hands.levers(), target })
  if @game.is_waiting() { return @scene.look_at(@game.job, @viewing, stage) }

  if not @game.can_earn_stars() { notices.take_back_fresh_start() }

  // The job goes first, which makes room for its record.
  keeper.drop_job_if_over(@game)
  if news.win is some(win) { keeper.enter(win, targets_of(win.site)) }

  if news.is_new_job { @scene.move_to(@game.job) }
  @scene.step(@game.job, @viewing, stage)
  if news.sunk is some(id) { change_machines(id) }
}

// The next machine waits for a fresh press, or it would follow the last one into the bog.
fn change_machines(sunk: MachineId) {
  let_go()
  if @game.job.fleet.driver is some(next) { notices.tell_of_sinking(sunk, next) }
}

import shading { vec2 }
import ./rules/earth { MachineId }
import ./rules/job { Outcome }

const gus = 1
const dot = 2
const otto = 3

fn Game.wait(edit self, seconds: Int) {
  for _ in 0..seconds * ticks_a_second { @step(Controls {}) }
}

fn Game.let_foreman_finish(edit self) {
  for _ in 0..600 {
    if @job.outcome() == :under_way { @wait(1) }
  }

  expect @job.outcome() == :rescued
}

test "the foreman drives until the player touches a control" {
  var game = Game()
  game.wait(1)
  expect game.has_foreman() and game.job.fleet.machines[1].gait == :driving

  match each(0..3) {
    0 => game.step(Controls { held: [:left] })
    1 => game.set_blade(:digging)
    else => game.toggle_chain()
  }

  game.wait(1)
  expect not game.has_foreman() and game.job.fleet.machines[1].gait == :resting
}

test "left alone, the foreman moves on to the next site" {
  var game = Game()
  game.let_foreman_finish()
  game.wait(10)
  expect game.job.number == 2 and game.has_foreman()
}

test "a player can stay after a rescue, and the clock stops" {
  var game = Game()
  game.let_foreman_finish()
  game.toggle_foreman()
  worked = game.worked
  game.wait(20)
  expect game.job.number == 1 and game.worked == worked
}

// The foreman can't finish this one.
const hard_site = 344

test "when the foreman gives up on the player's site, he stays, and hands back the controls" {
  set_time_limit(2m)
  var game = Game()
  game.go_to(hard_site)
  game.set_blade(:level)
  game.toggle_foreman()
  game.wait(11 * 60)
  expect game.job.number == hard_site and not game.has_foreman()
}

test "when the foreman gives up on a site that isn't the player's, he moves on" {
  set_time_limit(2m)
  var game = Game()
  game.go_to(hard_site)
  game.wait(11 * 60)
  expect game.job.number > hard_site and game.has_foreman() and not game.is_asking()
}

test "the foreman moves on from the player's site nine seconds after a win" {
  var game = Game()
  game.set_blade(:level)
  game.toggle_foreman()
  while game.job.outcome() == :under_way { game.step(Controls {}) }
  game.wait(9)
  expect game.job.number == 1

  game.step(Controls {})
  expect game.job.number == 2 and game.has_foreman()
}

test "the foreman waits his whole nine seconds after a job's second win" {
  var game = Game()
  while game.win is none { game.step(Controls {}) }
  game.set_blade(:level)
  game.wait(10)
  for _ in 0..312 { game.step(Controls { held: [:ahead] }) }
  game.toggle_foreman()
  for _ in 0..235 { game.step(Controls {}) }
  expect game.win is not none

  game.step(Controls {})
  expect game.job.fleet.duties[gus] == :sunk
  while game.win is none { game.step(Controls {}) }
  game.wait(9)
  expect game.win?.figures.seconds == 77

  game.step(Controls {})
  expect game.job.number == 2
}

fn Game.sink_all_four(edit self) {
  @set_blade(:raised)
  while @job.outcome() == :under_way { @step(Controls { target: vec2(60, 56) }) }
}

test "the foreman doesn't move on from the player's site when all four have sunk" {
  var game = Game()
  game.sink_all_four()
  game.toggle_foreman()
  game.wait(20)
  expect game.job.number == 1 and game.job.outcome() == :all_sunk
}

test "nothing is asked once the job is lost" {
  var game = Game()
  game.sink_all_four()
  game.go_to(1)
  expect not game.is_asking() and game.job.outcome() == :under_way
}

test "a machine that sinks after a win opens the job again, so leaving it asks first" {
  var game = Game()
  game.set_blade(:raised)
  game.toggle_foreman()
  game.let_foreman_finish()
  while game.job.outcome() == :rescued { game.step(Controls { target: vec2(60, 56) }) }
  game.go_to(2)
  expect game.job.number == 1 and game.is_asking()
}

test "a site is the player's once they've touched the machine's controls, and not before" {
  var game = Game()
  game.wait(1)
  game.toggle_foreman()
  way = each(0..5)
  match way {
    0 => game.step(Controls {})
    1 => game.step(Controls { held: [:left] })
    2 => game.step(Controls { target: vec2(20, 20) })
    3 => game.set_blade(:level)
    else => game.toggle_chain()
  }

  game.go_to(2)
  expect game.is_asking() == (way > 0)
}

test "after a question the foreman carries on from where he was, and a restart is a fresh site" {
  var game = Game()
  for _ in 0..ticks_a_second { game.step(Controls { held: [:ahead] }) }
  game.toggle_foreman()
  game.wait(10)
  before = copy game
  game.go_to(1)
  game.wait(10)
  game.keep_site()
  expect game == before

  game.go_to(1)
  game.confirm()
  expect game == Game()
}

test "a job's first tick is news, however its site began" {
  var game = Game()
  expect game.step(Controls {}).is_new_job and not game.step(Controls {}).is_new_job

  match each(0..3) {
    0 => game.go_to(1)
    1 => game.go_to(2, is_chosen: true)
    else => _ = game.take_over()
  }

  expect game.step(Controls {}).is_new_job and not game.step(Controls {}).is_new_job
}

test "a win is news once, and so is the site that the foreman then moves on to" {
  var game = Game(), heard = List<News>()
  for _ in 0..75 * ticks_a_second {
    news = game.step(Controls {})
    if news != News {} { heard.push(news) }
  }

  win = Win { site: 1, figures: Figures { seconds: 64, tenths: 145 }, credit: :aided }
  expect heard == [News { is_new_job: true }, News { win }, News { is_new_job: true }]
}

test "each machine that's driven into the bog is news once" {
  var game = Game(), sunk = List<MachineId>()
  game.set_blade(:raised)
  for _ in 0..90 * ticks_a_second {
    if game.step(Controls { target: vec2(60, 56) }).sunk is some(id) { sunk.push(id) }
  }

  expect sunk == [gus, dot, otto]
}

// The foreman has all but towed Mabel home, and the job is passed off as the player's own.
fn about_to_win() -> Game {
  var game = Game()
  while game.job.fleet.machines[0].pose.at.x > 33.5 { game.step(Controls {}) }
  game.take_over()
  Game { ..game, is_aided: false }
}

fn Game.tow_home(edit self) {
  for _ in 0..ticks_a_second { @step(Controls { held: [:astern] }) }
  expect @job.outcome() == :rescued
}

test "the foreman's win on site 1 takes 1:04 and 14.5 m³, and doesn't count" {
  var game = Game()
  game.let_foreman_finish()
  expect game.win == Win { site: 1, figures: Figures { seconds: 64, tenths: 145 }, credit: :aided }
}

test "one tick of the foreman's aids a job, and handing over between two ticks doesn't" {
  var game = about_to_win()
  ticks = each(0, 1)
  game.toggle_foreman()
  for _ in 0..ticks { game.step(Controls {}) }
  game.tow_home()
  expect game.win?.credit == if ticks == 0 { Credit.counts } else { :aided }
}

test "a job that's started again isn't aided, unless the foreman drives that too" {
  var game = Game()
  game.wait(30)
  takes_over = each(true, false)
  if takes_over { game.toggle_foreman() }
  game.go_to(1)
  game.wait(1)
  expect game.is_aided == not takes_over
}

test "a win stands as it was judged, whoever drives on" {
  var game = about_to_win()
  game.tow_home()
  win = copy game.win
  game.toggle_foreman()
  game.wait(5)
  expect win?.credit == :counts and game.win == win
}

test "a job that a sinking has opened again can be won again, but that doesn't count" {
  var game = about_to_win()
  game.tow_home()
  game.set_blade(:raised)
  while game.job.outcome() == :rescued { game.step(Controls { target: vec2(60, 56) }) }
  expect game.win is none and game.was_won

  game.toggle_foreman()
  game.let_foreman_finish()
  expect game.win?.credit == :won_before
}

test "a site that's chosen begins with the player driving, and asks first when a skip would" {
  var game = Game()
  is_players = each(true, false)
  if is_players {
    game.set_blade(:level)
    game.toggle_foreman()
  }

  game.wait(1)
  game.go_to(each(1, 20), is_chosen: true)
  expect game.is_asking() == is_players and game.has_foreman() == is_players

  game.confirm()
  game.wait(1)
  expect game.worked == 60 and not game.has_foreman() and not game.is_aided and not game.is_players
}

fn left_to_foreman(site: SiteNumber, ticks: Int) -> Game {
  var game = Game(site: site)
  for _ in 0..ticks { game.step(Controls {}) }
  game
}

fn chosen(site: SiteNumber) -> Game {
  var game = Game()
  game.go_to(site, is_chosen: true)
  game
}

type Way = tap | key | pointer | blade | chain | switch

fn Game.take_over_by(edit self, way: Way) {
  match way {
    :tap => @take_over()
    :key => @step(Controls { held: [:ahead] })
    :pointer => @step(Controls { target: vec2(12, 30) })
    :blade => @set_blade(:digging)
    :chain => @toggle_chain()
    :switch => @toggle_foreman()
  }
}

// By 0:29 the foreman is towing on site 159, and has won site 619.
test "taking over before 0:30 is just like choosing the site, and then touching that control" {
  (site, ticks) = each((1, 1), (1, 600), (1, 1799), (159, 1799), (619, 1799))
  his = left_to_foreman(site, ticks)
  for way in Way.all {
    var game = copy his, fresh = chosen(site)
    game.take_over_by(way)
    if way != :switch { fresh.take_over_by(way) }
    expect game == fresh and not game.is_aided and game.is_players == (way != :switch)
  }
}

test "from 0:30 on, taking over goes on with the foreman's job" {
  var game = left_to_foreman(1, 1800)
  way = each(Way.all)
  game.take_over_by(way)

  // Backing toward the pointer drops the blade's load.
  expect game.figures() == Figures { seconds: 30, tenths: if way == :pointer { 72 } else { 71 } }
  expect game.is_aided and not game.has_foreman()
}

// The clock misses the tick in which he begins a site.
test "a fresh start goes by the clock on a site that the foreman has moved on to" {
  var game = Game()
  worked = each(0, 1799, 1800)
  while (game.job.number, game.worked) != (2, worked) { game.step(Controls {}) }
  game.toggle_foreman()
  expect game.job.number == 2 and (game == chosen(2)) == (worked < 1800)
}

test "taking over restarts nothing if the foreman hasn't driven a tick" {
  var game = chosen(1)
  game.wait(5)
  game.toggle_foreman()
  game.take_over_by(each(Way.all))
  expect game.worked >= 300 and not game.is_aided
}

test "taking over early doesn't throw away the player's own job, whether it's under way or lost" {
  var game = Game()
  game.set_blade(:raised)
  outcome = each(Outcome.under_way, :all_sunk)
  while game.worked < 60 or game.job.outcome() != outcome {
    game.step(Controls { target: vec2(70, 50) })
  }

  game.toggle_foreman()
  game.wait(1)
  worked = game.worked
  game.take_over_by(each(Way.all))
  expect worked < 1800 and game.worked >= worked and game.job.outcome() == outcome
  expect game.is_aided and game.is_players and not game.is_asking()
}

test "once the player's job is won, only the clock decides whether taking over starts afresh" {
  site = each(1, 619)
  var game = Game(site: site)
  game.set_blade(:level)
  game.toggle_foreman()
  game.let_foreman_finish()
  game.toggle_foreman()
  expect game.win?.figures.seconds == if site == 1 { some(64) } else { none }
}

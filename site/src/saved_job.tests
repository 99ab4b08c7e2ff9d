import random
import shading { vec2 }
import ./controls { Controls, Lever }
import ./draw/camera { Stage }
import ./draw/scene { Scene, Viewing }
import ./game { Game }
import ./helpers/referee { expect_fair_moves }
import ./rules/machine { BladeSetting }
import ./helpers/sample_jobs {
  saved, taken_over, towing_in_the_rain, with_machine_east_of, with_more_gravel, with_value,
}

fn brought_back(game: Game) -> Game {
  Game.bring_back((read_job(saved(game)) else panic("an honest job was refused")).progress)
}

test "a job that's brought back waits, and then goes on as it would have" {
  set_time_limit(2m)
  var game = towing_in_the_rain(), rng = random.new(each(0..12))
  var back = brought_back(game)
  for _ in 0..3600 { back.step(Controls {}) }
  expect back.progress() == game.progress() and not back.has_foreman() and back.is_at_stake()

  for _ in 0..10 {
    (blade, lever) = (BladeSetting.all[rng.below(3)], Lever.all[rng.below(4)])
    hands_over = rng.below(4) == 0
    drive(edit game, blade, if hands_over { none } else { lever })
    drive(edit back, blade, if hands_over { none } else { lever })
    expect back == game
  }
}

// The player holds a lever for a second, or else the foreman drives.
fn drive(edit game: Game, blade: BladeSetting, lever: Lever?) {
  game.set_blade(blade)
  if lever is none { game.toggle_foreman() }
  for _ in 0..60 { game.step(Controls { held: [lever].filter_map(it => it) }) }
}

test "a job that's brought back goes on at a touch of the machine's controls, or a hand-over" {
  var game = brought_back(taken_over(1, it => it.worked == 100))
  match each(0..5) {
    0 => game.set_blade(:level)
    1 => game.toggle_chain()
    2 => game.toggle_foreman()
    3 => game.take_over()
    else => game.step(Controls { target: vec2(20, 20) })
  }

  game.step(Controls {})
  expect game.worked > 100
}

test "leaving a job that's brought back asks first, and it goes on waiting if it's kept" {
  var game = brought_back(taken_over(1, it => it.worked == 100))
  game.go_to(2)
  expect game.is_asking()

  game.keep_site()
  game.step(Controls {})
  expect game.worked == 100
}

test "a job comes back from a site that the foreman had moved on to" {
  game = taken_over(1, it => it.job.number == 2)
  expect brought_back(game).progress() == game.progress()
}

fn on_the_chain() -> Game { taken_over(5, it => it.job.fleet.hooked is not none) }

test "a saved job that's cut short, or has gained or lost soil, is refused" {
  game = on_the_chain()
  text = saved(game)
  expect read_job(with_more_gravel(game, 3000, 0)) is not none
  expect read_job(text.first_bytes(text.size / 2)) is none and read_job("") is none
  expect read_job(with_more_gravel(game, 3000, 1)) is none

  // Its own totals add up, but they aren't the ones that the site began with.
  supply = game.job.earth.supply
  more_gravel = with_more_gravel(game, 3000, 1)
  expect read_job(with_value(more_gravel, "job.earth.supply.gravel", "{supply.gravel + 1}")) is none

  clay = game.job.earth.cells[0].soil.clay
  less_clay = with_value(text, "job.earth.cells.0.soil.clay", "{clay - 1}")
  expect read_job(with_value(less_clay, "job.earth.supply.clay", "{supply.clay - 1}")) is none
  expect read_job(with_value(text, "job.number", "4")) is none
}

test "a saved job is refused if its machines are too close, or its chain is too long" {
  game = on_the_chain()
  expect read_job(with_machine_east_of(game, 3, 2, 7.01)) is not none
  expect read_job(with_machine_east_of(game, 3, 2, 6)) is none
  expect read_job(with_machine_east_of(game, 0, 1, 15.99)) is not none
  expect read_job(with_machine_east_of(game, 0, 1, 17)) is none
}

test "a saved job is refused if a blade has more than it holds" {
  game = taken_over(1, it => it.worked == 1)
  var text = with_value(saved(game), "job.earth.blades.2.clay", "10001")
  for k in 0..10 {
    clay = game.job.earth.cells[k].soil.clay - if k == 0 { 1001 } else { 1000 }
    text = with_value(text, "job.earth.cells.{k}.soil.clay", "{clay}")
  }

  expect json.try_decode<SavedJob>(text) is not none and read_job(text) is none
}

// Mabel is on Gus's chain, and the other two are parked.
const damage: List<(Text, Text)> = [
  ("job.number", "0"),
  ("job.number", "9223372036854775805"),
  ("job.tick", "72057594037927936"),
  ("worked", "0"),
  ("worked", "72057594037927936"),
  ("blade", `"flying"`),
  ("is_aided", "null"),
  ("job.earth.cells", "[]"),
  ("job.earth.cells.9.water", "-1"),
  ("job.earth.cells.9.water", "72057594037927936"),
  ("job.earth.cells.9.churn", "17501"),
  ("job.earth.cells.9.soil.clay", "72057594037927936"),
  ("job.fleet.driver", "2"),
  ("job.fleet.hooked", "2"),
  ("job.fleet.hooked", "4"),
  ("job.fleet.duties.2", `"working"`),
  ("job.fleet.duties.2", `"sunk"`),
  ("job.fleet.machines.2.id", "3"),
  ("job.fleet.machines.2.sinkage", "450"),
  ("job.fleet.machines.2.pose.at.y", "1"),
  ("job.fleet.machines.2.pose.at.y", `"NaN"`),
  ("job.fleet.machines.1.pose.heading", `"NaN"`),
  ("job.fleet.machines.1.pose.heading", "1e30"),
  ("job.fleet.machines.1.levers.throttle", "1.5"),
  ("job.fleet.machines.1.travel", `"Infinity"`),
  ("job.fleet.machines.1.effort", "9223372036854775807"),
]

test "a saved job is refused if it has a value that no game comes to" {
  set_time_limit(2m)
  text = saved(on_the_chain())
  expect damage.filter(((path, value)) => read_job(with_value(text, path, value)) is not none) == []
}

test "a saved job is refused if it has no driver, or is already won" {
  text = saved(taken_over(1, it => it.worked == 1))
  driverless =
    with_value(with_value(text, "job.fleet.driver", "null"), "job.fleet.duties.1", `"parked"`)
  expect json.try_decode<SavedJob>(driverless) is not none and read_job(driverless) is none
  expect read_job(saved(taken_over(1, it => it.win is not none))) is none
}

// Most of a saved job is its cells, so this changes digits near its end, where the machines are.
test "a job that passes the checks plays on by the rules, whatever has been done to it" (
  seed: u64,
) {
  set_time_limit(2m)
  var rng = random.new(seed)
  text = saved(on_the_chain())
  for _ in 0..20 {
    var bytes = text.bytes.list()
    for _ in 0..10 {
      at = bytes.size - 1 - rng.below(1000)
      if bytes[at].is_digit() { bytes[at] = "0123456789e-".bytes[rng.below(12)] }
    }

    found = read_job(bytes.utf8_lossy()) else continue
    var game = Game.bring_back(found.progress), scene = Scene(game.job)
    game.toggle_foreman()
    for _ in 0..200 {
      before = copy game.job.fleet
      game.step(Controls {})
      scene.step(game.job, Viewing {}, Stage { window: vec2(1280, 660) })
      expect_fair_moves(before, game.job.fleet)
    }
  }
}

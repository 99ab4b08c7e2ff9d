import ../controls { Controls }

expect clock(0) == "0:00" and clock(125 * 60 + 59) == "2:05"
expect tonnes(200_000) == "20.0 t" and tonnes(199_999) == "19.9 t"
expect cubic_meters(10_000) == "2.5 m³"
expect figures_text(Figures(4854, 73_160)) == "1:20 · 18.2 m³"

test "the blade's gauge rounds to the nearest tenth, but a job's gravel is rounded down" {
  expect cubic_meters(9900) == "2.5 m³" and figures_text(Figures(0, 9900)) == "0:00 · 2.4 m³"
}

test "the advice follows a rescue from the first push to the last" {
  var game = Game()
  expect advice(game)
    == "The foreman is fetching gravel. Press an arrow key or the ground to take over and start afresh."

  game.toggle_foreman()
  expect advice(game) == "Push gravel into the bog, and build a causeway out to Mabel."

  game.toggle_foreman()
  while game.job.fleet.hooked is none { game.step(Controls {}) }
  game.toggle_chain()
  expect advice(game) == "Mabel is in reach. Hook the chain."

  game.toggle_chain()
  expect advice(game) == "Tow Mabel back to the bank."
  expect standing(game.job.fleet, 0) == "on the chain"

  game.toggle_foreman()
  while game.job.outcome() == :under_way { game.step(Controls {}) }
  expect advice(game) == "Everyone is out." and standing(game.job.fleet, 0) == "rescued"
}

test "the advice says that the foreman has given up, until someone takes the controls" {
  set_time_limit(2m)
  var game = Game()
  game.go_to(344)
  game.set_blade(:level)
  game.toggle_foreman()
  for _ in 0..11 * 60 * ticks_a_second { game.step(Controls {}) }
  expect advice(game) == "The foreman has given up. The controls are yours."

  for way in 0..4 {
    var next = copy game
    match way {
      0 => next.step(Controls { held: [:left] })
      1 => next.set_blade(:raised)
      2 => next.toggle_chain()
      else => {
        next.toggle_foreman()
        expect advice(next).starts_with("The foreman is fetching gravel.")
        next.toggle_foreman()
      }
    }

    expect advice(next) == "Push gravel into the bog, and build a causeway out to Mabel."
  }
}

test "a player who drives off the end of the causeway is warned" {
  var game = Game()
  while game.job.fleet.hooked is none { game.step(Controls {}) }
  game.toggle_chain()
  while game.job.fleet.machines[1].sinkage < 50 { game.step(Controls { held: [:ahead] }) }
  expect advice(game) == "You're sinking. Get to firm ground!"
}

// Gus drives south for a while, digs a trench, and turns in it until he sinks.
fn sunk_in_the_yard(ticks_south: Int) -> Game {
  var game = Game()
  game.set_blade(:raised)
  for _ in 0..ticks_south { game.step(Controls { held: [:ahead] }) }
  game.set_blade(:digging)
  for _ in 0..110 { game.step(Controls { held: [:ahead] }) }
  game.set_blade(:raised)
  for _ in 0..30 { game.step(Controls { held: [:astern] }) }
  for _ in 0..120 * ticks_a_second {
    if game.job.fleet.driver == 1 { game.step(Controls { held: [:right] }) }
  }

  expect game.job.fleet.duties[1] == :sunk and game.job.fleet.machines[1].pose.at.x < 33
  game
}

test "a machine that has sunk in the yard needs no causeway" {
  expect advice(sunk_in_the_yard(30)) == "Gus is stuck on the bank. Drive inside the dashed ring."
}

test "wherever in the yard a machine has sunk, the advice never sends the player into the bog" {
  expect not advice(sunk_in_the_yard(each(0, 60, 120, 180, 240))).contains("bog")
}

test "the advice offers a fresh start until 0:30, and never on the player's own job" {
  var game = Game()
  is_players = each(false, true)
  if is_players {
    game.set_blade(:level)
    game.toggle_foreman()
  }

  for ticks in 0..=1800 {
    offer = if ticks < 1800 and not is_players { "start afresh." } else { "go on with his job." }
    expect advice(game).ends_with(offer)
    game.step(Controls {})
  }
}

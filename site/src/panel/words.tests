import ../controls { Controls }

expect clock(0) == "0:00" and clock(125 * 60 + 59) == "2:05"
expect tonnes(200_000) == "20.0 t" and tonnes(199_999) == "19.9 t"
expect cubic_meters(10_000) == "2.5 m³"

test "the advice follows a rescue from the first push to the last" {
  var game = Game()
  expect advice(game)
    == "The foreman is fetching gravel. Press an arrow key or the ground to take over."

  game.toggle_foreman()
  expect advice(game) == "Push gravel into the bog, and build a causeway out to Mabel."

  game.toggle_foreman()
  while game.job.fleet.hooked is none { game.step(Controls {}) }
  game.toggle_chain()
  expect advice(game) == "Mabel is in reach. Hook the chain."

  game.toggle_chain()
  expect advice(game) == "Tow Mabel back to the bank."
  expect standing(game.job.fleet, 0) == "on the chain"

  game.toggle_foreman()
  while game.job.outcome() == :under_way { game.step(Controls {}) }
  expect advice(game) == "Everyone is out." and standing(game.job.fleet, 0) == "rescued"
}

test "a player who drives off the end of the causeway is warned" {
  var game = Game()
  while game.job.fleet.hooked is none { game.step(Controls {}) }
  game.toggle_chain()
  while game.job.fleet.machines[1].sinkage < 50 { game.step(Controls { held: [:ahead] }) }
  expect advice(game) == "You're sinking. Get to firm ground!"
}

fn Game.wait(edit self, seconds: Int) {
  for _ in 0..seconds * ticks_a_second { @step(Controls {}) }
}

fn Game.let_foreman_finish(edit self) {
  for _ in 0..600 {
    if @job.outcome() == :under_way { @wait(1) }
  }

  expect @job.outcome() == :rescued
}

test "the foreman drives until the player touches a control" {
  var game = Game()
  game.wait(1)
  expect game.foreman is not none and game.job.fleet.machines[1].gait == :driving

  match each(0..3) {
    0 => game.step(Controls { held: [:left] })
    1 => game.set_blade(:digging)
    else => game.toggle_chain()
  }

  game.wait(1)
  expect game.foreman is none and game.job.fleet.machines[1].gait == :resting
}

test "left alone, the foreman moves on to the next site" {
  var game = Game()
  game.let_foreman_finish()
  game.wait(10)
  expect game.job.number == 2 and game.foreman is not none
}

test "a player can stay after a rescue, and the clock stops" {
  var game = Game()
  game.let_foreman_finish()
  game.toggle_foreman()
  worked = game.worked
  game.wait(20)
  expect game.job.number == 1 and game.worked == worked
}

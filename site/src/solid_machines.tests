// Whatever the player's controls ask, the parked machines and the fence stop Gus.
import shading { vec2 }
import ./controls { Controls }
import ./game { Game }
import ./rules/earth { MachineId }
import ./rules/grid { ticks_a_second }
import ./rules/yard { bay }

const gus = 1
const dot = 2
const otto = 3

fn Game.distance(self, a: MachineId, b: MachineId) -> F32 {
  (@job.fleet.machines[a].pose.at - @job.fleet.machines[b].pose.at).length()
}

// Holds the controls on site 1, where Gus has to stay clear of Dot and Otto, and leave them be.
fn Game.drive_for(edit self, controls: Controls, time: Duration) {
  for _ in 0..time.ms() * ticks_a_second / 1000 {
    @step(controls)
    for parked in [dot, otto] {
      expect @distance(gus, parked) >= 7
      expect @job.fleet.machines[parked].pose == bay(parked)
    }
  }
}

test "a machine that's driven along the fence is stopped by one that's parked" {
  var game = Game()
  game.drive_for(Controls { held: [:left] }, 1.5s)
  game.drive_for(Controls { held: [:ahead] }, 15s)
}

test "a machine that's backing is stopped by one that's parked" {
  var game = Game()
  game.drive_for(Controls { held: [:right] }, 500ms)
  game.drive_for(Controls { held: [:astern] }, 5s)
}

test "a machine that has been stopped by a parked one can back away" {
  var game = Game()
  game.drive_for(Controls { held: [:left] }, 1.5s)
  game.drive_for(Controls { held: [:ahead] }, 5s)
  game.drive_for(Controls { held: [:astern] }, 2s)
  expect game.distance(gus, dot) > 9
}

test "the pointer can't lead a machine through the parked machines" {
  var game = Game()
  game.drive_for(Controls { target: vec2(40, 1) }, 15s)
}

test "a machine that's backed into the fence doesn't dig with its blade" {
  var game = Game()
  game.set_blade(:digging)
  game.drive_for(Controls { held: [:left] }, 500ms)
  game.drive_for(Controls { held: [:astern] }, 3s)
  expect game.job.earth.load(gus) == 0
}

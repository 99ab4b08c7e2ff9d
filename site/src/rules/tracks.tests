import ./grid { cell_at, center_of }
import ./machine { Order }
import ./nature
import ./pose { Pose }
import ./room { Room }
import ./samples { all_of, bank, bog, causeway }
import ./weather { Weather }

const start = Pose { at: vec2(20.5, 30.5) }
const under_track = cell_at(vec2(26, 32))
const between_tracks = cell_at(vec2(26, 30))

fn run(edit earth: Earth, edit machine: Machine, throttle: F32, ticks: Int) {
  for _ in 0..ticks {
    machine.settle(earth)
    machine.obey(Order { throttle })
    machine.drive(earth, 0, Room {})
    churn_under(edit earth, machine)
    squeeze_under(edit earth, machine)
  }
}

test "a machine that stands on firm ground leaves no mark" {
  var earth = all_of(bank), machine = Machine(0, start)
  run(edit earth, edit machine, 0, 60)
  expect earth.cells.all(cell => cell == bank)
}

test "a machine that had begun to sink leaves no mark, once it stops on ground that carries it" {
  // Its front pads are over the end of the causeway.
  cells = List.filled_by(cell_count, cell => if center_of(cell).x < 22 { causeway } else { bog })
  var earth = Earth(cells), machine = Machine(0, start, sinkage: each(0, 1, 70))
  run(edit earth, edit machine, 0, 60)
  expect earth.cells[start.cell_under(vec2(2.2, 2))] == bog
}

test "every pass weakens the ground under the tracks, and nowhere else" {
  var earth = all_of(each(bank, causeway)), machine = Machine(0, start)
  for pass in 0..6 {
    before = earth.cells[under_track].strength()
    run(edit earth, edit machine, if pass % 2 == 0 { 1 } else { -1 }, 120)
    expect earth.cells[under_track].strength() < before
  }

  expect earth.cells[between_tracks].churn == 0
}

test "a pass over a worn patch in a shower doesn't leave it stronger once it has dried" {
  worn = Cell { soil: Soil { clay: 1200, gravel: 100 }, water: 31, churn: 12_000 }
  var crossed = Earth(List.filled_by(cell_count, k => if k == under_track { worn } else { bank }))
  var spared = copy crossed, machine = Machine(0, start)
  run(edit crossed, edit machine, 1, 120)
  for tick in 0..12 * 60 {
    nature.tend(edit crossed, tick, Weather {})
    nature.tend(edit spared, tick, Weather {})
  }

  expect crossed.cells[under_track].strength() <= spared.cells[under_track].strength()
}

test "enough passes wear a causeway out" {
  var earth = all_of(causeway), machine = Machine(0, start), passes = 0
  while machine.sinkage == 0 and passes < 200 {
    run(edit earth, edit machine, if passes % 2 == 0 { 1 } else { -1 }, 120)
    passes += 1
  }

  expect 10 < passes < 60
}

test "a sinking machine squeezes ruts into ridges on both sides" {
  var earth = all_of(bog), machine = Machine(0, start)
  run(edit earth, edit machine, 0, 60)
  for side in [-1.0, 1.0] {
    expect earth.cells[start.cell_under(vec2(0, F32(side) * 2))].height() < bog.height() - 100
    expect earth.cells[start.cell_under(vec2(0, F32(side) * 4))].height() > bog.height() + 100
  }
}

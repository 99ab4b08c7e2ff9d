import ./cell { Cell, Soil }
import ./grid { cell_at, cell_count, columns }
import ./machine { Order }
import ./pose { Pose }
import ./room { Room }
import ./samples { bank, bog }
import ./steering { drive_to }

const start = Pose { at: vec2(10.5, 30.5) }
const heap = Cell { ..bank, soil: Soil { clay: grade, gravel: 400 } }

// A band of gravel lies across the bank, and the bog begins at x = 30.
fn shore() -> Earth {
  Earth(List.filled_by(cell_count, cell => match cell % columns {
    16..=19 => heap
    0..=29 => bank
    else => bog
  }))
}

fn run(edit earth: Earth, edit machine: Machine, order: Order, ticks: Int) {
  for _ in 0..ticks {
    machine.settle(earth)
    machine.obey(order)
    machine.drive(earth, 0, Room {})
    work_blade(edit earth, machine)
  }
}

fn soil_at(earth: Earth, x: F32, y: F32) -> Soil { earth.cells[cell_at(vec2(x, y))].soil }

const pushing = Order { throttle: 1, blade: :level }

test "a raised blade gathers nothing" {
  var earth = shore(), machine = Machine(0, start)
  run(edit earth, edit machine, Order { throttle: 1 }, 100)
  expect earth.cells == shore().cells
}

test "a level blade gathers the gravel, leaves the bank, and spills off both ends" {
  var earth = shore(), machine = Machine(0, start)
  run(edit earth, edit machine, pushing, 110)
  expect earth.blades[0].gravel > 9000 and earth.blades[0].clay == 0
  expect soil_at(earth, 17, 30) == bank.soil
  expect soil_at(earth, 22, 26).gravel > 0
  expect soil_at(earth, 22, 34) == soil_at(earth, 22, 26)
}

test "a level blade's load fills the bog up to the level of the bank" {
  var earth = shore(), machine = Machine(0, start)
  run(edit earth, edit machine, pushing, 200)
  for y in 27..=33 {
    expect soil_at(earth, 31, F32(y)) == Soil { clay: 920, gravel: 280 }
  }

  expect earth.load(0) < 1100
}

test "a digging blade cuts into the clay, until it's full" {
  var earth = shore(), machine = Machine(0, start)
  run(edit earth, edit machine, Order { throttle: 1, blade: :digging }, 110)
  expect soil_at(earth, 15, 30).clay == 1040
  expect capacity - 100 < earth.load(0) <= capacity
}

test "backing away or raising the blade leaves the load in a pile" {
  var earth = shore(), machine = Machine(0, start)
  run(edit earth, edit machine, pushing, 90)
  run(edit earth, edit machine, each(Order { throttle: -1, blade: :level }, Order {}), 60)
  expect earth.load(0) == 0
  expect any x in 23..28 { soil_at(earth, F32(x), 30).gravel > 450 }
}

test "a machine that pushes head on at another keeps its load" {
  var earth = shore(), machine = Machine(0, start)
  other = vec2(29, 31 + F32(each(0..8)) / 2)
  for _ in 0..240 {
    machine.settle(earth)
    machine.obey(drive_to(machine.pose, other, blade: :level))
    machine.drive(earth, 0, Room { others: [other] })
    work_blade(edit earth, machine)
  }

  expect earth.load(0) > 5000
}

import ./cell { Cell }
import ./room { clearance }
import ./samples { all_of, bank, bog, causeway }

const start = Pose { at: vec2(20, 30) }
const ahead = Order { throttle: 1 }

fn Machine.run(edit self, earth: Earth, order: Order, ticks: Int, others: List<Vec2> = []) {
  for _ in 0..ticks {
    @settle(earth)
    @obey(order)
    @drive(earth, 0, Room { others })
  }
}

test "firm ground carries a machine, and it drives the way that it faces" {
  var machine = Machine(0, start)
  machine.run(all_of(each(bank, causeway)), ahead, 120)
  expect machine.sinkage == 0
  expect 37 < machine.pose.at.x < 39 and machine.pose.at.y == 30
}

test "a machine backs up, and turns on the spot" {
  var machine = Machine(0, start)
  machine.run(all_of(bank), Order { steer: 1 }, 66)
  expect machine.pose.at == start.at and 1.5 < machine.pose.heading < 1.65

  machine.run(all_of(bank), Order { throttle: -1 }, 60)
  expect machine.pose.at.y < 23
}

test "in the bog a machine sinks until its tracks spin" {
  var machine = Machine(0, start)
  machine.run(all_of(bog), ahead, 300)
  expect machine.sinkage == deepest and machine.gait == :spinning
  expect 25 < machine.pose.at.x < 32
}

test "ground that's exactly strong enough carries a machine, and a newton less doesn't" {
  var safe = Machine(0, start), sinking = Machine(0, start)
  safe.settle(all_of(Cell { ..causeway, churn: 8000 }))
  sinking.settle(all_of(Cell { ..causeway, churn: 8001 }))
  expect (safe.sinkage, sinking.sinkage) == (0, 1)
}

test "a machine climbs out of a hole by driving on ground that carries it" {
  var machine = Machine(0, start, sinkage: 300)
  machine.run(all_of(causeway), ahead, 60)
  expect machine.sinkage == 0
}

test "a machine can tow with what its grip leaves over, and no more" {
  var able = Machine(0, start)
  able.obey(ahead)
  var unable = copy able
  able.drive(all_of(bank), 130_000, Room {})
  unable.drive(all_of(bank), 130_001, Room {})
  expect able.gait == :driving and able.pose.at.x > 20
  expect unable.gait == :spinning and unable.pose == start
}

test "a machine stops at the fence" {
  var machine = Machine(0, start)
  machine.run(all_of(bank), Order { throttle: -1 }, 300)
  expect machine.pose.at.x == clearance / 2
}

test "a machine slides around another" {
  other = vec2(35, 32)
  var machine = Machine(0, start)
  for _ in 0..300 {
    machine.run(all_of(bank), ahead, 1, others: [other])
    expect (machine.pose.at - other).length() > clearance - top_speed
  }

  expect machine.pose.at.x > 45
}

test "a machine squeezes between two others if there's just room, and comes back the same way" {
  others = [vec2(35, 22.9), vec2(35, 37)].list()
  var machine = Machine(0, Pose { at: vec2(20, each(27, 30, 33)) })
  machine.run(all_of(bank), ahead, 300, others: others)
  expect machine.pose.at.x > 45

  machine.run(all_of(bank), Order { throttle: -1 }, 300, others: others)
  expect machine.pose.at.x < 25
}

test "a machine gets through a gap that it fits by a hair, wherever it starts from" {
  others = [vec2(35, 23), vec2(35, each(37.001, 37.011))].list()
  var machine = Machine(0, Pose { at: vec2(each(20, 20.05, 20.1), each(27, 29, 31, 33)) })
  machine.run(all_of(bank), ahead, 400, others: others)
  expect machine.pose.at.x > 45
}

test "a machine can't hop through a gap that's a hair too narrow, as it might never get back" {
  others = [vec2(35, 23), vec2(35, 36.9997)].list()
  var machine = Machine(0, Pose { at: vec2(20 + F32(each(0..40)) * 0.1, each(27, 29, 30)) })
  machine.run(all_of(bank), ahead, 300, others: others)
  expect machine.pose.at.x < 35
}

test "where there's no room a machine comes to a dead stop, and can still turn" {
  others = [vec2(35, 26), vec2(35, each(33.6, 36, 39.9))].list()
  var machine = Machine(0, start)
  machine.run(all_of(bank), ahead, 200, others: others)
  stop = machine.pose.at
  expect 28 < stop.x < 35
  for _ in 0..60 {
    machine.run(all_of(bank), ahead, 1, others: others)
    expect machine.pose.at == stop
  }

  machine.run(all_of(bank), Order { steer: 1 }, 66, others: others)
  expect machine.pose.heading > 1.5
}

test "an order that isn't a number is no order" {
  var machine = Machine(0, start)
  machine.run(all_of(bank), each(Order { throttle: F32.nan() }, Order { steer: F32.nan() }), 1)
  expect machine.pose == start and machine.gait == :resting
}

// At a fourteenth of its grip it loses 4.4% of its 0.17 cells a tick, and at all of it, 62%.
test "the harder a machine pulls, the more its tracks slip" {
  (towing, step) = each((0, 0.16247), (60_000, 0.1173), (130_000, 0.0646))
  var machine = Machine(0, start)
  machine.run(all_of(bank), ahead, 20)
  from = machine.pose.at.x
  machine.drive(all_of(bank), Size(towing), Room {})
  expect (F64(machine.pose.at.x - from) - step).abs() < 0.0001
}

test "a step of over a fifth of a cell is cut short" {
  (step, x) = each((0.195, 20.195), (0.4, 20.1), (50.0, 20.0))
  expect (F64(Room {}.end_of_step(start.at, vec2(F32(step), 0)).x) - x).abs() < 0.0001
}

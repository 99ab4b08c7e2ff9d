import ./cell { Cell }
import ./grid { cell_count, center_of }
import ./machine { clearance }
import ./samples { all_of, bank, bog, causeway }
import ./steering { reverse_to }

// The bank ends at y = 12, so a machine that leaves its bay soon meets `beyond`.
fn yard_and(beyond: Cell) -> Earth {
  Earth(List.filled_by(cell_count, cell => if center_of(cell).y < 12 { bank } else { beyond }))
}

fn Fleet.run(edit self, earth: Earth, order: Order, ticks: Int) {
  for _ in 0..ticks { @step(earth, order) }
}

// Machine 1 faces the wreck from this far to its west.
fn facing_wreck(distance: F32) -> Fleet {
  var fleet = Fleet([Pose { at: vec2(60, 30) }])
  fleet.machines[1] = Machine(1, Pose { at: vec2(60 - distance, 30) })
  fleet
}

test "the first machine that's not sunk is the one that's driven" {
  var fleet = Fleet([Pose { at: vec2(60, 30) }])
  expect fleet.duties == [:sunk, :working, :parked, :parked]

  fleet.run(all_of(bank), Order { throttle: 1 }, 60)
  expect fleet.machines.map(machine => machine.gait) == [:resting, :driving, :resting, :resting]
}

test "each machine that sinks joins the rescue list, until there's nobody left" {
  var fleet = Fleet([Pose { at: vec2(60, 30) }])
  for sunk in 2..=4 {
    while fleet.rescue_list().size < sunk { fleet.step(yard_and(bog), Order { throttle: 1 }) }
    expect fleet.driver == MachineId.of(sunk)
  }
}

test "the chain only reaches so far" {
  var near = facing_wreck(16), far = facing_wreck(16.1)
  near.hook()
  far.hook()
  expect near.hooked == 0 and far.hooked is none
}

test "a slack chain pulls nothing, and nor does one that's been let go" {
  var fleet = facing_wreck(9)
  fleet.hook()
  fleet.run(all_of(causeway), Order { throttle: -1 }, 20)
  fleet.unhook()
  fleet.run(all_of(causeway), Order { throttle: -1 }, 100)
  expect fleet.machines[0].pose.at == vec2(60, 30)
}

test "ground that carries a machine may still give too little grip to tow" {
  var fleet = facing_wreck(14)
  fleet.hook()
  fleet.run(all_of(Cell { ..causeway, churn: 7500 }), Order { throttle: -1 }, 60)
  expect fleet.machines[1].gait == :spinning and fleet.machines[1].sinkage == 0
  expect fleet.machines[0].pose.at == vec2(60, 30)
}

test "a tractor that sinks drops its chain" {
  var fleet = facing_wreck(14)
  fleet.hook()
  fleet.run(yard_and(bog), Order { throttle: -1 }, 200)
  expect fleet.duties == [:sunk, :sunk, :working, :parked] and fleet.hooked is none
}

test "a wreck that's towed over the line is rescued, and drives home around the others" {
  earth = all_of(causeway)
  var fleet = facing_wreck(14)
  fleet.hook()
  for _ in 0..900 {
    if fleet.duties[0] != :sunk { break }
    fleet.step(earth, reverse_to(fleet.machines[1].pose, vec2(0, 30)))
    expect (fleet.machines[0].pose.at - fleet.machines[1].pose.at).length() < 14.2
  }

  expect fleet.rescue_list().is_empty() and fleet.hooked is none
  expect yard.safe_line - 1 < fleet.machines[0].pose.at.x < yard.safe_line

  for _ in 0..900 {
    fleet.step(earth, Order {})
    expect fleet.others(0)
      .all(other => (other - fleet.machines[0].pose.at).length() > clearance - 0.3)
  }

  expect fleet.duties[0] == :parked
  expect (fleet.machines[0].pose.at - yard.bay(0).at).length() < 1
}

test "a rescued machine parks where it is, if there's a pit on its way home" {
  earth =
    Earth(List.filled_by(cell_count, cell => if 12 < center_of(cell).y < 20 { bog } else { bank }))
  var fleet = Fleet([Pose { at: vec2(30, 40) }])
  fleet.machines[0] = Machine(0, fleet.machines[0].pose)
  fleet.run(earth, Order {}, 900)
  expect fleet.duties[0] == :parked and fleet.machines[0].sinkage == 0
  expect 20 < fleet.machines[0].pose.at.y < 26
}

import random { Rng }
import ./cell { Cell }
import ./grid { cell_count, center_of, site_size }
import ./nature
import ./room { clearance }
import ./samples { all_of, bank, bog, causeway }
import ./steering { drive_to, reverse_to }
import ./tracks { churn_under }
import ./weather { weather_at }

// The bank ends at y = 12, so a machine that leaves its bay soon meets `beyond`.
fn yard_and(beyond: Cell) -> Earth {
  Earth(List.filled_by(cell_count, cell => if center_of(cell).y < 12 { bank } else { beyond }))
}

fn Fleet.run(edit self, earth: Earth, order: Order, ticks: Int) {
  for _ in 0..ticks { @step(earth, order) }
}

// Machine 1 faces the wreck from this far to its west.
fn facing_wreck(distance: F32) -> Fleet {
  var fleet = Fleet([Pose { at: vec2(60, 30) }])
  fleet.machines[1] = Machine(1, Pose { at: vec2(60 - distance, 30) })
  fleet
}

test "the first machine that's not sunk is the one that's driven" {
  var fleet = Fleet([Pose { at: vec2(60, 30) }])
  expect fleet.duties == [:sunk, :working, :parked, :parked]

  fleet.run(all_of(bank), Order { throttle: 1 }, 60)
  expect fleet.machines.map(machine => machine.gait) == [:resting, :driving, :resting, :resting]
}

test "each machine that sinks joins the rescue list, until there's nobody left" {
  var fleet = Fleet([Pose { at: vec2(60, 30) }])
  for sunk in 2..=4 {
    while fleet.rescue_list().size < sunk { fleet.step(yard_and(bog), Order { throttle: 1 }) }
    expect fleet.driver == MachineId.of(sunk)
  }
}

test "the chain only reaches so far" {
  var near = facing_wreck(16), far = facing_wreck(16.1)
  near.hook()
  far.hook()
  expect near.hooked == 0 and far.hooked is none
}

test "a slack chain pulls nothing, and nor does one that's been let go" {
  var fleet = facing_wreck(9)
  fleet.hook()
  fleet.run(all_of(causeway), Order { throttle: -1 }, 20)
  fleet.unhook()
  fleet.run(all_of(causeway), Order { throttle: -1 }, 100)
  expect fleet.machines[0].pose.at == vec2(60, 30)
}

test "ground that carries a machine may still give too little grip to tow" {
  var fleet = facing_wreck(14)
  fleet.hook()
  fleet.run(all_of(Cell { ..causeway, churn: 7500 }), Order { throttle: -1 }, 60)
  expect fleet.machines[1].gait == :spinning and fleet.machines[1].sinkage == 0
  expect fleet.machines[0].pose.at == vec2(60, 30)
}

test "a tractor that sinks drops its chain" {
  var fleet = facing_wreck(14)
  fleet.hook()
  fleet.run(yard_and(bog), Order { throttle: -1 }, 200)
  expect fleet.duties == [:sunk, :sunk, :working, :parked] and fleet.hooked is none
}

test "a wreck that's towed over the line is rescued, and drives home around the others" {
  earth = all_of(causeway)
  var fleet = facing_wreck(14)
  fleet.hook()
  for _ in 0..900 {
    if fleet.duties[0] != :sunk { break }
    fleet.step(earth, reverse_to(fleet.machines[1].pose, vec2(0, 30)))
    expect (fleet.machines[0].pose.at - fleet.machines[1].pose.at).length() < 14.2
  }

  expect fleet.rescue_list().is_empty() and fleet.hooked is none
  expect yard.safe_line - 1 < fleet.machines[0].pose.at.x < yard.safe_line

  for _ in 0..900 {
    fleet.step(earth, Order {})
    expect fleet.room_for(0).others
      .all(other => (other - fleet.machines[0].pose.at).length() > clearance - 0.3)
  }

  expect fleet.duties[0] == :parked
  expect (fleet.machines[0].pose.at - yard.bay(0).at).length() < 1
}

test "a rescued machine parks where it is, if there's a pit on its way home" {
  earth =
    Earth(List.filled_by(cell_count, cell => if 12 < center_of(cell).y < 20 { bog } else { bank }))
  var fleet = Fleet([Pose { at: vec2(30, 40) }])
  fleet.machines[0] = Machine(0, fleet.machines[0].pose)
  fleet.run(earth, Order {}, 900)
  expect fleet.duties[0] == :parked and fleet.machines[0].sinkage == 0
  expect 20 < fleet.machines[0].pose.at.y < 26
}

fn Fleet.place(self, id: MachineId) -> Vec2 { @machines[id].pose.at }

fn Fleet.least_gap(self) -> F32 {
  var least = site_size.x
  for a in 0..fleet_size {
    for b in 0..a { least = min(least, (@place(a) - @place(b)).length()) }
  }

  least
}

fn up_to(edit rng: Rng, most: F32) -> F32 { F32(rng.float()) * most }

// Crowds all four machines into a corner of the site, and gives each of the last three one of the
// `duties`. The first is driven.
fn huddle(edit rng: Rng, duties: [Duty]) -> Fleet {
  corner = vec2(3.7 + 76 * F32(rng.below(2)), 3.7 + 32 * F32(rng.below(2)))
  var fleet = Fleet([])
  loop {
    for id in 0..fleet_size {
      at = corner + vec2(up_to(edit rng, 20), up_to(edit rng, 20))
      if id > 0 { fleet.duties[id] = duties[rng.below(duties.size)] }
      sinkage = if fleet.duties[id] == :sunk { deepest } else { 0 }
      fleet.machines[id] = Machine(id, Pose { at, heading: up_to(edit rng, 6.28) }, sinkage)
    }

    if fleet.least_gap() >= 7 { return fleet }
  }
}

// A place to make for, at or beyond one of the machines.
fn target_among(edit rng: Rng, fleet: Fleet) -> Vec2 {
  fleet.place(rng.below(fleet_size)) + vec2(up_to(edit rng, 40), up_to(edit rng, 40)) - 20
}

test "however a crowd is driven, nobody overlaps or is shoved, and the chain holds" (seed: u64) {
  earth = all_of(causeway)
  var rng = random.new(seed)
  var fleet = huddle(edit rng, [:parked, :sunk, :returning])
  for _ in 0..8 {
    (target, is_backing) = (target_among(edit rng, fleet), rng.below(2) == 0)
    if rng.below(3) == 0 { fleet.unhook() } else { fleet.hook() }
    for _ in 0..200 {
      before = copy fleet
      pose = before.machines[0].pose
      fleet.step(earth, if is_backing { reverse_to(pose, target) } else { drive_to(pose, target) })
      expect fleet.least_gap() >= 7
      if fleet.hooked is some(wreck) { expect (fleet.place(0) - fleet.place(wreck)).length() <= 16 }
      for id, machine in fleet.machines {
        expect 3.7 <= machine.pose.at.x <= 100.3 and 3.7 <= machine.pose.at.y <= 56.3
        if machine.levers.throttle == 0 and before.hooked != id {
          expect machine.pose.at == before.place(id)
        }
      }
    }
  }
}

test "wherever a machine has got to in a crowd, it can leave by the way that it came" (seed: u64) {
  earth = all_of(causeway)
  var rng = random.new(seed)
  var fleet = huddle(edit rng, [:parked, :sunk]), trail = [fleet.place(0)].list()
  for _ in 0..4 {
    target = target_among(edit rng, fleet)
    for _ in 0..30 {
      for _ in 0..10 { fleet.step(earth, drive_to(fleet.machines[0].pose, target)) }
      trail.push(fleet.place(0))
    }
  }

  for mark in trail.reversed() {
    for _ in 0..600 {
      if (fleet.place(0) - mark).length() < 1 { break }
      fleet.step(earth, reverse_to(fleet.machines[0].pose, mark))
    }

    expect (fleet.place(0) - mark).length() < 1
  }
}

// The first wreck is caught behind the other two, and is on the fourth machine's chain.
fn with_caught_wreck() -> Fleet {
  var fleet = Fleet([vec2(60, 30), vec2(53.5, 26.2), vec2(53.5, 33.8)].map(at => Pose { at }))
  fleet.machines[3] = Machine(3, Pose { at: vec2(46, 30) })
  fleet.hooked = 0
  fleet
}

test "a wreck that can't follow holds the tractor back, until it's unhooked" {
  earth = all_of(causeway)
  var fleet = with_caught_wreck()
  for _ in 0..420 {
    fleet.step(earth, Order { throttle: -1 })
    expect (fleet.place(3) - fleet.place(0)).length() <= 16
    expect fleet.hooked == 0 and fleet.least_gap() >= 7
  }

  expect (fleet.place(0) - vec2(60, 30)).length() < 1
  expect fleet.place(1) == vec2(53.5, 26.2) and fleet.place(2) == vec2(53.5, 33.8)

  fleet.unhook()
  fleet.run(earth, Order { throttle: -1 }, 120)
  expect fleet.place(3).x < 27
}

test "a wreck that's free to follow is towed, from anywhere that it can be hooked" {
  var fleet = facing_wreck(each(7, 13, 15.9, 16))
  fleet.hook()
  fleet.run(all_of(causeway), Order { throttle: -1 }, 180)
  expect fleet.place(0).x < 50 and (fleet.place(1) - fleet.place(0)).length() < 13.5
}

test "a tractor that's held back can still drive toward the wreck" {
  earth = all_of(causeway)
  var fleet = with_caught_wreck()
  fleet.run(earth, Order { throttle: -1 }, 200)
  expect (fleet.place(3) - fleet.place(0)).length() > 15.8

  fleet.run(earth, Order { throttle: 1 }, 60)
  expect (fleet.place(3) - fleet.place(0)).length() < 13 and fleet.hooked == 0
}

test "a wreck that's slow to get around another holds the tractor back only until it's past" {
  var fleet = Fleet([Pose { at: vec2(60, 30) }, Pose { at: vec2(52.5, 30.5) }])
  fleet.machines[2] = Machine(2, Pose { at: vec2(45, 30) })
  fleet.hooked = 0
  var longest: F32 = 0
  for _ in 0..600 {
    fleet.step(all_of(causeway), Order { throttle: -1 })
    if fleet.hooked == 0 {
      longest = max(longest, (fleet.place(2) - fleet.place(0)).length())
    }
  }

  expect 15.8 < longest <= 16 and fleet.duties[0] != :sunk
}

// The driver stands between it and the fence, on its apron, and in its bay.
test "a rescued machine that's held up doesn't dig itself in, and goes home once it can" {
  var earth = all_of(bank), fleet = Fleet([Pose { at: vec2(3.7, 32), heading: -1.57 }])
  fleet.machines[0] = Machine(0, fleet.machines[0].pose)
  fleet.machines[1] = Machine(1, Pose { at: each(vec2(9, 22), vec2(5, 13.5), vec2(5, 4.5)) })

  // This is long enough for a shower to come and go.
  for tick in 0..150 * 60 {
    fleet.step(earth, Order {})
    churn_under(edit earth, fleet.machines[0])
    nature.tend(edit earth, tick, weather_at(tick))
    expect fleet.machines[0].sinkage == 0
  }

  expect (fleet.place(0) - yard.bay(0).at).length() > 5
  fleet.machines[1] = Machine(1, Pose { at: vec2(30, 30) })
  fleet.run(earth, Order {}, 900)
  expect fleet.duties[0] == :parked and (fleet.place(0) - yard.bay(0).at).length() < 1.5
}

test "however a crowd gets in each other's way, nobody sinks in the bank going home" (seed: u64) {
  // The bank is this wet in a shower, and then it can be churned until it won't carry a machine.
  var earth = all_of(Cell { ..bank, water: 26 }), rng = random.new(seed)
  var fleet = huddle(edit rng, [:parked, :returning])
  for _ in 0..2000 {
    fleet.step(earth, Order {})
    for machine in fleet.machines {
      churn_under(edit earth, machine)
      expect machine.sinkage == 0
    }
  }
}

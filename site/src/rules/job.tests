import shading { vec2 }
import ./cell { Soil }
import ./forces { bearing, weight }
import ./grid { ticks_a_second }
import ./machine { BladeSetting }
import ./steering { drive_to }

test "a site begins with its wrecks in the bog, and the other machines on firm ground" {
  job = Job(each(1, 2, 3, 4, 5, 6, 7, 8, 9, 1000, 123_456_789))
  expect job.outcome() == :under_way
  expect job.fleet.rescue_list().size == (if job.number % 3 == 0 { 2 } else { 1 })
  expect job.fleet.in_reach() is none
  for machine in job.fleet.machines {
    is_sunk = job.fleet.duties[machine.id] == :sunk
    expect (bearing(job.earth, machine.pose) < weight) == is_sunk
  }
}

// From site 6 on, the layouts repeat every 3000 sites.
test "every site begins with its machines clear of each other" {
  for number in 1..=3005 { expect Fleet(Layout(number).wrecks).driver is not none }
}

test "driving straight at the wreck sinks one machine after another" {
  var job = Job(1)
  for _ in 0..90 * ticks_a_second {
    machine = job.fleet.driven() else break
    target = if machine.pose.at.y < 12 { machine.pose.at + vec2(0, 9) } else { vec2(100, 14) }
    job.step(drive_to(machine.pose, target))
  }

  expect job.outcome() == :all_sunk
}

test "a machine that strays off the bank churns the bog, and squeezes it into ridges" {
  var job = Job(1)
  while job.fleet.driver == 1 {
    pose = job.fleet.machines[1].pose
    job.step(drive_to(pose, if pose.at.y < 12 { pose.at + vec2(0, 9) } else { vec2(100, 14) }))
  }

  (before, after, grave) = (Job(1).earth.cells, job.earth.cells, job.fleet.machines[1].pose)
  (rut, ridge) = (grave.cell_under(vec2(0, 1.8)), grave.cell_under(vec2(0, 4)))
  expect after[rut].is_slurry() and after[rut].height() < before[rut].height() - 100
  expect after[ridge].height() > before[ridge].height() + 100
}

fn counted(job: Job) -> Soil {
  all = job.earth.cells.map(cell => cell.soil) + job.earth.blades
  Soil { clay: all.sum(soil => soil.clay), gravel: all.sum(soil => soil.gravel) }
}

test "however it's driven, no soil is made or lost" (moves: [(i8, i8, u8); 10]) {
  var job = Job(1)
  before = counted(job)
  for (throttle, steer, setting) in moves {
    blade = BladeSetting.all[setting % 3]
    for _ in 0..30 {
      job.step(Order { throttle: F32(throttle), steer: F32(steer), blade })
    }
  }

  expect counted(job) == before
}

// Watches a tick for what the claims leave out. It has its own geometry, in F64s, since no proof
// here knows what a sine is.
import ../rules/cell { Soil }
import ../rules/fleet { Fleet }
import ../rules/job { Job }
import ../rules/machine { Machine }

// Rounding to F32s shifts a place by less than this.
const slack = 0.0001

fn distance(machine: Machine, x: F64, y: F64) -> F64 {
  (F64(machine.pose.at.x) - x).hypot(F64(machine.pose.at.y) - y)
}

fn gap(a: Machine, b: Machine) -> F64 { distance(a, F64(b.pose.at.x), F64(b.pose.at.y)) }

// How far a machine has gone ahead, and how far to its right.
fn step_of(before: Machine, after: Machine) -> (F64, F64) {
  (x, y) = (F64(after.pose.at.x - before.pose.at.x), F64(after.pose.at.y - before.pose.at.y))
  heading = F64(before.pose.heading)
  (x * heading.cos() + y * heading.sin(), y * heading.cos() - x * heading.sin())
}

// Whether it's clear of the fence, the other machines and the end of the chain.
fn is_in_the_open(fleet: Fleet, machine: Machine) -> Bool {
  4 < machine.pose.at.x < 100 and 4 < machine.pose.at.y < 56 and fleet.machines.all(other => {
    other.id == machine.id
      or (gap(machine, other) > 7.7 and (fleet.hooked != other.id or gap(machine, other) < 15.7))
  })
}

pub fn expect_fair_moves(before: Fleet, after: Fleet) {
  for id, was in before.machines {
    now = after.machines[id]
    (ahead, aside) = step_of(was, now)
    (throttle, steer) = (F64(now.levers.throttle), F64(now.levers.steer))
    if now.gait == :driving {
      // At most 0.17 cells and 0.026 radians a tick, and the way that the levers say. Slipping
      // tracks lose up to 62% of that.
      turn = F64(now.pose.heading - was.pose.heading)
      expect is_share(turn, steer * 0.026)
      expect gap(was, now) <= throttle.abs() * 0.17 + slack and ahead * throttle >= -slack
      if is_in_the_open(before, was) {
        expect is_share(ahead, throttle * 0.17) and aside.abs() <= slack
      }
    }

    if now.gait == :dragged {
      tractor = after.machines[before.driver else panic("a wreck was dragged by nobody")]
      expect tractor.gait == :driving and gap(now, tractor) <= gap(was, tractor) + slack
      expect gap(now, tractor) >= min(13.0, gap(was, tractor)) - slack
    }
  }
}

fn is_share(actual: F64, most: F64) -> Bool {
  min(0.38 * most, most) - slack <= actual <= max(0.38 * most, most) + slack
}

fn soil_in(job: Job) -> Soil {
  all = job.earth.cells.map(cell => cell.soil) + job.earth.blades
  Soil { clay: all.sum(soil => soil.clay), gravel: all.sum(soil => soil.gravel) }
}

// No soil is made or lost, and on gentle ground it only moves within eight cells of a machine.
pub fn expect_fair_ground(before: Job, after: Job) {
  expect soil_in(after) == soil_in(before)
  for k, cell in before.earth.cells {
    if after.earth.cells[k].soil == cell.soil { continue }
    is_steep = [k - 1, k + 1, k - 104, k + 104]
      .filter_map(near => before.earth.cells.get(near))
      .any(other => (other.height() - cell.height()).abs() > 190)
    (x, y) = (F64(k % 104) + 0.5, F64(k / 104) + 0.5)
    expect is_steep or after.fleet.machines.any(machine => distance(machine, x, y) < 8)
  }
}

// What a machine's tracks do to the ground: they churn it, and squeeze it out sideways.
import shading { Vec2, sign, vec2 }
import ./cell { Cell, Soil, full_cover, soaked }
import ./earth { Earth }
import ./forces { bearing, deepest, weight }
import ./grid { cell_count }
import ./laws {
  Pad, cell_beneath, cell_beside, is_beneath, is_beside, is_too_heavy, strength_of,
  unchurned_strength,
}
import ./machine { Machine }
import ./pose { Pose, pad_count, pad_offset }

// Wet clay churns easily, and gravel protects it.
fn softness(cell: Cell) -> Size {
  exposed = full_cover - min(cell.soil.gravel, full_cover)
  6 + min(cell.water, soaked) * (exposed + 30) / 800
}

fn roughness(machine: Machine) -> Size {
  if machine.gait == :spinning { return 5 }
  if machine.levers.steer.abs() > 0.6 { 2 } else { 1 }
}

// Slurry has lost half of its strength, and can lose no more.
pub spec fn is_weakened(before: Cell, after: Cell) -> Bool {
  strength_of(after) < strength_of(before) or 2 * strength_of(after) == unchurned_strength(after)
}

pub fn churn_under(edit earth: Earth, machine: Machine) {
  claim never panics
  claim terminates
  claim earth.supply == old earth.supply and earth.blades == old earth.blades

  // Churning moves no soil, and only happens beneath tracks that move.
  claim every k, before in old earth.cells {
    earth.cells[k] == Cell { ..before, churn: earth.cells[k].churn }
      and (earth.cells[k] == before or (machine.gait != :resting and is_beneath(machine.pose, k)))
  }

  // Tracks that move weaken every cell beneath them, unless it's already slurry.
  claim if machine.gait != :resting {
    every pad in 0..20 {
      cell = cell_beneath(machine.pose, pad)
      is_weakened((old earth.cells)[cell], earth.cells[cell])
    }
  }

  claim every k, before in old earth.cells { strength_of(earth.cells[k]) <= strength_of(before) }

  // They never undo any wear, so a cell is no stronger for them later, when it's dry or covered.
  claim every k, before in old earth.cells { earth.cells[k].churn >= before.churn }

  if machine.gait == :resting { return }
  footprint = machine.pose.footprint()
  for pad, cell in footprint {
    invariant every k, now in earth.cells { now.strength() <= (old earth.cells)[k].strength() }
    invariant every done in footprint[..pad] {
      (old earth.cells)[done].is_slurry()
        or earth.cells[done].strength() < (old earth.cells)[done].strength()
    }

    earth.churn(cell, softness(earth.cells[cell]) * roughness(machine))
  }
}

// Ground only gives way under a machine that's driving, or that has sunk, but not to its belly.
pub spec fn may_press(machine: Machine) -> Bool {
  machine.gait == :driving or 0 < machine.sinkage < 600
}

// It stops giving way when the machine comes to rest on what carries it.
spec fn is_pressing(earth: Earth, machine: Machine) -> Bool {
  may_press(machine) and (machine.gait != :resting or is_too_heavy(earth, machine.pose))
}

spec fn is_overloaded(cell: Cell) -> Bool { strength_of(cell) < 200_000 / 20 }

// Only clay moves. It only leaves an overloaded cell beneath a pad, and only for that pad's ridge.
spec fn only_squeezes(before: [Cell], after: [Cell], pose: Pose) -> Bool {
  before.size == cell_count and after.size == cell_count and every k, cell in after {
    was = before[k]
    cell == Cell { ..was, soil: Soil { ..was.soil, clay: cell.soil.clay } }
      and (cell.soil.clay >= was.soil.clay or (is_beneath(pose, k) and is_overloaded(was)))
      and (cell.soil.clay <= was.soil.clay or any pad in 0..20 {
        k == cell_beside(pose, pad) and is_overloaded(before[cell_beneath(pose, pad)])
      })
  }
}

// An overloaded cell with clay to spare gets lower, and its ridge higher. A machine that stands
// askew can have one cell serve as both, and that one may go either way.
spec fn gives_way(before: [Cell], after: [Cell], pose: Pose, pad: Pad) -> Bool {
  require before.size == cell_count and after.size == cell_count

  (rut, ridge) = (cell_beneath(pose, pad), cell_beside(pose, pad))
  if is_overloaded(before[rut]) and before[rut].soil.clay >= 100 and rut != ridge {
    (after[rut].soil.clay < before[rut].soil.clay or is_beside(pose, rut))
      and (after[ridge].soil.clay > before[ridge].soil.clay or is_beneath(pose, ridge))
  } else {
    true
  }
}

// Wherever a pad is too heavy for its cell, clay oozes out into a ridge beside the track.
pub fn squeeze_under(edit earth: Earth, machine: Machine) {
  spec before = old earth.cells
  spec pose = machine.pose

  claim never panics
  claim terminates
  claim earth.supply == old earth.supply and earth.blades == old earth.blades
  claim is_pressing(old earth, machine) or earth.cells == before
  claim only_squeezes(before, earth.cells, pose)
  claim if is_pressing(old earth, machine) {
    every pad in 0..20 { gives_way(before, earth.cells, pose, pad) }
  }

  is_settling = 0 < machine.sinkage < deepest
  if machine.gait != :driving and not is_settling { return }
  if machine.gait == :resting and bearing(earth, machine.pose) >= weight { return }
  prove every pad in 0..20 { identical(pad_offset(pad), laws.pad_place(pad)) }
  prove every pad in 0..20 { identical(ridge_offset(pad), laws.ridge_place(pad)) }
  for pad in 0..pad_count {
    invariant only_squeezes(before, earth.cells, pose)
    invariant every k, cell in earth.cells { cell.soil.clay >= before[k].soil.clay - 5 * pad }
    invariant every done in 0..pad { gives_way(before, earth.cells, pose, done) }

    rut = machine.pose.cell_under(pad_offset(pad))
    ridge = machine.pose.cell_under(ridge_offset(pad))
    prove rut == cell_beneath(pose, pad) and ridge == cell_beside(pose, pad)
    earth.squeeze(rut, ridge, weight / pad_count)
  }
}

fn ridge_offset(pad: Int) -> Vec2 {
  offset = pad_offset(pad)
  offset + vec2(0, sign(offset.y) * 1.9)
}

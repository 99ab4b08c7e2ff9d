// What a blade does. It holds a set height, so it shaves whatever stands above that and fills
// whatever lies below. All the while, some of its load spills off both ends.
import shading { Vec2, vec2 }
import ./cell { Soil }
import ./earth { Earth }
import ./forces { grip, rolling_drag, soil_drag }
import ./grid { cell_count }
import ./laws {
  Point, cell_at_edge, cell_past_edge, force_to_drive, grip_on, is_at_blade, is_past_an_end,
}
import ./machine { BladeSetting, Machine }

// The height of the bank, and so of a causeway that's pushed out from it.
pub const grade = 1200

pub const capacity = 10_000

// How far the cutting edge is ahead of the machine's center, and how far it reaches to each side.
pub const edge_ahead: F32 = 3.9
pub const half_width: F32 = 3.2

const edge_points = 8

// The most that one point of the edge cuts or drops in a tick.
const bite = 110
const drop = 70

fn edge_offset(point: Int) -> Vec2 {
  vec2(edge_ahead, (F32(point) / (edge_points - 1) * 2 - 1) * (half_width - 0.2))
}

fn height_of(setting: BladeSetting) -> Int {
  if setting == :digging { grade - 160 } else { grade }
}

// The most that a blade will gather. It leaves a tenth of the grip to spare.
fn fullest(earth: Earth, machine: Machine) -> Int {
  spare = grip(earth, machine.pose) * 9 / 10 - rolling_drag(machine.sinkage)
  min(spare / soil_drag, capacity)
}

// A machine is backing whenever its throttle is astern, even if something holds it where it is.
pub spec fn is_pushing(machine: Machine) -> Bool {
  machine.gait == :driving and machine.levers.throttle >= 0 and machine.levers.blade != :raised
}

// Whether there's no more clay than there was, and no more gravel.
pub spec fn has_not_grown(before: Soil, after: Soil) -> Bool {
  after.clay <= before.clay and after.gravel <= before.gravel
}

// Soil only passes between this machine's blade and the cells that it's over.
spec fn stays_at_blade(before: Earth, after: Earth, machine: Machine) -> Bool {
  after.supply == before.supply
    and every id, blade in after.blades { id == machine.id or blade == before.blades[id] }
    and every k, cell in after.cells { cell == before.cells[k] or is_at_blade(machine.pose, k) }
}

spec fn level_of(machine: Machine) -> Int {
  if machine.levers.blade == :digging { 1040 } else { 1200 }
}

// The most that the whole edge cuts in a tick.
const full_bite = 880

// A blade with room for a full bite cuts what stands above it, though its own spill may land there.
spec fn cuts(before: Earth, after: Earth, machine: Machine, point: Point) -> Bool {
  cell = cell_at_edge(machine.pose, point)
  load = before.load(machine.id) + full_bite
  has_room = load <= 10_000
    and force_to_drive(machine.sinkage, load) <= grip_on(before, machine.pose) * 9 / 10
  if has_room and before.cells[cell].height() > level_of(machine) {
    after.cells[cell].height() < before.cells[cell].height() or is_past_an_end(machine.pose, cell)
  } else {
    true
  }
}

// It leaves no hollow under its edge, unless it has all but run out.
spec fn fills(after: Earth, machine: Machine, point: Point) -> Bool {
  after.cells[cell_at_edge(machine.pose, point)].height() >= level_of(machine)
    or after.load(machine.id) <= full_bite
}

// A load of 1100 or more spills off each end, unless there's a windrow there to hold it in.
spec fn spills(before: Earth, after: Earth, machine: Machine) -> Bool {
  load = after.load(machine.id)
  every cell in 0..cell_count {
    if is_past_an_end(machine.pose, cell) and load >= 1100 {
      height = after.cells[cell].height()
      height > min(before.cells[cell].height(), level_of(machine))
    }
  }
}

// It never cuts below its own height.
spec fn keeps_to_its_level(before: Earth, after: Earth, machine: Machine) -> Bool {
  every k, cell in after.cells {
    cell.height() >= min(before.cells[k].height(), level_of(machine))
  }
}

pub fn work_blade(edit earth: Earth, machine: Machine) {
  claim never panics
  claim terminates
  claim stays_at_blade(old earth, earth, machine)

  // Only a blade that's pushing picks anything up.
  claim if not is_pushing(machine) {
    has_not_grown((old earth).blades[machine.id], earth.blades[machine.id])
      and ((old earth).load(machine.id) > 0 or earth.cells == old earth.cells)
  }

  // A blade never gathers more than it holds, or than its tracks can push.
  claim if earth.load(machine.id) > old earth.load(machine.id) {
    earth.load(machine.id) <= 10_000
      and force_to_drive(machine.sinkage, earth.load(machine.id))
        <= grip_on(old earth, machine.pose)
  }

  claim if is_pushing(machine) {
    every point in 0..8 {
      cuts(old earth, earth, machine, point) and fills(earth, machine, point)
    }
      and spills(old earth, earth, machine)
      and keeps_to_its_level(old earth, earth, machine)
  }

  // One that's down and at rest keeps its load. Otherwise it drops 560 units a tick.
  claim if not is_pushing(machine) {
    is_holding = machine.gait == :resting and machine.levers.blade != :raised
    earth.load(machine.id)
      == max((old earth).load(machine.id) - if is_holding { 0 } else { 560 }, 0)
  }

  is_down = machine.levers.blade != :raised
  match machine.gait {
    :resting if is_down => {}
    :driving if is_down and machine.levers.throttle >= 0 => push(edit earth, machine)
    else => let_fall(edit earth, machine)
  }
}

fn push(edit earth: Earth, machine: Machine) {
  claim stays_at_blade(old earth, earth, machine)
  claim every point in 0..8 { cuts(old earth, earth, machine, point) }
  claim every point in 0..8 { fills(earth, machine, point) }
  claim spills(old earth, earth, machine)
  claim keeps_to_its_level(old earth, earth, machine)

  level = height_of(machine.levers.blade)
  limit = fullest(earth, machine)
  for point in 0..edge_points {
    // Each point of the edge brings its own cell toward the level, and leaves the rest alone.
    invariant stays_at_blade(old earth, earth, machine)
    invariant keeps_to_its_level(old earth, earth, machine)
    invariant earth.load(machine.id) <= (old earth).load(machine.id) + bite * point
    invariant every k, cell in earth.cells {
      cell.height() <= max((old earth.cells)[k].height(), level)
    }

    // So a cell that has been cut stays cut, and one that has been filled stays filled.
    invariant every done in 0..point { cuts(old earth, earth, machine, done) }
    invariant earth.load(machine.id) <= bite * point or every done in 0..point {
      earth.cells[cell_at_edge(machine.pose, done)].height() >= level
    }

    cell = machine.pose.cell_under(edge_offset(point))
    prove cell == cell_at_edge(machine.pose, point)
    above = earth.cells[cell].height() - level
    room = max(limit - earth.load(machine.id), 0)
    if above > 0 {
      earth.scoop(cell, machine.id, min(min(above, bite), room))
    } else {
      earth.tip(machine.id, cell, -above)
    }
  }

  spill(edit earth, machine, -1, level)
  spill(edit earth, machine, 1, level)
}

// A fuller blade spills faster. The spill builds a windrow, which holds the next load in.
fn spill(edit earth: Earth, machine: Machine, side: F32, level: Int) {
  cell = machine.pose.cell_under(vec2(edge_ahead, side * (half_width + 0.7)))
  load = earth.load(machine.id)
  if earth.cells[cell].height() < level + load / 50 { earth.tip(machine.id, cell, load / 1100) }
}

// A blade that's raised, stalled or backing away leaves its load in a pile.
fn let_fall(edit earth: Earth, machine: Machine) {
  claim stays_at_blade(old earth, earth, machine)
  claim (old earth).load(machine.id) > 0 or earth.cells == old earth.cells
  claim has_not_grown((old earth).blades[machine.id], earth.blades[machine.id])

  for point in 0..edge_points {
    invariant stays_at_blade(old earth, earth, machine)

    cell = machine.pose.cell_under(edge_offset(point) + vec2(1, 0))
    prove cell == cell_past_edge(machine.pose, point)
    earth.tip(machine.id, cell, drop)
  }
}

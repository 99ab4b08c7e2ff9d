// What a blade does. It holds a set height, so it shaves whatever stands above that and fills
// whatever lies below. All the while, some of its load spills off both ends.
import shading { Vec2, vec2 }
import ./cell { Soil }
import ./earth { Earth }
import ./forces { grip, rolling_drag, soil_drag }
import ./laws { cell_at_edge, cell_past_edge, is_at_blade }
import ./machine { BladeSetting, Machine }

// The height of the bank, and so of a causeway that's pushed out from it.
pub const grade = 1200

pub const capacity = 10_000

// How far the cutting edge is ahead of the machine's center, and how far it reaches to each side.
pub const edge_ahead: F32 = 3.9
pub const half_width: F32 = 3.2

const edge_points = 8

// The most that one point of the edge cuts or drops in a tick.
const bite = 110
const drop = 70

fn edge_offset(point: Int) -> Vec2 {
  vec2(edge_ahead, (F32(point) / (edge_points - 1) * 2 - 1) * (half_width - 0.2))
}

fn height_of(setting: BladeSetting) -> Int {
  if setting == :digging { grade - 160 } else { grade }
}

// The most that a blade will gather. It leaves a tenth of the grip to spare.
fn fullest(earth: Earth, machine: Machine) -> Int {
  spare = grip(earth, machine.pose) * 9 / 10 - rolling_drag(machine.sinkage)
  min(spare / soil_drag, capacity)
}

pub spec fn is_pushing(machine: Machine) -> Bool {
  machine.gait == :driving and machine.travel >= 0 and machine.levers.blade != :raised
}

// Whether there's no more clay than there was, and no more gravel.
pub spec fn has_not_grown(before: Soil, after: Soil) -> Bool {
  after.clay <= before.clay and after.gravel <= before.gravel
}

// Soil only passes between this machine's blade and the cells that it's over.
spec fn stays_at_blade(before: Earth, after: Earth, machine: Machine) -> Bool {
  after.supply == before.supply
    and every id, blade in after.blades { id == machine.id or blade == before.blades[id] }
    and every k, cell in after.cells { cell == before.cells[k] or is_at_blade(machine.pose, k) }
}

pub fn work_blade(edit earth: Earth, machine: Machine) {
  claim stays_at_blade(old earth, earth, machine)

  // Only a blade that's pushing picks anything up.
  claim if not is_pushing(machine) {
    has_not_grown((old earth).blades[machine.id], earth.blades[machine.id])
      and ((old earth).load(machine.id) > 0 or earth.cells == old earth.cells)
  }

  // A blade never gathers more than it holds, or than its tracks can push.
  claim if earth.load(machine.id) > old earth.load(machine.id) {
    earth.load(machine.id) <= capacity
      and machine.resistance(earth) <= grip(old earth, machine.pose)
  }

  is_down = machine.levers.blade != :raised
  match machine.gait {
    :resting if is_down => {}
    :driving if is_down and machine.travel >= 0 => push(edit earth, machine)
    else => let_fall(edit earth, machine)
  }
}

fn push(edit earth: Earth, machine: Machine) {
  claim stays_at_blade(old earth, earth, machine)

  level = height_of(machine.levers.blade)
  limit = fullest(earth, machine)
  for point in 0..edge_points {
    invariant stays_at_blade(old earth, earth, machine)

    cell = machine.pose.cell_under(edge_offset(point))
    prove cell == cell_at_edge(machine.pose, point)
    above = earth.cells[cell].height() - level
    room = max(limit - earth.load(machine.id), 0)
    if above > 0 {
      earth.scoop(cell, machine.id, min(min(above, bite), room))
    } else {
      earth.tip(machine.id, cell, -above)
    }
  }

  spill(edit earth, machine, -1, level)
  spill(edit earth, machine, 1, level)
}

// A fuller blade spills faster. The spill builds a windrow, which holds the next load in.
fn spill(edit earth: Earth, machine: Machine, side: F32, level: Int) {
  cell = machine.pose.cell_under(vec2(edge_ahead, side * (half_width + 0.7)))
  load = earth.load(machine.id)
  if earth.cells[cell].height() < level + load / 50 { earth.tip(machine.id, cell, load / 1100) }
}

// A blade that's raised, stalled or backing away leaves its load in a pile.
fn let_fall(edit earth: Earth, machine: Machine) {
  claim stays_at_blade(old earth, earth, machine)
  claim (old earth).load(machine.id) > 0 or earth.cells == old earth.cells
  claim has_not_grown((old earth).blades[machine.id], earth.blades[machine.id])

  for point in 0..edge_points {
    invariant stays_at_blade(old earth, earth, machine)

    cell = machine.pose.cell_under(edge_offset(point) + vec2(1, 0))
    prove cell == cell_past_edge(machine.pose, point)
    earth.tip(machine.id, cell, drop)
  }
}

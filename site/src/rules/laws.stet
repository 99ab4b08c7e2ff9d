// The numbers in README.md, stated a second time for the claims to judge the code by. Nothing here
// runs, and it shares no formula or constant with the code, so a slip in one can't change both.
import shading { Vec2, vec2 }
import ./cell { Cell }
import ./earth { Earth, MachineId }
import ./grid { CellId }
import ./pose { Pose }

// What a cell could carry if it had never been churned, in newtons.
pub spec fn unchurned_strength(cell: Cell) -> Int {
  clay = match cell.water {
    0..=100 => 22_000 - 170 * cell.water
    101..=300 => 6000 - 10 * cell.water
    else => 3000
  }

  clay + min(50 * cell.soil.gravel, 13_000)
}

pub spec fn strength_of(cell: Cell) -> Int {
  max(unchurned_strength(cell) - cell.churn, unchurned_strength(cell) / 2)
}

// The cell that's this far ahead of a machine's center, and this far to its right.
pub spec fn cell_by(pose: Pose, ahead: F32, right: F32) -> CellId {
  opaque

  x = pose.at.x + (ahead * pose.heading.cos() - right * pose.heading.sin())
  y = pose.at.y + (ahead * pose.heading.sin() + right * pose.heading.cos())
  104 * y.to_int_clamped(0, 59) + x.to_int_clamped(0, 103)
}

// A machine stands on four rows of five pads.
pub type Pad = Int where 0 <= it < 20

const along_track: [F32; 5] = [-2.2, -1.1, 0, 1.1, 2.2]
const across_tracks: [F32; 4] = [-1.45, -2.2, 1.45, 2.2]

pub spec fn pad_place(pad: Pad) -> Vec2 { vec2(along_track[pad % 5], across_tracks[pad / 5]) }

// A pad's ridge rises this far to the outside of it.
pub spec fn ridge_place(pad: Pad) -> Vec2 {
  across = across_tracks[pad / 5]
  vec2(along_track[pad % 5], if across < 0 { across - 1.9 } else { across + 1.9 })
}

pub spec fn cell_beneath(pose: Pose, pad: Pad) -> CellId {
  opaque

  cell_by(pose, pad_place(pad).x, pad_place(pad).y)
}

pub spec fn cell_beside(pose: Pose, pad: Pad) -> CellId {
  opaque

  cell_by(pose, ridge_place(pad).x, ridge_place(pad).y)
}

// A blade's edge works at eight points. It spills past each end, and drops its load just ahead.
pub type Point = Int where 0 <= it < 8

spec fn across_blade(point: Point) -> F32 { (F32(point) / 7 * 2 - 1) * 3 }

pub spec fn cell_at_edge(pose: Pose, point: Point) -> CellId {
  opaque

  cell_by(pose, 3.9, across_blade(point))
}

pub spec fn cell_past_edge(pose: Pose, point: Point) -> CellId {
  opaque

  cell_by(pose, 4.9, across_blade(point))
}

pub spec fn is_beneath(pose: Pose, cell: Int) -> Bool {
  any pad in 0..20 { cell == cell_beneath(pose, pad) }
}

pub spec fn is_beside(pose: Pose, cell: Int) -> Bool {
  any pad in 0..20 { cell == cell_beside(pose, pad) }
}

pub spec fn is_past_an_end(pose: Pose, cell: Int) -> Bool {
  cell == cell_by(pose, 3.9, -3.9) or cell == cell_by(pose, 3.9, 3.9)
}

pub spec fn is_at_blade(pose: Pose, cell: Int) -> Bool {
  is_past_an_end(pose, cell) or any point in 0..8 {
    cell == cell_at_edge(pose, point) or cell == cell_past_edge(pose, point)
  }
}

// Two cells that share a side. The east end of one row doesn't meet the west end of the next.
pub spec fn are_neighbors(a: Int, b: Int) -> Bool {
  (a - b).abs() == 104 or ((a - b).abs() == 1 and a / 104 == b / 104)
}

pub spec fn strength_beneath(earth: Earth, pose: Pose) -> Int {
  opaque

  range_list(0, 20).sum(pad => strength_of(earth.cells[cell_beneath(pose, pad)]))
}

pub spec fn is_too_heavy(earth: Earth, pose: Pose) -> Bool {
  200_000 > strength_beneath(earth, pose)
}

// Tracks grip with 45% of the ground's strength, and at most 70% of the machine's weight.
pub spec fn grip_on(earth: Earth, pose: Pose) -> Int {
  min(strength_beneath(earth, pose) * 45 / 100, 140_000)
}

// What it takes for a machine to drive with this much on its blade.
pub spec fn force_to_drive(sinkage: Int, load: Int) -> Int { 10_000 + 120 * sinkage + 10 * load }

pub spec fn force_to_tow(sinkage: Int) -> Int { 25_000 + 110 * sinkage }

pub spec fn is_one_step(from: Vec2, to: Vec2) -> Bool {
  opaque

  (to - from).length() <= 0.2
}

// Claims about blades and slopes measure by these two of the code's functions.
pub proof fn heights_and_loads_count_both_soils(earth: Earth, cell: Cell, id: MachineId) {
  claim cell.height() == cell.soil.clay + cell.soil.gravel
  claim earth.load(id) == earth.blades[id].clay + earth.blades[id].gravel
}

// The next two are what a player counts on, so they have to outlast any change to the numbers.
pub proof fn firm_ground_never_swallows_a_machine(earth: Earth, pose: Pose) {
  // Dry clay carries it however churned it is. So does 140 of gravel in any flood, and each unit
  // more, up to 260, makes up for 50 of churning.
  require every pad in 0..20 {
    cell = earth.cells[cell_beneath(pose, pad)]
    cell.water <= 10 or cell.churn <= 50 * (min(cell.soil.gravel, 260) - 140)
  }

  claim not is_too_heavy(earth, pose)
}

pub proof fn bare_bog_never_carries_one(earth: Earth, pose: Pose) {
  require every pad in 0..20 {
    cell = earth.cells[cell_beneath(pose, pad)]
    cell.water >= 100 and cell.soil.gravel < 100
  }

  claim is_too_heavy(earth, pose)
}

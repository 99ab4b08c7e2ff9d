// Where a bulldozer is, and which cells its parts are over.
import shading { Vec2, direction, vec2 }
import ./grid { CellId, cell_at }
import ./laws

// The heading is in radians, clockwise from east.
pub data Pose { at: Vec2, heading: F32 = 0 }

pub fn Pose.forward(self) -> Vec2 { direction(@heading) }

// Converts from the machine's own frame, where x is ahead and y is to its right.
pub fn Pose.place(self, offset: Vec2) -> Vec2 { @at + offset.rotate(@forward()) }

pub fn Pose.cell_under(self, offset: Vec2) -> CellId {
  claim result == laws.cell_by(self, offset.x, offset.y)

  cell_at(@place(offset))
}

// The machine's weight rests on this many equal pads, in two rows of five under each track.
pub const pad_count = 20

pub fn pad_offset(pad: Int) -> Vec2 {
  from_middle: F32 = if pad / 5 % 2 == 0 { 1.45 } else { 2.2 }
  vec2(F32(pad % 5 - 2) * 1.1, if pad < pad_count / 2 { -from_middle } else { from_middle })
}

// Returns the cell under each pad. A cell that's under two pads is listed twice.
pub fn Pose.footprint(self) -> List<CellId> {
  claim result.size == 20 and every pad in 0..20 { result[pad] == laws.cell_beneath(self, pad) }

  List.filled_by(pad_count, pad => @cell_under(pad_offset(pad)))
}

test "a machine rests on the cells under its two tracks, and none between them" {
  cells = Set.of(Pose { at: vec2(10.5, 20.5) }.footprint())
  expect cells.size == 20
  for x in 8..=12 {
    for y in [18, 19, 21, 22] { expect cells.has(cell_at(vec2(F32(x), F32(y)))) }
  }
}

test "a machine that faces south has its right side to the west" {
  facing_south = Pose { at: vec2(10, 20), heading: 1.5708 }
  expect (facing_south.place(vec2(3, 1)) - vec2(9, 23)).length() < 0.001
}

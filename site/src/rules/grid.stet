// The site is a rectangle of square cells, each half a meter across. Places are measured in cells,
// from the northwest corner.
import shading { Vec2, vec2 }

pub const columns = 104
pub const rows = 60
pub const cell_count = columns * rows
pub const site_size = vec2(columns, rows)

// The rules move on in equal ticks.
pub const ticks_a_second = 60

// A count of ticks would take millions of years to overflow, so claims against panics allow that.
pub fn one_more(ticks: Size) -> Size { ticks + 1 }

// The cells are numbered in rows from the north.
pub type CellId = Int where 0 <= it < cell_count

pub fn is_on_site(point: Vec2) -> Bool {
  0 <= point.x <= site_size.x and 0 <= point.y <= site_size.y
}

// Returns the cell that a point is in. Past an edge of the site, that's the nearest cell inside.
pub fn cell_at(point: Vec2) -> CellId {
  point.y.to_int_clamped(0, rows - 1) * columns + point.x.to_int_clamped(0, columns - 1)
}

pub fn center_of(cell: CellId) -> Vec2 { vec2(F32(cell % columns), F32(cell / columns)) + 0.5 }

// Returns the cells to the west, east, north and south. At an edge, a cell is its own neighbor.
pub fn neighbors(cell: CellId) -> [CellId; 4] {
  column = cell % columns
  [
    if column > 0 { cell - 1 } else { cell },
    if column < columns - 1 { cell + 1 } else { cell },
    if cell >= columns { cell - columns } else { cell },
    if cell < cell_count - columns { cell + columns } else { cell },
  ]
}

expect neighbors(columns) == [columns, columns + 1, 0, 2 * columns]
expect cell_at(center_of(321)) == 321
expect cell_at(vec2(-5, -5)) == 0
expect cell_at(vec2(500, 1.9)) == 2 * columns - 1

// What the ground does by itself: heaps slump, water finds its level, and ruts slowly mend.
import ./cell { Cell, soaked }
import ./earth { Earth }
import ./grid { CellId, cell_count, neighbors }
import ./laws { are_neighbors }
import ./weather { Weather }

// The height of the bog's water in dry weather.
pub const water_table = 920

// Each tick tends one cell in this many.
pub const ticks_a_round = 15

// The steepest step from one cell to the next that each kind of ground will stand at.
const gravel_repose = 280
const clay_repose = 330
const mud_repose = 190

spec fn is_steep(cells: [Cell], from: Int, to: Int) -> Bool {
  0 <= from < cells.size
    and 0 <= to < cells.size
    and are_neighbors(from, to)
    and cells[from].height() > cells[to].height() + 190
}

pub spec fn is_on_a_steep_step(cells: [Cell], cell: Int) -> Bool {
  any other in 0..cell_count { is_steep(cells, cell, other) or is_steep(cells, other, cell) }
}

// Only soil at a steep step moves. It leaves the cells whose turn it is, and lands on the others.
spec fn only_slumps(before: [Cell], after: [Cell], tick: Size) -> Bool {
  before.size == after.size and every k, cell in after {
    rise = cell.height() - before[k].height()
    cell.soil == before[k].soil
      or (is_on_a_steep_step(before, k) and if k % 15 == tick % 15 { rise < 0 } else { rise > 0 })
  }
}

// A tick tends one cell in fifteen, and that can change its neighbors too.
pub spec fn is_tended(cell: Int, tick: Size) -> Bool {
  any near in 0..cell_count {
    near % 15 == tick % 15 and (near == cell or are_neighbors(near, cell))
  }
}

pub fn tend(edit earth: Earth, tick: Size, weather: Weather) {
  claim never panics except [water_overflows]
  claim terminates
  claim earth.supply == old earth.supply and earth.blades == old earth.blades

  // By itself soil only slides, to the next cell, and down a step of over 190 millimeters.
  claim Earth.squeeze never called and Earth.scoop never called
  claim before Earth.slide(ground, from, to, _) { is_steep(ground.cells, from, to) }
  claim only_slumps(old earth.cells, earth.cells, tick)
  claim every k, cell in earth.cells { cell == (old earth.cells)[k] or is_tended(k, tick) }

  is_drying = tick / ticks_a_round % 2 == 0
  for cell in tick % ticks_a_round..cell_count by ticks_a_round {
    invariant every k, now in earth.cells { now == (old earth.cells)[k] or is_tended(k, tick) }

    for neighbor in neighbors(cell) {
      invariant only_slumps(old earth.cells, earth.cells, tick)
      invariant every k, now in earth.cells { now == (old earth.cells)[k] or is_tended(k, tick) }

      prove is_tended(cell, tick) and is_tended(neighbor, tick)
      prove neighbor == cell or (are_neighbors(cell, neighbor) and neighbor % 15 != tick % 15)
      slump(edit earth, cell, neighbor)
      run_off(edit earth, cell, neighbor)
    }

    seep(edit earth, cell, weather, is_drying)
    earth.rest(cell, if earth.cells[cell].water < soaked / 2 { 20 } else { 5 })
  }
}

fn repose(cell: Cell) -> Int {
  if cell.soil.gravel > 0 { return gravel_repose }
  if cell.water < soaked / 2 { clay_repose } else { mud_repose }
}

fn slump(edit earth: Earth, from: CellId, to: CellId) {
  excess = earth.cells[from].height() - earth.cells[to].height() - repose(earth.cells[from])
  if excess > 0 { earth.slide(from, to, 1 + excess / 3) }
}

// Water runs through gravel, so only the clay holds it up.
fn water_level(cell: Cell) -> Int { cell.soil.clay + cell.pool() }

fn run_off(edit earth: Earth, from: CellId, to: CellId) {
  drop = water_level(earth.cells[from]) - water_level(earth.cells[to])
  flow = min(earth.cells[from].pool(), drop / 3)
  if flow <= 0 { return }
  earth.set_water(from, earth.cells[from].water - flow)
  earth.set_water(to, Size.of(earth.cells[to].water + flow) else water_overflows())
}

pub fn water_overflows() -> never { panic("a pool is billions of kilometers deep") }

// The water that a cell comes to hold if it's left alone. A hollow fills to the water table, and
// clay above that is drier the higher it stands.
pub fn resting_water(clay: Size, weather: Weather) -> Size {
  above = clay - (water_table + weather.flood * 45 / 100)
  if above <= 0 { return soaked - above }
  driest = 10 + weather.rain / 6
  max(soaked - min(above, 300).pow(2) / 800, driest)
}

// Ground dries more slowly than it gets wet.
fn seep(edit earth: Earth, cell: CellId, weather: Weather, is_drying: Bool) {
  water = earth.cells[cell].water
  shortfall = resting_water(earth.cells[cell].soil.clay, weather) - water
  if shortfall > 0 { earth.set_water(cell, water + 1 + shortfall / 40) }
  if shortfall < 0 and is_drying { earth.set_water(cell, water - 1) }
}

// All of the site's soil, whether it's on the ground or on a blade. Other modules can only move it
// through these methods, so the rules here hold whatever they do.
import json { Json }
import ./cell { Cell, Soil }
import ./grid { CellId, cell_count }

pub const fleet_size = 4

// A machine's number is also the number of its blade.
pub type MachineId = Int where 0 <= it < fleet_size

// With no more than this of either soil, no sum can overflow. A site has under a hundredth of it.
pub const most_soil = 1_000_000_000

// `supply` is what the site began with.
pub type Earth {
  pub readonly cells: List<Cell>,
  pub readonly blades: List<Soil>,
  pub readonly supply: Soil,
} where cells.size == cell_count and blades.size == fleet_size
  // Every unit of clay and gravel is on the ground or on a blade.
  claim @cells.sum(clay_in) + @blades.sum(clay_on) == @supply.clay
  claim @cells.sum(gravel_in) + @blades.sum(gravel_on) == @supply.gravel
  claim @supply.clay <= most_soil and @supply.gravel <= most_soil

pub Earth is Json

fn clay_in(cell: Cell) -> Int { cell.soil.clay }
fn gravel_in(cell: Cell) -> Int { cell.soil.gravel }
fn clay_on(blade: Soil) -> Int { blade.clay }
fn gravel_on(blade: Soil) -> Int { blade.gravel }

pub fn Earth.new(take cells: List<Cell>) -> Earth {
  require cells.size == cell_count
  proved require every cell in cells { cell.soil.clay < 10_000 and cell.soil.gravel < 10_000 }
  claim never panics

  supply = Soil { clay: cells.sum(clay_in), gravel: cells.sum(gravel_in) }
  Earth { cells, blades: List.filled(fleet_size, Soil {}), supply }
}

proof fn within_supply(earth: Earth, cell: CellId, blade: MachineId) {
  claim max(earth.cells[cell].soil.clay, earth.cells[cell].soil.gravel) <= most_soil
  claim max(earth.blades[blade].clay, earth.blades[blade].gravel) <= most_soil
}

pub fn Earth.load(self, blade: MachineId) -> Int { @blades[blade].amount() }

fn transfer(edit from: Soil, edit to: Soil, moved: Soil) {
  from = Soil { clay: from.clay - moved.clay, gravel: from.gravel - moved.gravel }
  to = Soil { clay: to.clay + moved.clay, gravel: to.gravel + moved.gravel }
}

// Whether the cells are all as they were, apart from `a` and `b`.
spec fn only_changes(before: [Cell], after: [Cell], a: CellId, b: CellId) -> Bool {
  before.size == after.size and every k, cell in after { k == a or k == b or cell == before[k] }
}

// Cuts up to `most` units from the top of a cell, onto a blade.
pub fn Earth.scoop(edit self, cell: CellId, blade: MachineId, most: Size) {
  claim never panics
  claim @supply == old @supply
  claim @load(blade) == old @load(blade) + min(most, old @cells[cell].height())
  claim @cells[cell].height() + @load(blade) == old @cells[cell].height() + old @load(blade)
  claim only_changes(old @cells, @cells, cell, cell)
  claim every id, soil in @blades { id == blade or soil == (old @blades)[id] }

  moved = @cells[cell].soil.top(most)
  transfer(edit @cells[cell].soil, edit @blades[blade], moved)
}

// Each unit of fresh gravel makes good this much churning.
const mending = 12

// Lets up to `most` units fall from a blade, onto a cell.
pub fn Earth.tip(edit self, blade: MachineId, cell: CellId, most: Size) {
  claim never panics
  claim @supply == old @supply
  claim @load(blade) == max(old @load(blade) - most, 0)
  claim @cells[cell].height() + @load(blade) == old @cells[cell].height() + old @load(blade)
  claim only_changes(old @cells, @cells, cell, cell)
  claim every id, soil in @blades { id == blade or soil == (old @blades)[id] }
  claim old @load(blade) > 0 or @cells == old @cells

  proof within_supply(self, cell, blade)
  moved = @blades[blade].portion(most)
  transfer(edit @blades[blade], edit @cells[cell].soil, moved)
  @cells[cell].churn = max(@cells[cell].churn - moved.gravel * mending, 0)
}

// Lets up to `most` units slide off the top of one cell, onto another.
pub fn Earth.slide(edit self, from: CellId, to: CellId, most: Size) {
  claim @supply == old @supply and @blades == old @blades
  claim only_changes(old @cells, @cells, from, to)

  @carry(from, to, @cells[from].soil.top(most))
}

// One more unit of clay gives way for each this many newtons of overload.
const stiffness = 1800

// Presses on a cell. If that's more than it can carry, clay squeezes out from under its gravel, and
// heaves up the cell `to`.
pub fn Earth.squeeze(edit self, from: CellId, to: CellId, pressure: Size) {
  spec before = old @cells[from]

  claim @supply == old @supply and @blades == old @blades
  claim only_changes(old @cells, @cells, from, to)
  claim if pressure <= before.strength() { identical(self, old self) }
  claim if pressure > before.strength() and before.soil.clay > 0 and from != to {
    @cells[from].height() < before.height() and @cells[to].height() > old @cells[to].height()
  }

  overload = pressure - @cells[from].strength()
  if overload <= 0 { return }
  @carry(from, to, Soil { clay: min(1 + overload / stiffness, @cells[from].soil.clay) })
}

fn Earth.carry(edit self, from: CellId, to: CellId, moved: Soil) {
  proved require moved.clay <= @cells[from].soil.clay and moved.gravel <= @cells[from].soil.gravel
  claim never panics

  if from == to { return }
  var source = @cells[from].soil
  transfer(edit source, edit @cells[to].soil, moved)
  @cells[from].soil = source
}

pub fn Earth.churn(edit self, cell: CellId, amount: Size) {
  spec before = old @cells[cell]

  claim @supply == old @supply and @blades == old @blades
  claim only_changes(old @cells, @cells, cell, cell)

  // Churning always weakens a cell, unless it's already slurry, and strengthens none.
  claim if amount > 0 and not before.is_slurry() { @cells[cell].strength() < before.strength() }
  claim every k in 0..cell_count { @cells[k].strength() <= (old @cells)[k].strength() }
  claim @cells[cell].churn >= before.churn

  if @cells[cell].is_slurry() { return }
  @cells[cell].churn = min(@cells[cell].churn + amount, @cells[cell].most_churn())
}

// Gives a churned cell back some of its strength.
pub fn Earth.rest(edit self, cell: CellId, amount: Size) {
  claim @supply == old @supply

  @cells[cell].churn = max(@cells[cell].churn - amount, 0)
}

// Water comes from the sky and from below, and dries away, so it has no fixed supply.
pub fn Earth.set_water(edit self, cell: CellId, water: Size) {
  claim @supply == old @supply

  @cells[cell].water = water
}

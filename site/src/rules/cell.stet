// One cell of ground, and how much it can carry. Amounts are depths in millimeters, so one unit of
// soil covers one cell a millimeter deep. Strengths are in newtons.
import ./laws

// On the ground, the gravel lies on top of the clay. On a blade they're mixed.
pub data Soil { clay: Size = 0, gravel: Size = 0 }

pub fn Soil.amount(self) -> Int { @clay + @gravel }

// Returns the top `most` units, or all of it if there's less.
pub fn Soil.top(self, most: Size) -> Soil {
  gravel = min(@gravel, most)
  Soil { clay: min(@clay, most - gravel), gravel }
}

// Returns `most` units in the same mix as the whole, or all of it if there's less.
pub fn Soil.portion(self, most: Size) -> Soil {
  claim result.clay <= @clay and result.gravel <= @gravel
  claim result.amount() == min(most, @amount())

  if most >= @amount() { return self }
  clay = most * @clay / @amount()
  Soil { clay, gravel: most - clay }
}

// Clay soaks up this much water, and any more stands on it in a pool.
pub const soaked = 100

// Gravel that's any deeper than this makes a cell no stronger.
pub const full_cover = 260

// `churn` is the strength that tracks have taken from the cell.
pub data Cell { soil: Soil, water: Size = 0, churn: Size = 0 }

pub fn Cell.height(self) -> Int { @soil.amount() }

pub fn Cell.pool(self) -> Size { max(@water - soaked, 0) }

// What the cell could carry if no track had ever crossed it.
pub fn Cell.sound_strength(self) -> Int {
  claim result == laws.unchurned_strength(self)
  claim 3000 <= result <= 35_000

  clay = 22_000 - 170 * min(@water, soaked) - 10 * min(@pool(), 200)
  clay + 50 * min(@soil.gravel, full_cover)
}

// Churning can take half of a cell's strength. By then it's slurry, and can get no worse.
pub fn Cell.most_churn(self) -> Size { @sound_strength() / 2 }

pub fn Cell.is_slurry(self) -> Bool { @churn >= @most_churn() }

pub fn Cell.strength(self) -> Int {
  claim result == laws.strength_of(self)

  @sound_strength() - min(@churn, @most_churn())
}

// These are the rules that a player plans by.
pub proof fn gravel_helps_and_water_harms(cell: Cell, gravel: Size, water: Size) {
  claim if gravel >= cell.soil.gravel {
    Cell { ..cell, soil: Soil { ..cell.soil, gravel } }.strength() >= cell.strength()
  }

  claim if water >= cell.water { Cell { ..cell, water }.strength() <= cell.strength() }
}

pub proof fn churning_harms(cell: Cell, churn: Size) {
  claim if churn >= cell.churn { Cell { ..cell, churn }.strength() <= cell.strength() }
}

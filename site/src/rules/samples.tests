// Plain ground for tests to work on.
import ./cell { Cell, Soil }
import ./earth { Earth }
import ./grid { cell_count }

pub const bank = Cell { soil: Soil { clay: 1200 }, water: 10 }
pub const bog = Cell { soil: Soil { clay: 920 }, water: 100 }
pub const causeway = Cell { soil: Soil { clay: 920, gravel: 280 }, water: 100 }

pub fn all_of(cell: Cell) -> Earth { Earth(List.filled(cell_count, cell)) }

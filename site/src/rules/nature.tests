import ./cell { Soil }
import ./grid { columns, ticks_a_second }
import ./samples { all_of, bank, bog }

const middle = 30 * columns + 50

fn leave(edit earth: Earth, seconds: Int, weather: Weather = Weather {}) {
  for tick in 0..seconds * ticks_a_second { tend(edit earth, tick, weather) }
}

fn with_middle(cell: Cell, around: Cell) -> Earth {
  Earth(List.filled_by(cell_count, k => if k == middle { cell } else { around }))
}

test "level ground stays as it is" {
  var earth = all_of(each(bank, bog))
  before = earth.cells[middle]
  leave(edit earth, 1)
  expect earth.cells.all(cell => cell == before)
}

test "a column of gravel slumps into a heap that can stand" {
  var earth = with_middle(Cell { ..bank, soil: Soil { clay: 1200, gravel: 9000 } }, bank)
  leave(edit earth, 12)
  expect 500 < earth.cells[middle].soil.gravel < 1200
  for neighbor in neighbors(middle) {
    expect earth.cells[middle].height() - earth.cells[neighbor].height() <= gravel_repose
  }
}

test "a rut in the bog fills with water" {
  var earth = with_middle(Cell { ..bog, soil: Soil { clay: 820 } }, bog)
  leave(edit earth, 20)
  expect earth.cells[middle].pool() == 100
}

test "a pool runs off high ground" {
  var earth = with_middle(Cell { soil: Soil { clay: 1000 }, water: 160 }, bog)
  leave(edit earth, 2)
  expect earth.cells[middle].pool() == 0
}

test "mud that's raised above the bog dries until it's firm" {
  var earth = all_of(Cell { ..bank, water: 100 })
  leave(edit earth, 50)
  expect earth.cells[middle] == bank
}

test "rain softens the bank, and floods the bog" {
  storm = Weather { rain: 100, flood: 100 }
  var high = all_of(bank), low = all_of(bog)
  leave(edit high, 12, weather: storm)
  leave(edit low, 12, weather: storm)
  expect high.cells[middle].water == 31
  expect low.cells[middle].pool() == 45
}

test "churned ground mends, and dry ground sooner" {
  var dry = all_of(Cell { ..bank, churn: 1000 }), wet = all_of(Cell { ..bog, churn: 1000 })
  leave(edit dry, 5)
  leave(edit wet, 5)
  expect (dry.cells[middle].churn, wet.cells[middle].churn) == (600, 900)
}

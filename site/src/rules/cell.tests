const clay = Soil { clay: 900 }

test "dry clay is strong, soaked clay is weak, and the bed of a pool is weaker still" {
  expect Cell { soil: clay }.strength() == 22_000
  expect Cell { soil: clay, water: 100 }.strength() == 5000
  expect Cell { soil: clay, water: 900 }.strength() == 3000
}

test "gravel strengthens a cell, up to a full cover" {
  expect Cell { soil: Soil { clay: 900, gravel: 100 }, water: 100 }.strength() == 10_000
  expect Cell { soil: Soil { clay: 900, gravel: 2000 }, water: 100 }.strength() == 18_000
}

test "churning takes no more than half of a cell's strength" {
  expect Cell { soil: clay, churn: 3000 }.strength() == 19_000
  expect Cell { soil: clay, churn: 99_000 }.strength() == 11_000
}

test "the top of the ground is its gravel, but a portion of a load is mixed" {
  soil = Soil { clay: 300, gravel: 100 }
  expect soil.top(120) == Soil { clay: 20, gravel: 100 }
  expect soil.portion(120) == Soil { clay: 90, gravel: 30 }
  expect soil.top(999) == soil and soil.portion(999) == soil
}

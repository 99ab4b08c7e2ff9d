import ./samples { all_of, bog, causeway }

test "a blade takes the gravel before the clay, and tips them together" {
  var earth = all_of(causeway)
  earth.scoop(5, 1, 400)
  expect earth.blades[1] == Soil { clay: 120, gravel: 280 }
  expect earth.cells[5].soil == Soil { clay: 800 }

  earth.tip(1, 6, 100)
  expect earth.cells[6].soil == Soil { clay: 950, gravel: 350 }
  expect earth.load(1) == 300 and earth.load(0) == 0
}

test "fresh gravel mends a churned cell" {
  var earth = all_of(causeway)
  earth.churn(6, 2000)
  expect earth.cells[6].strength() == 16_000

  earth.scoop(5, 0, 100)
  earth.tip(0, 6, 100)
  expect earth.cells[6].strength() == 17_200
}

test "an overloaded cell loses clay from under its gravel" {
  var earth = all_of(causeway)
  earth.squeeze(5, 7, 18_000)
  expect earth.cells[5] == causeway

  earth.squeeze(5, 7, 22_000)
  expect earth.cells[5].soil == Soil { clay: 917, gravel: 280 }
  expect earth.cells[7].soil == Soil { clay: 923, gravel: 280 }
}

test "soil that slides onto its own cell stays there" {
  var earth = all_of(bog)
  earth.slide(5, 5, 100)
  expect earth.cells[5] == bog
}

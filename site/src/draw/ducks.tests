import ../rules/job { Job }

test "the ducks keep together, and mostly to the water" {
  earth = Job(1).earth
  var family = Family(earth), afloat = 0
  for _ in 0..6000 {
    family.step(earth, [])
    if earth.cells[cell_at(family.ducks[0].at)].pool() > 0 { afloat += 1 }
    expect family.ducks.all(duck => (duck.at - family.ducks[0].at).length() < 11)
  }

  expect afloat > 4500
}

test "the ducks flee from a machine" {
  earth = Job(1).earth
  var family = Family(earth)
  machine = family.ducks[0].at + vec2(3, 0)
  for _ in 0..180 { family.step(earth, [machine]) }
  expect (family.ducks[0].at - machine).length() > shyness - 1
}

import shading { vec2 }
import ../rules/cell { Cell, Soil }
import ../rules/grid { cell_count, center_of }
import ../rules/samples { all_of, bank, causeway }

test "a push begins behind the gravel" {
  (heap, mouth) = (vec2(20, 40), vec2(32, 30))
  gravel = Cell { ..bank, soil: Soil { clay: grade, gravel: 900 } }
  earth = Earth(List.filled_by(cell_count, cell => if (center_of(cell) - heap).length() < 2 {
    gravel
  } else {
    bank
  }))

  start = next_push(earth, mouth) else panic("no push")
  expect start.x < 18 and start.y > 40
}

test "gravel that's below the blade isn't worth fetching" {
  expect next_push(all_of(causeway), vec2(32, 30)) is none
}

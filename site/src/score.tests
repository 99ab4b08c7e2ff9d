import shading { vec2 }
import ./rules/grid { cell_at }
import ./rules/job { Job }
import ./rules/samples { all_of, causeway }

// These are site 1's: 1:20 and 18.2 m³.
const targets = Targets.set(Figures { seconds: 80, tenths: 182 })

// 80.9 seconds is 4,854 ticks, and 18.29 m³ is 73,160 units.
test "figures are rounded down before they're compared, and a tie meets a target" {
  expect Figures(4854, 73_160) == Figures { seconds: 80, tenths: 182 }
  expect stars(Figures(4854, 73_160), targets) == 3
  expect stars(Figures(4860, 73_160), targets) == 2
  expect stars(Figures(4854, 73_200), targets) == 2
  expect stars(Figures(4860, 73_200), targets) == 1
}

test "where there are no targets, any win earns three stars" (figures: Figures) {
  expect stars(figures, :unset) == 3
}

test "only gravel that's on the ground, and east of the dashed line, is counted" {
  var earth = all_of(causeway)
  everywhere = (104 - 33) * 60 * 280
  expect gravel_laid(earth) == everywhere

  earth.scoop(cell_at(vec2(32.9, 10)), 1, 100)
  expect gravel_laid(earth) == everywhere

  earth.scoop(cell_at(vec2(33.1, 10)), 1, 100)
  expect gravel_laid(earth) == everywhere - 100
}

test "a site begins with no gravel laid" { expect gravel_laid(Job(each(1..=12)).earth) == 0 }

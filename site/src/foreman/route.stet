// The line that the foreman builds his causeway along: a gentle curve from the bank to a wreck.
import shading { Vec2, mix, saturate, vec2 }
import ../rules/blade { grade }
import ../rules/earth { Earth }
import ../rules/forces { weight }
import ../rules/grid { cell_at }
import ../rules/pose { pad_count }
import ../rules/room { clearance }

// Every route leaves the bank this far east, so that there's room to line up with it.
pub const mouth_x: F32 = 32

// `bend` is how far the middle of the route lies south of a straight line.
pub data Route { mouth: Vec2, end: Vec2, bend: F32 }

// West of its mouth, a route runs due west.
pub fn Route.point_at(self, x: F32) -> Vec2 {
  t = saturate((x - @mouth.x) / max(@end.x - @mouth.x, 1))
  vec2(x, mix(@mouth.y, @end.y, t) + @bend * 4 * t * (1 - t))
}

// Tries a fan of curves, and picks the one that needs the least fill. So it makes use of islands
// and of any causeway that's already there, and it skirts deep pools and the `obstacles`.
pub fn plan_route(earth: Earth, wreck: Vec2, obstacles: [Vec2]) -> Route {
  var routes = List<Route>()
  for y in 22..=46 by 2 {
    for bend in -3..=3 {
      routes.push(Route { mouth: vec2(mouth_x, F32(y)), end: wreck, bend: F32(bend) * 2 })
    }
  }

  routes.min_by(route => route.cost(earth, obstacles)) else panic("no routes were tried")
}

fn Route.cost(self, earth: Earth, obstacles: [Vec2]) -> F32 {
  var cost = (@bend.abs() + (@point_at(mouth_x + 10).y - @mouth.y).abs()) * 500
  for step in 0..(@end.x - mouth_x - 8).to_int_clamped(0, 100) {
    here = @point_at(mouth_x + F32(step))
    length = (@point_at(here.x + 1) - here).length()
    for across in -3..=3 {
      cost += length * fill_needed(earth, here + vec2(0, F32(across)))
    }

    if obstacles.any(other => (other - here).length() < clearance + 1) { cost += 50_000 }
  }

  cost
}

// Even firm ground costs a little, since each load has to be pushed across it.
fn fill_needed(earth: Earth, at: Vec2) -> F32 {
  cell = earth.cells[cell_at(at)]
  is_firm = cell.strength() > weight / pad_count
  if is_firm { 60 } else { 120 + F32(max(grade - cell.height(), 0)) }
}

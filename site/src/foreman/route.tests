import ../rules/grid { cell_count, center_of }
import ../rules/samples { all_of, bog, causeway }

test "over an even bog, the route runs straight" {
  expect plan_route(all_of(bog), vec2(80, 30), [])
    == Route { mouth: vec2(32, 30), end: vec2(80, 30), bend: 0 }
}

test "a route follows a causeway that's already there" {
  earth = Earth(List.filled_by(cell_count, cell => {
    if 36 < center_of(cell).y < 44 and center_of(cell).x < 60 { causeway } else { bog }
  }))

  expect 37 < plan_route(earth, vec2(80, 32), []).point_at(48).y < 43
}

test "a route keeps clear of another wreck" {
  route = plan_route(all_of(bog), vec2(80, 30), [vec2(52, 31)])
  expect (route.point_at(52).y - 31).abs() > clearance
}

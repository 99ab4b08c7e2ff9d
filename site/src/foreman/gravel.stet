// Finds where the foreman should begin his next push.
import shading { Vec2, direction }
import ../rules/blade { capacity, edge_ahead, grade }
import ../rules/earth { Earth, most_soil }
import ../rules/grid { cell_at, site_size }

// A straight run from `start` to the mouth of the causeway, and the gravel that lies along it.
data Run { start: Vec2, gravel: Int, worth: F32 }

// Looks along a fan of lines back from the mouth, for the one that fills the blade soonest. Returns
// none if there's nothing left that's worth fetching.
pub fn next_push(earth: Earth, mouth: Vec2) -> Vec2? {
  runs = List.filled_by(15, k => run_from(earth, mouth, F32(k - 7) * 0.17))
  best = try runs.max_by(run => run.worth)
  if best.gravel < capacity / 10 { none } else { best.start }
}

fn run_from(earth: Earth, mouth: Vec2, angle: F32) -> Run {
  back = -direction(angle)
  var best = Run { start: mouth, gravel: 0, worth: 0 }, gravel = 0
  for distance in 0..30 {
    edge = mouth + back * F32(distance)
    start = edge + back * (edge_ahead + 1)
    if not is_in_yard(start) { break }
    for across in -3..=3 {
      gravel += loose_gravel(earth, edge + back.perpendicular() * F32(across))
    }

    // Each load also has to make the trip along the causeway, and turning takes time.
    worth = F32(min(gravel, capacity)) / (50 + F32(distance) + 14 * angle.abs())
    if worth > best.worth { best = Run { start, gravel, worth } }
  }

  best
}

// This keeps clear of the fence and the parking bays.
fn is_in_yard(at: Vec2) -> Bool { at.x > 4.5 and 13 < at.y < site_size.y - 4.5 }

fn loose_gravel(earth: Earth, at: Vec2) -> Int {
  claim 0 <= result <= most_soil

  cell = earth.cells[cell_at(at)]
  (cell.height() - grade).clamp(0, cell.soil.gravel)
}

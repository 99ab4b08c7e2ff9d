// Fits the machines into the picture, clear of the panels that lie over it. An `area` is the part
// of the site that the picture shows, in cells.
import shading { Camera2d, Vec2, vec2 }

pub data Bounds { low: Vec2, high: Vec2 }

pub fn Bounds.between(a: Vec2, b: Vec2) -> Bounds { Bounds { low: a.min(b), high: a.max(b) } }

// A machine's `outline` on the site, and the `room` in the picture that it has to stay in. The
// picture runs from (0, 0) to (1, 1), and every room has its middle, so there's always a fit.
pub data Subject { outline: Bounds, room: Bounds }

// A machine stays on the side of each panel that it's already on, or is nearest to. So the picture
// slides around a panel's corner, and never swings the machine under it.
pub fn Subject.new(outline: Bounds, area: Camera2d, panels: [Bounds]) -> Subject {
  var room = whole_picture
  for panel in panels {
    side = sides_of(panel).min_by(it => Subject { outline, room: it }.overhang(area)) else continue
    room = Bounds { low: room.low.max(side.low), high: room.high.min(side.high) }
  }

  Subject { outline, room }
}

const whole_picture = Bounds { low: vec2(0, 0), high: vec2(1, 1) }

// A panel that covers the middle has none of these. That takes a tiny window.
fn sides_of(panel: Bounds) -> List<Bounds> {
  [
    Bounds { ..whole_picture, high: vec2(panel.low.x, 1) },
    Bounds { ..whole_picture, high: vec2(1, panel.low.y) },
    Bounds { ..whole_picture, low: vec2(panel.high.x, 0) },
    Bounds { ..whole_picture, low: vec2(0, panel.high.y) },
  ].filter(side => max(side.low.x, side.low.y) < 0.5 < min(side.high.x, side.high.y))
}

// The places for the top left corner of an area of this size that keep it in its room.
fn Subject.leeway(self, size: Vec2) -> Bounds {
  Bounds { low: @outline.high - @room.high.times(size), high: @outline.low - @room.low.times(size) }
}

// How many cells it sticks out of its room, which is negative if it's well inside.
pub fn Subject.overhang(self, area: Camera2d) -> F32 {
  leeway = @leeway(area.size)
  beyond = (leeway.low - area.top_left).max(area.top_left - leeway.high)
  max(beyond.x, beyond.y)
}

// Widens an area about its middle, by just enough that they could all be in their rooms at once.
pub fn widened_for(subjects: [Subject], area: Camera2d) -> Camera2d {
  var size = area.size
  for first in subjects {
    for last in subjects {
      needed = (last.outline.high - first.outline.low).over(last.room.high - first.room.low)
      size *= max(1, max(needed.x / size.x, needed.y / size.y))
    }
  }

  Camera2d { top_left: area.top_left + (area.size - size) / 2, size }
}

// Moves an area that's wide enough by as little as puts them all in their rooms.
pub fn moved_for(subjects: [Subject], area: Camera2d) -> Camera2d {
  var top_left = area.top_left
  for subject in subjects {
    leeway = subject.leeway(area.size)
    top_left = top_left.max(leeway.low).min(leeway.high)
  }

  Camera2d { ..area, top_left }
}

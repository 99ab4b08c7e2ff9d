// Chooses the part of the site that's shown. It fills the window and pans to follow the driver, but
// draws back, or looks past the fence, where a machine would otherwise be hidden. In a tall window
// the site is turned on its side, with the bank at the bottom.
import shading { Camera2d, Vec2, vec2 }
import ../rules/grid { site_size }
import ./framing { Bounds, Subject, moved_for, widened_for }

// The window's size, and the panels that lie over it, in places from (0, 0) to (1, 1).
pub data Stage { window: Vec2, panels: List<Bounds> = [] }

// `focus` is in the middle of the picture. At a `zoom` of 1 the site just fills the window.
pub data Camera { focus: Vec2 = site_size / 2, zoom: F32 = 1 }

// No corner of a machine moves as many cells as this in a tick.
const pace: F32 = 0.5

// Drifts one tick toward a place and a zoom, as far as that keeps these outlines in sight.
pub fn Camera.follow(edit self, stage: Stage, target: Vec2, zoom: F32, outlines: [Bounds]) {
  view = @view(stage.window)
  panels = stage.panels.map(it => Bounds.between(view.upright(it.low), view.upright(it.high)))
  subjects = outlines.map(outline => Subject(with_margin(outline), view.area, panels))
  wanted = kept_to_site(Camera { focus: target, zoom }.view(stage.window).area)
  goal = moved_for(subjects, kept_to_site(widened_for(subjects, wanted)))
  var area = mixed(view.area, goal, 0.05)

  // Drifting would lag behind a machine that's moving, so one that's at the edge pushes it along.
  overhang = subjects.map(subject => subject.overhang(area)).max() else 0
  if overhang > 0 {
    clear = moved_for(subjects, widened_for(subjects, area))
    area = mixed(area, clear, min(0.05 + pace / overhang, 1))
  }

  @focus = area.top_left + area.size / 2
  @zoom *= view.area.size.x / area.size.x
}

// The margin alone is no reason to look past the fence.
fn with_margin(outline: Bounds) -> Bounds {
  Bounds {
    low: outline.low.min((outline.low - 1).max(Vec2.zero())),
    high: outline.high.max((outline.high + 1).min(site_size)),
  }
}

// An area that's wider than the site has all of that width in it.
fn kept_to_site(area: Camera2d) -> Camera2d {
  leeway = Bounds.between(Vec2.zero(), site_size - area.size)
  Camera2d { ..area, top_left: area.top_left.max(leeway.low).min(leeway.high) }
}

fn mixed(a: Camera2d, b: Camera2d, t: F32) -> Camera2d {
  Camera2d { top_left: a.top_left.mix(b.top_left, t), size: a.size.mix(b.size, t) }
}

// What a camera sees through one window. `pixel` is the width of a pixel, in cells.
pub data View { area: Camera2d, is_turned: Bool, pixel: F32 }

pub fn Camera.view(self, window: Vec2) -> View {
  is_turned = window.y > window.x
  upright = if is_turned { vec2(window.y, window.x) } else { window }
  pixel = min(site_size.x / upright.x, site_size.y / upright.y) / @zoom
  size = upright * pixel
  View { area: Camera2d { top_left: @focus - size / 2, size }, is_turned, pixel }
}

// Converts a place in the window to one in the upright picture. Both run from (0, 0) to (1, 1).
pub fn View.upright(self, uv: Vec2) -> Vec2 {
  if @is_turned { vec2(1 - uv.y, uv.x) } else { uv }
}

pub fn View.place_at(self, uv: Vec2) -> Vec2 { @area.top_left + @upright(uv) * @area.size }

test "with no machine to keep in sight, the view never leaves the site" {
  (target, zoom) = (each(vec2(0, 0), vec2(104, 60)), each(F32(1), 2))
  stage = Stage { window: each(vec2(1280, 800), vec2(2000, 500), vec2(390, 800)) }
  var camera = Camera {}
  for _ in 0..300 {
    camera.follow(stage, target, zoom, [])
    for corner in [vec2(0, 0), vec2(1, 1)] {
      place = camera.view(stage.window).place_at(corner)
      expect -0.01 < place.x < 104.01 and -0.01 < place.y < 60.01
    }
  }
}

expect Camera {}.view(vec2(240, 416)).place_at(vec2(0, 1)) == vec2(0, 0)

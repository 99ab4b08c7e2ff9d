// Chooses the part of the site that's shown. It always fills the window, and pans to follow the
// driver. In a tall window the site is turned on its side, with the bank at the bottom.
import shading { Camera2d, Vec2, vec2 }
import ../rules/grid { site_size }

pub data Camera { focus: Vec2 = site_size / 2, zoom: F32 = 1 }

// Drifts one tick toward a place and a zoom.
pub fn Camera.follow(edit self, target: Vec2, zoom: F32) {
  @focus = @focus.mix(target, 0.03)
  @zoom += (zoom - @zoom) * 0.06
}

// What a camera sees through one window. `pixel` is the width of a pixel, in cells.
pub data View { area: Camera2d, is_turned: Bool, pixel: F32 }

pub fn Camera.view(self, window: Vec2) -> View {
  is_turned = window.y > window.x
  upright = if is_turned { vec2(window.y, window.x) } else { window }
  pixel = min(site_size.x / upright.x, site_size.y / upright.y) / @zoom
  size = upright * pixel
  top_left = (@focus - size / 2).min(site_size - size).max(Vec2.zero())
  View { area: Camera2d { top_left, size }, is_turned, pixel }
}

// Converts a place in the window to one in the upright picture. Both run from (0, 0) to (1, 1).
pub fn View.upright(self, uv: Vec2) -> Vec2 {
  if @is_turned { vec2(1 - uv.y, uv.x) } else { uv }
}

pub fn View.place_at(self, uv: Vec2) -> Vec2 { @area.top_left + @upright(uv) * @area.size }

test "the view never leaves the site" {
  camera = Camera { focus: each(vec2(0, 0), vec2(104, 60)), zoom: each(1, 2) }
  view = camera.view(each(vec2(1280, 800), vec2(2000, 500), vec2(390, 800)))
  for corner in [vec2(0, 0), vec2(1, 1)] {
    place = view.place_at(corner)
    expect -0.01 < place.x < 104.01 and -0.01 < place.y < 60.01
  }
}

expect Camera {}.view(vec2(240, 416)).place_at(vec2(0, 1)) == vec2(0, 0)

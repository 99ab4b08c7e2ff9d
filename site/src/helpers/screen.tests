// A window with panels over it, and what shows there. This has its own geometry, apart from the
// camera's, which it's there to check.
import shading { Vec2, vec2 }
import ../draw/camera { Stage, View }
import ../draw/framing { Bounds }
import ../draw/scene { Viewing }
import ../rules/job { Job }
import ../rules/pose { Pose }

// A box in the window, in pixels.
pub data Pixels { corner: Vec2, size: Vec2 }

// The picture's size, and the panels that lie over it.
pub data Screen { size: Vec2, roster: Pixels, advice: Pixels }

pub fn Screen.stage(self) -> Stage {
  strip = Bounds { low: vec2(0, @advice.corner.y / @size.y), high: vec2(1, 1) }
  roster = Bounds { low: @roster.corner / @size, high: (@roster.corner + @roster.size) / @size }
  Stage { window: @size, panels: [roster, strip] }
}

// Where a place on the site is in the window. This goes by where a pointer would lead.
pub fn Screen.pixel_of(self, view: View, place: Vec2) -> Vec2 {
  origin = view.place_at(vec2(0, 0))
  (across, down) = (view.place_at(vec2(1, 0)) - origin, view.place_at(vec2(0, 1)) - origin)
  vec2(
    (place - origin).dot(across) / across.length_squared(),
    (place - origin).dot(down) / down.length_squared(),
  ).times(@size)
}

fn Pixels.has(self, pixel: Vec2) -> Bool {
  @corner.x <= pixel.x <= @corner.x + @size.x and @corner.y <= pixel.y <= @corner.y + @size.y
}

// This tries points all over the machine, from its tail to the tips of its blade.
pub fn Screen.shows_whole(self, view: View, pose: Pose) -> Bool {
  every k in 0..25 {
    pixel = @pixel_of(view, pose.place(vec2(F32(k % 5) * 1.85 - 3.25, F32(k / 5 - 2) * 1.68)))
    Pixels { corner: Vec2.zero(), size: @size }.has(pixel)
      and not (@roster.has(pixel) or @advice.has(pixel))
  }
}

// The driven machine comes first.
pub fn due_to_show(job: Job, viewing: Viewing) -> List<Pose> {
  driven = [job.fleet.driven()?.pose].filter_map(it => it)
  if viewing.is_zoomed { driven } else { driven + job.fleet.rescue_list().map(it => it.pose) }
}

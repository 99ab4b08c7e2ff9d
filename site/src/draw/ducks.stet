// A duck leads her ducklings about the pools, and away from any machine that comes near.
import gpu
import graphics { RenderPass }
import random { Rng }
import shading { Quad, Rgb, Rgba, Vec2, black, direction, sin, smoothstep, srgb, vec2 }
import ../rules/earth { Earth }
import ../rules/grid { cell_at, site_size }
import ./light { Light, normal_of }
import ./shapes { Shape, circle, over }

const duckling_count = 5
const shyness: F32 = 11

const white_feathers = srgb(0xf7f3e8)
const yellow_down = srgb(0xffdc55)
const bill = srgb(0xff8a1e)

pub data Duck { at: Vec2, forward: Vec2 = vec2(1, 0), size: F32, feathers: Rgb }

// The mother is the first of `ducks`, and she's making for `goal`.
pub type Family { pub readonly ducks: List<Duck>, goal: Vec2, rng: Rng } where ducks.size > 0

pub fn Family.new(earth: Earth) -> Family {
  var rng = random.new(7)
  home = find_water(edit rng, earth, vec2(76, 46), 10, [])
  ducks = List.filled_by(1 + duckling_count, k => if k == 0 {
    Duck { at: home, size: 1, feathers: white_feathers }
  } else {
    Duck { at: home - vec2(0.5 + 1.3 * F32(k), 0), size: 0.5, feathers: yellow_down }
  })

  Family { ducks, goal: home, rng }
}

// Picks the best of a few places within `range`: deep, in the open, and far from the machines.
fn find_water(edit rng: Rng, earth: Earth, around: Vec2, range: F32, machines: [Vec2]) -> Vec2 {
  var places = List<Vec2>()
  for _ in 0..10 {
    place = around + direction(F32(rng.float()) * 6.2832) * (F32(rng.float()).sqrt() * range)
    places.push(place.max(vec2(6, 6)).min(site_size - 6))
  }

  places.max_by(
    at => (min(distance_to(machines, at), shyness), min(earth.cells[cell_at(at)].pool(), 60))
  ) else around
}

fn distance_to(machines: [Vec2], at: Vec2) -> F32 {
  machines.map(machine => (machine - at).length()).min() else shyness
}

pub fn Family.step(edit self, earth: Earth, machines: [Vec2]) {
  mother = @ducks[0].at
  is_startled = distance_to(machines, mother) < shyness
  if (@goal - mother).length() < 1 or distance_to(machines, @goal) < shyness {
    @goal = find_water(edit @rng, earth, mother, 12, machines)
  }

  @ducks[0].swim_to(@goal, if is_startled { 0.13 } else { 0.022 })
  for k in 1..@ducks.size {
    ahead = @ducks[k - 1].at
    gap = (ahead - @ducks[k].at).length() - @ducks[k - 1].size - 0.7
    @ducks[k].swim_to(ahead, max(gap, 0) * 0.06)
  }
}

fn Duck.swim_to(edit self, goal: Vec2, speed: F32) {
  way = (goal - @at).normalize_or_zero()
  @forward = @forward.mix(way, 0.06).normalize() else way
  @at += way.mix(@forward, 0.5) * speed
}

pub fn Family.draw(self, edit pass: RenderPass, light: Light, pixel_size: F32) {
  pass.draw_quads(
    gpu.Buffer.of(@ducks),
    :premultiplied,
    duck => Quad.square(duck.at, duck.size * 1.6),
    (pixel, duck) => duck.color_at(pixel.position_2d(), light, pixel_size / duck.size),
  )
}

fn Duck.color_at(self, place: Vec2, light: Light, pixel: F32) -> Rgba {
  offset = (place - @at) / @size
  at = vec2(offset.dot(@forward), @forward.cross(offset))

  // The body narrows to a tail, which wags.
  wag = sin(light.time * 6 + @at.x) * 0.12 * min(at.x, 0)
  body = circle(vec2(at.x * 0.6, (at.y + wag) * (1 - 0.5 * min(at.x, 0))), 0.55)
  beak = circle((at - vec2(1.05, 0)) * vec2(0.6, 1), 0.14)
  head = circle(at - vec2(0.66, 0), 0.3)
  var color = black.with_alpha(0.35 * smoothstep(0.3, 0, body.distance))
  color = over(color, @feathers * @light_on(body, light) * 0.85, body.cover(pixel))
  color = over(color, bill * @light_on(beak, light), beak.cover(pixel))
  over(color, @feathers * @light_on(head, light), head.cover(pixel))
}

fn Duck.light_on(self, part: Shape, light: Light) -> Rgb {
  light.on(@at, normal_of(part.bevel(0.3).rotate(@forward)))
}

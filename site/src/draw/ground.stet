// Paints the ground, from the bottom up: clay, turf, gravel and then water.
import shading { Rgb, Vec2, clamp, floor, fract, mix, noise, saturate, smoothstep, srgb, vec2 }
import ../rules/grid { site_size }
import ./light { Light, normal_of }
import ./rain { rain_rings }
import ./shapes { scatter }
import ./terrain { Maps, Patch, Relief }

const pale_clay = srgb(0xdcb584)
pub const red_clay = srgb(0xc08a58)
pub const wet_clay = srgb(0x7c4f2e)
const slurry = srgb(0x46301f)
const deep_moss = srgb(0x2c6141)
const bright_moss = srgb(0x86a23f)
const red_moss = srgb(0xa8683f)
const dry_grass = srgb(0xb9bb62)
const dark_stone = srgb(0x848d98)
const pale_stone = srgb(0xd6d2c8)
const shallows = srgb(0x3a8078)
const depths = srgb(0x0f3c4e)

// `bump` is added to the ground's own slope.
pub data Surface { color: Rgb, bump: Vec2, gloss: F32 }

fn Surface.mix(self, other: Surface, t: F32) -> Surface {
  Surface {
    color: @color.mix(other.color, t),
    bump: @bump.mix(other.bump, t),
    gloss: mix(@gloss, other.gloss, t),
  }
}

pub fn ground_color(at: Vec2, maps: Maps, light: Light) -> Rgb {
  inside = site_color(at, maps, light)
  beyond = past_the_fence(at)
  if beyond > 0 { inside.mix(scrub_color(at, light), beyond) } else { inside }
}

// This is 0 on the site, and rises to 1 just outside it.
pub fn past_the_fence(at: Vec2) -> F32 {
  outside = (-at).max(at - site_size)
  smoothstep(0, 0.6, max(outside.x, outside.y))
}

// It's dark, so that nobody takes it for ground that they could drive on.
fn scrub_color(at: Vec2, light: Light) -> Rgb {
  bump = vec2(mottle(at * 0.7), mottle(at.perpendicular() * 0.7)) - 0.5
  deep_moss * (0.25 + 0.3 * mottle(at / 4)) * light.on(at, normal_of(bump * 2))
}

fn site_color(at: Vec2, maps: Maps, light: Light) -> Rgb {
  (patch, relief) = (maps.patch_at(at), maps.relief_at(at))
  grain = vec2(mottle(at * 2.3), mottle(at.perpendicular() * 2.3)) - 0.5
  var surface = clay(at, patch, grain)
  greenness = smoothstep(0.42, 0.58, patch.turf + grain.x * 0.6)
  if greenness > 0 { surface = surface.mix(turf(at, patch, grain), greenness) }
  if patch.gravel > 0.005 {
    surface = strewn(surface, at, patch.gravel, smoothstep(-0.1, 0.85, patch.churn))
  }

  normal = normal_of(relief.slope + surface.bump)
  openness = 1 + clamp(relief.prominence * 2.2, -0.35, 0.2)
  land = surface.color * light.on(at, normal, exposure: relief.exposure) * openness
    + light.gleam(normal) * (surface.gloss * relief.exposure)
  depth = patch.pool + grain.y * 0.035
  if depth > 0 { flooded(land, at, depth, relief, light) } else { land }
}

// Noise lines up with its axes, which shows. Two layers at an angle to each other hide that.
fn mottle(at: Vec2) -> F32 {
  0.55 * noise(at.rotate(vec2(0.8, 0.6))) + 0.45 * noise(at.rotate(vec2(1.6, -0.67)))
}

fn clay(at: Vec2, patch: Patch, grain: Vec2) -> Surface {
  dry = red_clay.mix(pale_clay, 0.65 * noise(at / 6) + 0.35 * mottle(at * 0.6))
  color = dry
    .mix(wet_clay, smoothstep(0.1, 0.95, patch.wetness + patch.churn * 0.5))
    .mix(slurry, patch.churn * patch.wetness * 0.6)
  Surface {
    color: color * (1 + grain.x * 0.1),
    bump: grain * (0.16 + 0.35 * patch.wetness + 0.4 * patch.churn),
    gloss: patch.wetness * 0.11,
  }
}

// Turf is paler where it's drier, so firm ground can be told by its color.
fn turf(at: Vec2, patch: Patch, grain: Vec2) -> Surface {
  tufts = mottle(at * 0.6 + grain)
  moss = deep_moss
    .mix(bright_moss, saturate(0.75 * noise(at / 5) + 0.45 * tufts - 0.1))
    .mix(red_moss, 0.55 * smoothstep(0.52, 0.8, mottle(at / 6 + 90) + grain.y * 0.3))
  color = moss.mix(dry_grass, 0.7 * smoothstep(0.92, 0.35, patch.wetness))
  Surface {
    color: color * (0.88 + 0.24 * noise(at.rotate(vec2(5, 4)))),
    bump: grain * 0.8,
    gloss: 0,
  }
}

// Scatters stones over a surface, or covers it. Churning works mud up between them.
pub fn strewn(under: Surface, at: Vec2, gravel: F32, churn: F32) -> Surface {
  (offset, luck) = nearest_stone(at * 2.9)
  cover = saturate(gravel * 2.4) * (1 - 0.6 * churn)
  radius = mix(0.4, 0.75, cover) * smoothstep(luck - 0.1, luck + 0.05, cover * 1.15 - 0.1)
  is_there = smoothstep(radius, radius - 0.15, offset.length())
  tone = dark_stone.mix(pale_stone, fract(luck * 37))
  stone = Surface { color: tone.mix(wet_clay, churn * 0.7), bump: offset * -0.7, gloss: 0.05 }

  gaps = Surface { ..under, color: under.color.mix(dark_stone * 0.4, cover * cover) }
  gaps.mix(stone, is_there)
}

// There's one stone somewhere in each unit square. Returns the offset from the nearest, and a
// random number that's its own.
fn nearest_stone(at: Vec2) -> (Vec2, F32) {
  var offset = vec2(9, 9), luck: F32 = 0
  for k in 0..4 {
    square = (at - 0.5).map(floor) + vec2(F32(k % 2), F32(k / 2))
    chance = scatter(square)
    from_stone = at - square - chance * 0.7 - 0.15
    if from_stone.length_squared() < offset.length_squared() {
      (offset, luck) = (from_stone, fract(chance.x * 7 + chance.y * 13))
    }
  }

  (offset, luck)
}

fn flooded(bed: Rgb, at: Vec2, depth: F32, relief: Relief, light: Light) -> Rgb {
  breeze = at * vec2(0.8, 1.9) + vec2(-0.6, 0.2) * light.time
  ripple = vec2(mottle(breeze), mottle(breeze * 1.3 + light.time * 0.5)) - 0.5
  rings = rain_rings(at, light)
  normal = normal_of(ripple * 0.45 + rings * 0.4)
  body = shallows.mix(depths, smoothstep(0, 0.4, depth))
    * light.on(at, normal, exposure: relief.exposure)
  reflection =
    light.sky * (0.03 + 0.2 * rings.length() + 0.22 * light.cloud(at * 1.6 + ripple * 2 + 50))
  water =
    bed.mix(body, 0.55 + 0.45 * smoothstep(0, 0.2, depth)) + reflection + light.gleam(normal) * 0.3
  rim = light.sky * (0.2 * smoothstep(0.04, 0.01, depth))
  bed.mix(water + rim, smoothstep(0, 0.015, depth))
}

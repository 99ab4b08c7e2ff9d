// Reeds, cotton grass and lilies grow in the bog, until a machine comes.
import gpu
import graphics { RenderPass }
import random
import shading {
  Quad, Rgba, Vec2, black, direction, fract, mix, noise, saturate, sin, smoothstep, srgb,
  transparent, vec2, white,
}
import ../rules/cell { Cell }
import ../rules/earth { Earth }
import ../rules/grid { cell_at, site_size }
import ../rules/layout { shore }
import ./light { Light, normal_of }
import ./shapes { circle, over }
import ./terrain { Maps }

pub const dark_leaf = srgb(0x1f4f33)
pub const green_leaf = srgb(0x5f9c3c)
pub const pale_leaf = srgb(0xc3cf62)
const petal = srgb(0xffb3cf)

type Kind = reeds | cotton | lily

// `luck` is a random number from 0 to 1, which makes each plant a little different.
data Plant { kind: Kind, at: Vec2, radius: F32, luck: F32 }

pub type Plants { all: List<Plant> }

pub fn Plants.new(earth: Earth, seed: Int) -> Plants {
  var rng = random.new(u64.wrap(seed)), all = List<Plant>()
  for _ in 0..2500 {
    at = vec2(F32(rng.float()), F32(rng.float())) * site_size
    luck = F32(rng.float())
    thickness = noise(at / 5 + F32(seed % 100) * 7)
    if at.x < shore + 3 or thickness < 0.35 + 0.5 * F32(rng.float()) { continue }
    if sprout(earth.cells[cell_at(at)], at, luck) is some(plant) { all.push(plant) }
  }

  Plants { all }
}

// Lilies like deep water, reeds its edge, and cotton grass the drier moss.
fn sprout(cell: Cell, at: Vec2, luck: F32) -> Plant? {
  match cell.water {
    150.. if luck < 0.6 => Plant { kind: :lily, at, radius: 0.45 + 0.6 * luck, luck }
    99..=125 => Plant { kind: :reeds, at, radius: 1.1 + luck, luck }
    0..=98 if luck < 0.18 => Plant { kind: :reeds, at, radius: 0.9 + 2 * luck, luck }
    0..=96 if luck > 0.6 => Plant { kind: :cotton, at, radius: 0.9, luck }
    else => none
  }
}

pub fn Plants.draw(self, edit pass: RenderPass, maps: Maps, light: Light, pixel_size: F32) {
  pass.draw_quads(
    gpu.Buffer.of(@all),
    :premultiplied,
    plant => Quad.square(plant.at, plant.radius * 1.25 * plant.health(maps)),
    (pixel, plant) => plant.color_at((pixel.uv - 0.5) * 2.5, light, pixel_size / plant.radius),
  )
}

// A plant shrinks away when its turf is torn up, or its pool is filled in.
fn Plant.health(self, maps: Maps) -> F32 {
  patch = maps.patch_at(@at)
  smoothstep(0.3, 0.7, patch.turf)
    * (if @kind == :lily { smoothstep(0, 0.06, patch.pool) } else { 1 })
}

// From here on, `offset` and `pixel` are in units of the plant's radius.
fn Plant.color_at(self, offset: Vec2, light: Light, pixel: F32) -> Rgba {
  gust = sin(light.time * 1.7 - @at.x * 0.25 + @luck * 3) * (0.1 + 0.1 * light.rain)
  swayed = offset - vec2(gust, 0) * offset.length()
  color = match @kind {
    :lily => @lily(offset + vec2(gust, 0) * 0.5, pixel)
    :cotton => @cotton(swayed, pixel)
    :reeds => @reeds(swayed, pixel)
  }

  (color.rgb() * light.on(@at, normal_of(offset * -0.3))).with_alpha(color.a)
}

// Two whorls of tapering leaves, over a patch of shade.
fn Plant.reeds(self, offset: Vec2, pixel: F32) -> Rgba {
  (turn, distance) = (offset.y.atan2(offset.x) / 6.2832 + 0.5, offset.length())
  var color = black.with_alpha(0.45 * smoothstep(0.9, 0.1, distance))
  for whorl in 0..2 {
    leaves = turn * 9 + F32(whorl) * 0.5 + @luck * 9 + distance * (0.5 - F32(whorl))
    length = mix(0.6, 1.05, fract(sin(shading.modulo(leaves.floor(), 9) * 7 + @luck * 50) * 9))
      - 0.2 * F32(whorl)
    outside = (fract(leaves) - 0.5).abs() * distance * 0.7 - 0.11 * (1 - distance / length)
    tone = dark_leaf.mix(
      green_leaf.mix(pale_leaf, 0.4 + 0.6 * F32(whorl)),
      saturate(distance / length * 1.5),
    )
    color = over(color, tone, saturate(0.5 - outside / pixel))
  }

  color
}

fn Plant.cotton(self, offset: Vec2, pixel: F32) -> Rgba {
  var color = transparent
  for k in 0..5 {
    head = direction(F32(k) * 2.4 + @luck * 40) * (0.25 + 0.16 * F32(k))
    color = over(color, white * 0.85, circle(offset - head, 0.11).cover(pixel))
  }

  color
}

// A round pad with a notch in it. A few have a flower.
fn Plant.lily(self, offset: Vec2, pixel: F32) -> Rgba {
  facing = offset.rotate(direction(@luck * 90))
  notch = saturate(0.5 + (facing.y.abs() - facing.x * 0.3) / pixel)
  leaf = green_leaf.mix(pale_leaf, fract(@luck * 17) * 0.5) * (0.7 + 0.3 * offset.length())
  pad = over(transparent, leaf, circle(offset, 1).cover(pixel) * notch)
  petals = 0.42 + 0.09 * sin(facing.y.atan2(facing.x) * 8)
  if fract(@luck * 31) > 0.25 { return pad }
  over(pad, white.mix(petal, saturate(offset.length() * 3)), circle(offset, petals).cover(pixel))
}

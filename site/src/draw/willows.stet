// The willows that lean in over the fence, on every side but behind the parking bays.
import gpu
import graphics { RenderPass }
import random
import shading {
  Quad, Rgba, Vec2, fract, mix, noise, saturate, sin, smoothstep, transparent, vec2, white,
}
import ../rules/grid { site_size }
import ../rules/layout { shore }
import ./light { Light, normal_of }
import ./plants { dark_leaf, green_leaf, pale_leaf }
import ./shapes { over }

// `luck` is a random number from 0 to 1, which makes each tree a little different.
pub data Willow { at: Vec2, radius: F32, luck: F32 }

// The tallest come last, so that they're drawn on top.
pub fn hedgerow(seed: Int) -> List<Willow> {
  var rng = random.new(u64.wrap(seed)), willows = List<Willow>()
  for k in 0..64 {
    (along, luck) = (F32(rng.float()), F32(rng.float()))
    at = match k % 4 {
      0 => vec2(mix(shore + 6, site_size.x, along), -1.2)
      1 => vec2(site_size.x + 1, along * site_size.y)
      2 => vec2(along * site_size.x, site_size.y + 1.2)
      else => vec2(-1.8, mix(16, site_size.y, along))
    }

    willows.push(Willow { at, radius: 2.8 + 2.6 * luck * luck, luck })
  }

  willows.sorted_by(willow => willow.radius)
}

pub fn draw_willows(edit pass: RenderPass, willows: [Willow], light: Light, pixel_size: F32) {
  trees = gpu.Buffer.of(willows)
  pass.draw_quads(
    trees,
    :multiply,
    tree => Quad.square(tree.at + light.shadow_offset(tree.radius * 0.35), tree.radius * 1.25),
    (pixel, tree) => tree.shadow_at((pixel.uv - 0.5) * 2.5, light),
  )
  pass.draw_quads(
    trees,
    :premultiplied,
    tree => Quad.square(tree.at, tree.radius * 1.25),
    (pixel, tree) => tree.color_at((pixel.uv - 0.5) * 2.5, light, pixel_size / tree.radius),
  )
}

// From here on, `offset` and `pixel` are in units of the tree's radius.
fn Willow.leafiness(self, offset: Vec2) -> F32 {
  at = offset * @radius + @luck * 99
  0.65 * noise(at * 0.7) + 0.35 * noise(at.rotate(vec2(1.9, 1.2)))
}

// The distance to the ragged edge of the crown.
fn Willow.crown(self, offset: Vec2) -> F32 { offset.length() - 0.72 - 0.45 * @leafiness(offset) }

fn Willow.shadow_at(self, offset: Vec2, light: Light) -> Rgba {
  white.mix(light.shade(), 0.7 * smoothstep(0.1, -0.15, @crown(offset))).opaque()
}

fn Willow.color_at(self, offset: Vec2, light: Light, pixel: F32) -> Rgba {
  swayed = offset + vec2(sin(light.time * 0.9 + @luck * 20) * 0.025, 0)
  height = @leafiness(swayed)
  nearby = vec2(@leafiness(swayed + vec2(0.04, 0)), @leafiness(swayed + vec2(0, 0.04)))
  normal = normal_of((nearby - height) * 9 - offset * 0.8)
  outer_leaf = green_leaf.mix(pale_leaf, fract(@luck * 13) * 0.45)
  leaf = dark_leaf.mix(outer_leaf, saturate(height * 1.5 - 0.35 * offset.length()))
  over(
    transparent,
    leaf * light.on(@at + offset * @radius, normal),
    saturate(0.5 - @crown(swayed) / pixel),
  )
}

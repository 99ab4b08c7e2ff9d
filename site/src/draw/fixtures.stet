// The yard's fixtures: lines between the parking bays, cones along the shore, and the floodlight.
import gpu
import graphics { RenderPass }
import shading { Quad, Rgba, Vec2, black, gray, noise, smoothstep, srgb, vec2, vec3, white }
import ../rules/earth { fleet_size }
import ../rules/layout { shore }
import ../rules/yard { bay }
import ./light { Light, floodlight, normal_of }
import ./shapes { circle, over, slab }

const orange = srgb(0xff5c14)

pub fn draw_bays(edit pass: RenderPass, light: Light) {
  spacing = bay(1).at.x - bay(0).at.x
  pass.draw_quads(
    gpu.Buffer.of(List.filled_by(fleet_size, id => bay(id).at + vec2(spacing / 2, 0))),
    :alpha,
    middle => Quad.rectangle(middle, vec2(0.3, 9), 0),
    (pixel, _) => {
      at = pixel.position_2d()
      (light.on(at, vec3(0, 0, 1)) * 0.9).with_alpha(0.35 + 0.5 * noise(at * 2.5))
    },
  )
}

pub fn row_of_cones() -> List<Vec2> { List.filled_by(10, k => vec2(shore + 1.5, 4 + 5.7 * F32(k))) }

pub fn draw_cones(edit pass: RenderPass, cones: [Vec2], light: Light, pixel_size: F32) {
  pass.draw_quads(
    gpu.Buffer.of(cones),
    :premultiplied,
    at => Quad.square(at, 1.6),
    (pixel, at) => cone(pixel.position_2d() - at, at, light, pixel_size),
  )
}

fn cone(offset: Vec2, at: Vec2, light: Light, pixel: F32) -> Rgba {
  shadow =
    black.with_alpha(0.45 * smoothstep(0.65, 0.25, (offset - light.shadow_offset(0.4)).length()))
  base = over(
    shadow,
    orange * light.on(at, vec3(0, 0, 1)) * 0.55,
    slab(offset, vec2(0.52, 0.52), 0.12).cover(pixel),
  )
  side = circle(offset, 0.42)
  paint = if 0.16 < offset.length() < 0.28 { white } else { orange }
  over(base, paint * light.on(at, normal_of(side.outward * -0.7)), side.cover(pixel))
}

// The floodlight hangs from a boom, which reaches in over the north fence.
pub fn draw_floodlight(edit pass: RenderPass, light: Light, pixel_size: F32) {
  pass.draw_quads(
    gpu.Buffer.of([floodlight]),
    :premultiplied,
    at => Quad.rectangle(vec2(at.x, at.y / 2), vec2(3, at.y + 2), 0),
    (pixel, at) => {
      offset = pixel.position_2d() - at
      (boom, hood) =
        (slab(offset + vec2(0, at.y), vec2(0.15, at.y), 0), slab(offset, vec2(0.95, 0.5), 0.25))
      steel = over(
        shading.transparent,
        gray(0.3) * light.on(at, normal_of(boom.bevel(0.15))),
        boom.cover(pixel_size),
      )
      over(steel, gray(0.16) * light.on(at, normal_of(hood.bevel(0.3))), hood.cover(pixel_size))
    },
  )
}

// Draws rain: the drops as they fall, and the rings that they make on water.
import gpu
import graphics { RenderPass }
import shading { Quad, Vec2, floor, fract, sin, smoothstep, vec2, vec3 }
import ../rules/grid { site_size }
import ./light { Light }
import ./shapes { scatter }

const most_drops = 900
const slant = vec2(0.5, 1.5)

// Drops have no state. Each is known by its number, and falls somewhere new twice a second.
pub fn draw_rain(edit pass: RenderPass, light: Light) {
  count = (light.rain * most_drops).to_int_clamped(0, most_drops)
  pass.draw_quads(
    gpu.Buffer.of(List.filled_by(count, k => F32(k))),
    :add,
    drop => {
      life = light.time * 2 + drop * 0.618
      head = scatter(vec2(drop, floor(life))) * site_size + slant * (fract(life) * 7 - 7)
      Quad.stroke(head - slant, head, 0.05)
    },
    (pixel, _) => light.on(pixel.position_2d(), vec3(0, 0, 1)).with_alpha(0.4 * pixel.uv.x),
  )
}

// The slope of the water's surface. Each square of this size has a ring of its own.
pub fn rain_rings(at: Vec2, light: Light) -> Vec2 {
  if light.rain == 0 { return Vec2.zero() }
  square = (at / 2.2).map(floor)
  life = light.time * 1.1 + scatter(square).x
  offset = at / 2.2 - square - 0.35 - scatter(square + floor(life)) * 0.3
  from_crest = offset.length() - fract(life) * 0.3
  height = sin(from_crest * 55) * smoothstep(0.09, 0, from_crest.abs()) * (1 - fract(life))
  offset.normalize_or_zero() * (height * light.rain)
}

// Draws the tow chain, a link at a time.
import gpu
import graphics { RenderPass }
import shading { Quad, Rgba, Vec2, black, sin, smoothstep, srgb, vec2 }
import ../rules/fleet { chain_length }
import ./dozer { Dozer }
import ./light { Light, normal_of }
import ./shapes { over, slab }

// It's painted, so that it shows against both gravel and mud.
const paint = srgb(0xffd21f)
const link_count = 11

// Every other link is seen on edge, so it's narrower.
data Link { from: Vec2, to: Vec2, width: F32 }

// The chain is hooked to whichever end of a machine is nearer the other machine.
fn hitch(dozer: Dozer, other: Dozer) -> Vec2 {
  dozer.place(vec2(shading.clamp(dozer.local(other.at).x, -3, 3.4), 0))
}

// A slack chain lies in a curve.
fn links(tractor: Dozer, wreck: Dozer) -> List<Link> {
  (from, to) = (hitch(tractor, wreck), hitch(wreck, tractor))
  slack = max(chain_length - (tractor.at - wreck.at).length(), 0)
  bulge = (to - from).normalize_or_zero().perpendicular() * slack.sqrt() * 1.2
  joints = List.filled_by(link_count + 1, k => {
    t = F32(k) / link_count
    from.mix(to, t) + bulge * sin(t * 3.1416)
  })

  List.filled_by(link_count, k => Link {
    from: joints[k],
    to: joints[k + 1],
    width: if k % 2 == 0 { 0.32 } else { 0.13 },
  })
}

pub fn draw_chain(
  edit pass: RenderPass,
  tractor: Dozer,
  wreck: Dozer,
  light: Light,
  pixel_size: F32,
) {
  pass.draw_quads(
    gpu.Buffer.of(links(tractor, wreck)),
    :premultiplied,
    link => Quad.stroke(link.from, link.to, 0.65),
    (pixel, link) => link.color_at(pixel.position_2d(), light, pixel_size),
  )
}

fn Link.color_at(self, place: Vec2, light: Light, pixel: F32) -> Rgba {
  along = (@to - @from).normalize_or_zero()
  offset = place - @from.mix(@to, 0.5)
  half = vec2((@to - @from).length() / 2 + 0.12, @width)
  outline = slab(vec2(along.dot(offset), along.cross(offset)), half, @width)
  normal = normal_of(outline.bevel(0.14).rotate(along))
  metal = paint * light.on(place, normal) + light.gleam(normal) * 0.6
  shadow = black.with_alpha(0.6 * smoothstep(0.25, 0, outline.distance))
  over(shadow, metal, outline.cover(pixel) * smoothstep(-0.26, -0.2, outline.distance))
}

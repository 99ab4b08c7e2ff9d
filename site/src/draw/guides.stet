// Marks that help the player to plan. They aren't part of the site, so no light falls on them.
import gpu
import graphics { RenderPass }
import shading { Quad, Rgba, Vec2, abs, fract, smoothstep, srgb, vec2 }
import ../rules/fleet { Fleet }
import ../rules/room { chain_reach }
import ../rules/grid { site_size }
import ../rules/yard { safe_line }
import ./ground { past_the_fence }
import ./shapes { stripes }
import ./terrain { Maps }

const chalk = srgb(0xfff6dc)
const gloom = srgb(0x141c2c)
const soft = srgb(0xff4a3a)
const doubtful = srgb(0xffb000)

// These are the opacities of dashed lines.
const plain: F32 = 0.8
const faint: F32 = 0.25

// Darkens the ground that would let a machine sink, and marks in amber what would only just carry
// one.
pub fn draw_survey(edit pass: RenderPass, maps: Maps, opacity: F32) {
  pass.fill_with_alpha(:alpha, pixel => {
    at = pixel.position_2d()
    spare = maps.patch_at(at).strength - 1
    edge = max(pixel.width_of(_ => spare), 0.0001)
    hatching = smoothstep(0.09, 0.04, abs(fract((at.x + at.y) / 2) - 0.5))
    tint = if spare < 0 {
      gloom.mix(soft, hatching * 0.6).with_alpha(0.72)
    } else {
      doubtful.with_alpha(0.75 * smoothstep(0.5, 0.1, spare))
    }

    marked = tint.mix(soft.opaque(), smoothstep(1.8, 0.8, abs(spare) / edge))
    marked.rgb().with_alpha(marked.a * opacity * (1 - past_the_fence(at)))
  })
}

// Shows the line to tow over, and until there's a wreck to tow, how near each one the driver has to
// get. The line is faint then, but it's still there, since gravel is counted from it.
pub fn draw_goal(edit pass: RenderPass, fleet: Fleet, time: F32) {
  draw_safe_line(edit pass, time, if fleet.hooked is none { faint } else { plain })
  if fleet.hooked is none {
    pass.draw_quads(
      gpu.Buffer.of(fleet.rescue_list().map(machine => machine.pose.at)),
      :alpha,
      wreck => Quad.square(wreck, chain_reach + 1),
      (pixel, wreck) => reach_ring(pixel.position_2d() - wreck, time),
    )
  }
}

fn draw_safe_line(edit pass: RenderPass, time: F32, opacity: F32) {
  pass.draw_quads(
    gpu.Buffer.of([vec2(safe_line, site_size.y / 2)]),
    :alpha,
    middle => Quad.rectangle(middle, vec2(1, site_size.y), 0),
    (pixel, _) => dashes(
      pixel.position_2d().x - safe_line,
      pixel.position_2d().y / 2 + time * 0.4,
      0.22,
      opacity,
    ),
  )
}

fn reach_ring(offset: Vec2, time: F32) -> Rgba {
  turns = offset.y.atan2(offset.x) / 6.2832
  dashes(offset.length() - chain_reach, turns * 64 + time * 0.4, 0.11, plain)
}

fn dashes(across: F32, along: F32, width: F32, opacity: F32) -> Rgba {
  chalk.with_alpha(opacity * stripes(along) * smoothstep(width + 0.04, width - 0.04, abs(across)))
}

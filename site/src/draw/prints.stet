// The prints that tracks leave. Each lasts until it weathers away, or the ground under it moves.
import gpu
import graphics { RenderPass }
import shading { Quad, Rgba, Vec2, rgb, saturate, smoothstep, vec2, white }
import ../rules/grid { cell_at, ticks_a_second }
import ../rules/job { Job }
import ./dozer { Dozer, cleat_spacing, track_offset }
import ./shapes { slab }
import ./terrain { Maps }

const lifetime = 50 * ticks_a_second

// `height` is the ground's when the print was made, and `freshness` falls from 1 to 0.
data Print { at: Vec2, forward: Vec2, height: i32, freshness: F32 = 1 }

pub type Prints { prints: List<Print> }

pub fn Prints.new() -> Prints { Prints { prints: [] } }

// A track leaves a print each time that it has gone round by one more cleat.
pub fn Prints.stamp(edit self, job: Job, before: Dozer, after: Dozer) {
  for track in 0..2 {
    if cleats_passed(before, track) == cleats_passed(after, track) { continue }
    at = after.place(vec2(0, if track == 0 { -track_offset } else { track_offset }))
    @prints.push(Print { at, forward: after.forward, height: height_at(job, at) })
  }
}

fn cleats_passed(dozer: Dozer, track: Int) -> F32 {
  (dozer.run.component(track) / cleat_spacing).floor()
}

fn height_at(job: Job, at: Vec2) -> i32 { i32(job.earth.cells[cell_at(at)].height()) }

pub fn Prints.weather(edit self, job: Job, ticks: Int) {
  for edit print in @prints { print.freshness -= F32(ticks) / lifetime }
  @prints.retain(
    print => print.freshness > 0 and (height_at(job, print.at) - print.height).abs() < 70
  )
}

pub fn Prints.draw(self, edit pass: RenderPass, maps: Maps) {
  pass.draw_quads(
    gpu.Buffer.of(@prints),
    :multiply,
    print => Quad {
      center: print.at,
      across: print.forward * 0.3,
      down: print.forward.perpendicular() * 0.8,
    },
    (pixel, print) => print.tint((pixel.uv - 0.5) * vec2(0.6, 1.6), maps),
  )
}

// A cleat cuts a dark slot, in a band that the whole track has pressed down.
fn Print.tint(self, at: Vec2, maps: Maps) -> Rgba {
  slot = smoothstep(0.06, -0.06, slab(at, vec2(0.11, 0.62), 0.08).distance)
  band = smoothstep(0.8, 0.55, at.y.abs()) * 0.12
  is_dry = smoothstep(0.02, -0.02, maps.patch_at(@at).pool)
  white.mix(rgb(0.56, 0.48, 0.42), saturate(slot * 0.8 + band) * @freshness.powi(2) * is_dry)
    .opaque()
}

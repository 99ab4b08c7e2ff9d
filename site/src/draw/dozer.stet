// Draws a bulldozer from above, a part at a time from the tracks up. The parts are placed in the
// machine's own frame, where x is ahead and y is to its right.
import shading {
  Quad, Rgb, Rgba, Vec2, gray, mix, noise, saturate, smoothstep, srgb, transparent, vec2, white,
}
import ../livery { livery_of }
import ../rules/blade { edge_ahead, half_width }
import ../rules/forces { deepest }
import ../rules/machine { Machine }
import ../rules/pose { Pose }
import ./framing { Bounds }
import ./ground { wet_clay }
import ./light { Light, normal_of }
import ./shapes { Shape, circle, over, slab, stripes }

const steel = srgb(0x34363b)
const worn_steel = srgb(0x8b8a86)
const chrome = srgb(0xe6ecf0)
const glass = srgb(0x1c4a63)
const roof = srgb(0xf6f2e6)
const amber = srgb(0xff8a14)

pub const track_offset: F32 = 1.85
pub const cleat_spacing: F32 = 0.55
pub const exhaust_stack = vec2(1.0, 0.5)
pub const beacon = vec2(-1.55, 0)

// Every part of a machine is inside this box, in its own frame.
const box_middle = vec2(0.4, 0)
const box_reach = vec2(4, 3.6)

// The part of the site that a machine is drawn in.
pub fn outline_of(pose: Pose) -> Bounds {
  (middle, forward) = (pose.place(box_middle), pose.forward())
  reach = forward.abs() * box_reach.x + forward.perpendicular().abs() * box_reach.y
  Bounds { low: middle - reach, high: middle + reach }
}

// `sunk`, `lift` and `grime` run from 0 to 1. `run` is how far the left and right tracks have gone
// round, in cells.
pub data Dozer {
  at: Vec2,
  forward: Vec2,
  paint: Rgb,
  sunk: F32 = 0,
  lift: F32 = 1,
  grime: F32 = 0,
  run: Vec2 = Vec2.zero(),
}

pub fn Dozer.new(machine: Machine) -> Dozer {
  var dozer = Dozer {
    at: machine.pose.at,
    forward: machine.pose.forward(),
    paint: srgb(livery_of(machine.id).paint),
  }

  dozer.follow(machine)
  dozer
}

// Catches up with the machine after a tick.
pub fn Dozer.follow(edit self, machine: Machine) {
  turned = @forward.cross(machine.pose.forward()) * track_offset
  spin = if machine.gait == :spinning { machine.levers.throttle * 0.19 } else { 0 }
  if machine.gait != :dragged { @run += vec2(turned, -turned) + (machine.travel + spin) }

  is_up = machine.levers.blade == :raised or machine.levers.throttle < 0
  (@at, @forward) = (machine.pose.at, machine.pose.forward())
  @lift = mix(@lift, if is_up { 1 } else { 0 }, 0.12)
  @sunk = F32(machine.sinkage) / deepest
  @grime = max(@grime - 0.0002, @sunk)
}

pub fn Dozer.quad(self) -> Quad { Quad.square(@at, 8) }

// These two convert between the machine's own frame and the site's.
pub fn Dozer.place(self, offset: Vec2) -> Vec2 { @at + offset.rotate(@forward) }

pub fn Dozer.local(self, place: Vec2) -> Vec2 {
  vec2((place - @at).dot(@forward), @forward.cross(place - @at))
}

// The topmost part at one pixel, so far. `mud_line` is the height below which parts are hidden.
data Coat { color: Rgba = transparent, slope: Vec2 = Vec2.zero(), pixel: F32, mud_line: F32 }

// Adds a part whose top is at `height`, which shades the parts around its foot.
fn Coat.add(edit self, shape: Shape, color: Rgb, height: F32, bevel: F32 = 0.16) {
  cover = shape.cover(@pixel) * smoothstep(-0.04, 0.04, height - @mud_line)
  stained = color.mix(wet_clay, 0.85 * smoothstep(0.4, 0.05, height - @mud_line))
  shaded = @color.rgb() * mix(0.5, 1, smoothstep(0, 0.3, shape.distance))
  @color = over(shaded.with_alpha(@color.a), stained, cover)
  @slope = @slope.mix(shape.bevel(bevel), cover)
}

// The result is premultiplied.
pub fn Dozer.color_at(self, place: Vec2, light: Light, pixel: F32) -> Rgba? {
  at = @local(place)
  if slab(at - box_middle, box_reach, 0.2).distance > 0 { return none }

  // A sunk machine lists to one side.
  lumps = noise(at * 1.3 + 7) - 0.5
  var coat = Coat { pixel, mud_line: @sunk * (1.05 + 0.13 * at.y - 0.05 * at.x + 0.6 * lumps) }
  @add_tracks(edit coat, at)
  @add_blade(edit coat, at)
  @add_body(edit coat, at)

  splashes = smoothstep(0.72, 0.8, noise(at * 3.1) * (0.55 + 0.5 * @grime))
  color = coat.color.rgb().mix(wet_clay * coat.color.a, splashes * 0.8)
  normal = normal_of(coat.slope.rotate(@forward))
  lit = color * light.on(place, normal) + light.gleam(normal) * (0.25 * coat.color.a)
  lit.with_alpha(coat.color.a)
}

fn Dozer.add_tracks(self, edit coat: Coat, at: Vec2) {
  run = if at.y < 0 { @run.x } else { @run.y }
  cleats = steel.mix(worn_steel, stripes((at.x - run) / cleat_spacing))
  coat.add(slab(at, vec2(2.4, 1.4), 0.1), steel, 0.9)
  coat.add(
    slab(vec2(at.x, at.y.abs() - track_offset), vec2(2.85, 0.66), 0.3),
    cleats,
    1,
    bevel: 0.2,
  )
}

fn Dozer.add_blade(self, edit coat: Coat, at: Vec2) {
  side = at.y.abs()
  coat.add(
    slab(vec2(at.x - 1.6, side - 2.68), vec2(1.9, 0.15), 0.1),
    @paint * 0.75,
    0.9 + @lift * 0.2,
  )
  coat.add(slab(vec2(at.x - 2.9, side - 1.02), vec2(0.6, 0.08), 0.05), chrome, 1.6, bevel: 0.08)

  // The blade's ends curve forward, and more of its face shows when it's raised.
  across = at.x - (edge_ahead - 0.4 - 0.12 * @lift) - 0.03 * side * side
  face = @paint.mix(chrome * 0.7, smoothstep(0.04, 0.12, across))
  coat.add(
    slab(vec2(across, at.y), vec2(0.26 + 0.12 * @lift, half_width + 0.1), 0.1),
    face,
    1.2 + @lift * 0.3,
  )
}

fn Dozer.add_body(self, edit coat: Coat, at: Vec2) {
  side = at.y.abs()
  chevrons = @paint.mix(steel, stripes((at.x + side) / 0.6))
  coat.add(slab(at + vec2(2.75, 0), vec2(0.42, 1.15), 0.12), chevrons, 1.4)
  coat.add(slab(at + vec2(1.1, 0), vec2(1.45, 1.62), 0.25), @paint, 1.6)
  coat.add(slab(vec2(at.x - 1.9, side - 1.02), vec2(0.65, 0.17), 0.12), steel, 1.6)

  vents = stripes(at.x / 0.3) * slab(at - vec2(2, 0), vec2(0.46, 0.5), 0.05).cover(coat.pixel)
  coat.add(slab(at - vec2(1.4, 0), vec2(1.45, 0.85), 0.3), @paint.mix(steel, vents), 2, bevel: 0.35)
  coat.add(circle(at - exhaust_stack, 0.22), gray(0.02), 3)

  coat.add(slab(at + vec2(0.95, 0), vec2(1.25, 1.28), 0.35), glass, 2.6, bevel: 0.4)
  coat.add(slab(at + vec2(1.08, 0), vec2(0.92, 1), 0.28), roof, 3, bevel: 0.22)
  coat.add(circle(at - beacon, 0.25), amber, 3.2, bevel: 0.25)
}

// What to multiply the ground by. A machine that has sunk stands lower, so its shadow is shorter.
pub fn Dozer.shadow_at(self, place: Vec2, light: Light) -> Rgba {
  low = @local(place - light.shadow_offset(0.6 * (1 - @sunk)))
  high = @local(place - light.shadow_offset(1.7 - @sunk))
  lifted = @local(place - light.shadow_offset((0.3 + 0.3 * @lift) * (1 - @sunk)))
  hull = slab(low, vec2(2.9, 2.5 - @sunk), 0.4).distance
  cab = slab(high + vec2(1, 0), vec2(1.3, 1.3), 0.4).distance
  blade = slab(lifted - vec2(edge_ahead - 0.4, 0), vec2(0.35, half_width), 0.2).distance
  white.mix(light.shade(), smoothstep(0.3, -0.15, min(min(hull, cab), blade))).opaque()
}

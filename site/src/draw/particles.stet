// Smoke, dust, flying mud and ripples. They're only for show, and carry none of the site's soil.
import gpu
import graphics { RenderPass }
import random { Rng }
import shading { Quad, Rgb, Rgba, Vec2, abs, direction, gray, mix, noise, smoothstep, vec2, vec3 }
import ../rules/blade { edge_ahead, half_width }
import ../rules/earth { Earth }
import ../rules/forces { most_grip }
import ../rules/machine { Machine }
import ./dozer { Dozer, exhaust_stack, track_offset }
import ./ground { wet_clay }
import ./light { Light }
import ./terrain { Maps }

const wind = vec2(0.03, -0.01)
const dust = shading.srgb(0xe8dcc8)

type Kind = puff | clod | ripple

// `age` runs from 0 to 1, by `aging` each tick. Speeds are in cells a tick.
data Particle {
  kind: Kind,
  at: Vec2,
  velocity: Vec2 = Vec2.zero(),
  color: Rgba,
  radius: F32,
  aging: F32,
  age: F32 = 0,
}

pub type Particles { all: List<Particle>, rng: Rng }

pub fn Particles.new() -> Particles { Particles { all: [], rng: random.new(1) } }

pub fn Particles.step(edit self) {
  for edit particle in @all {
    particle.age += particle.aging
    particle.at += particle.velocity
    particle.velocity =
      particle.velocity.mix(if particle.kind == :puff { wind } else { Vec2.zero() }, 0.05)
  }

  @all.retain(particle => particle.age < 1)
}

fn Particles.chance(edit self) -> F32 { F32(@rng.float()) }

fn Particles.jitter(edit self, most: F32) -> Vec2 {
  direction(@chance() * 6.2832) * (@chance() * most)
}

// Gives off whatever a machine would in one tick.
pub fn Particles.emit(edit self, earth: Earth, machine: Machine, dozer: Dozer) {
  is_straining = machine.gait is :driving | :spinning
  strain = min(F32(machine.effort) / most_grip, 1)
  if is_straining and @chance() < 0.25 + 0.4 * strain { @exhaust(dozer, strain) }
  if machine.gait == :spinning or (machine.gait != :resting and machine.sinkage > 0) {
    @fling_mud(machine, dozer)
  }

  if machine.travel > 0.02 and earth.blades[machine.id].gravel > 2000 and @chance() < 0.35 {
    @raise_dust(dozer)
  }

  if machine.sinkage > 0 and @chance() < 0.04 {
    @ripple(dozer.at + direction(@chance() * 6.2832) * 3, 2.2)
  }
}

// The harder an engine works, the blacker its smoke.
fn Particles.exhaust(edit self, dozer: Dozer, strain: F32) {
  velocity = @jitter(0.03)
  color = gray(mix(0.25, 0.015, strain)).with_alpha(0.25 + 0.3 * strain)
  @all.push(Particle {
    kind: :puff,
    at: dozer.place(exhaust_stack),
    velocity,
    color,
    radius: 2.3,
    aging: 0.011,
  })
}

fn Particles.either_side(edit self) -> F32 {
  if @chance() < 0.5 { -1 } else { 1 }
}

fn Particles.fling_mud(edit self, machine: Machine, dozer: Dozer) {
  backward: F32 = if machine.levers.throttle < 0 { 1 } else { -1 }
  at = dozer.place(vec2(backward * 2.8, @either_side() * track_offset)) + @jitter(0.5)
  velocity = dozer.forward * (backward * 0.14) + @jitter(0.12)
  color = (wet_clay * (0.4 + 0.7 * @chance())).opaque()
  radius = 0.12 + 0.2 * @chance()
  @all.push(Particle { kind: :clod, at, velocity, color, radius, aging: 0.02 })
}

fn Particles.raise_dust(edit self, dozer: Dozer) {
  at = dozer.place(vec2(edge_ahead + 0.5, @either_side() * (half_width + 0.5)))
  velocity = @jitter(0.04)
  @all.push(Particle {
    kind: :puff,
    at,
    velocity,
    color: dust.with_alpha(0.25),
    radius: 2,
    aging: 0.016,
  })
}

pub fn Particles.ripple(edit self, at: Vec2, radius: F32) {
  @all.push(Particle { kind: :ripple, at, color: gray(0.7).with_alpha(0.4), radius, aging: 0.011 })
}

// Ripples go under the machines, and only show on water.
pub fn Particles.draw_ripples(self, edit pass: RenderPass, maps: Maps, light: Light) {
  pass.draw_quads(
    gpu.Buffer.of(@all.filter(particle => particle.kind == :ripple)),
    :alpha,
    Particle.quad,
    (pixel, ripple) => {
      at = pixel.position_2d()
      crest =
        smoothstep(0.13, 0.02, abs((at - ripple.at).length() - ripple.age * (ripple.radius - 0.15)))
      ripple.lit(light, crest * (1 - ripple.age) * smoothstep(0, 0.04, maps.patch_at(at).pool))
    },
  )
}

pub fn Particles.draw_airborne(self, edit pass: RenderPass, light: Light) {
  pass.draw_quads(
    gpu.Buffer.of(@all.filter(particle => particle.kind != :ripple)),
    :alpha,
    Particle.quad,
    (pixel, particle) => particle.lit(light, particle.density_at(pixel.position_2d())),
  )
}

fn Particle.quad(self) -> Quad { Quad.square(@at, @radius) }

fn Particle.lit(self, light: Light, density: F32) -> Rgba {
  (@color.rgb() * light.on(@at, vec3(0, 0, 1))).with_alpha(@color.a * density)
}

// A clod is solid until it's gone, and a puff swells and thins.
fn Particle.density_at(self, place: Vec2) -> F32 {
  distance = (place - @at).length() / @radius
  if @kind == :clod {
    return smoothstep(1, 0.7, distance) * smoothstep(1, 0.7, @age)
  }

  swollen = mix(0.2, 1, @age.sqrt())
  smoothstep(swollen, swollen * 0.2, distance) * (1 - @age).pow(1.5) * (0.5 + noise(place * 1.5))
}

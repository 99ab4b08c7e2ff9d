// Everything is lit by the same light, which makes the parts look like one place. A day lasts five
// minutes, and after dark there's only the moon, a floodlight and the driver's lamps.
import shading {
  Rgb, Vec2, Vec3, cos, fract, gray, mix, noise, rgb, saturate, sin, smoothstep, vec2, vec3,
}

const day_seconds: F32 = 300

const noon_sun = rgb(1.2, 1.05, 0.8)
const low_sun = rgb(1.7, 0.8, 0.32)
const moon = rgb(0.1, 0.16, 0.3)
const day_sky = rgb(0.26, 0.34, 0.47)
const dusk_sky = rgb(0.27, 0.22, 0.36)
const night_sky = rgb(0.035, 0.06, 0.14)
const rainy_tint = rgb(1.05, 1.1, 1.1)
const lamplight = rgb(1, 0.82, 0.52)

pub const floodlight = vec2(35, 8)

// A lamp that faces nowhere is off.
pub data Headlamp { at: Vec2 = Vec2.zero(), forward: Vec2 = Vec2.zero() }

// `toward_sun` is a unit vector whose z is up, and at night it points to the moon. `time` is in
// seconds, and `darkness` and `rain` run from 0 to 1.
pub data Light {
  toward_sun: Vec3,
  sun: Rgb,
  sky: Rgb,
  headlamp: Headlamp,
  darkness: F32,
  rain: F32,
  time: F32,
}

pub fn Light.new(time: F32, rain: F32, headlamp: Headlamp) -> Light {
  // The day begins in the middle of the morning, and the sun spends most of it above the horizon.
  angle = (fract(time / day_seconds) - 0.16) * 6.2832
  altitude = (cos(angle) + 0.62) / 1.62
  (darkness, lowness) = (smoothstep(0.12, -0.08, altitude), smoothstep(0.55, 0.12, altitude))
  Light {
    toward_sun: vec3(sin(angle) * 0.6, -0.68, mix(0.62, 0.42, lowness)).normalize_or_zero(),
    sun: noon_sun.mix(low_sun, lowness).mix(moon, darkness) * (1 - 0.65 * rain),
    sky: day_sky.mix(dusk_sky, lowness).mix(night_sky, darkness) * gray(1).mix(rainy_tint, rain),
    headlamp,
    darkness,
    rain,
    time,
  }
}

// Where the shadow of something this high falls, from its foot.
pub fn Light.shadow_offset(self, height: F32) -> Vec2 {
  @toward_sun.xy() * (-height / @toward_sun.z)
}

// How thick the clouds are over a place, from 0 to 1.
pub fn Light.cloud(self, at: Vec2) -> F32 {
  drifted = at + vec2(-1.1, 0.35) * @time
  smoothstep(0.5, 0.8, 0.7 * noise(drifted / 34) + 0.3 * noise(drifted / 11))
}

// The light that falls on a surface. `exposure` is 0 in shadow, and 1 in the open.
pub fn Light.on(self, at: Vec2, normal: Vec3, exposure: F32 = 1) -> Rgb {
  direct = saturate(normal.dot(@toward_sun)) * exposure * (1 - 0.35 * @cloud(at))
  @sun * direct + @sky * (0.55 + 0.45 * normal.z) + @lamps(at, normal)
}

fn Light.lamps(self, at: Vec2, normal: Vec3) -> Rgb {
  aim = (at - @headlamp.at).normalize_or_zero().dot(@headlamp.forward)
  beam = smoothstep(0.78, 0.96, aim) * 4 + 0.45 * @headlamp.forward.length()
  strength = beam * falling_from(Vec3.of(@headlamp.at - at, 3.5), normal)
    + 2 * falling_from(Vec3.of(floodlight - at, 9), normal)
  lamplight * (strength * max(@darkness, @rain * 0.3))
}

fn falling_from(lamp: Vec3, normal: Vec3) -> F32 {
  saturate(normal.dot(lamp.normalize_or_zero()) + 0.12) / (1 + lamp.length_squared() / 70)
}

// What a shadow on level ground does to its color.
pub fn Light.shade(self) -> Rgb { @sky / (@sky + @sun * @toward_sun.z) }

// The sun's highlight on something shiny, as it's seen from above.
pub fn Light.gleam(self, normal: Vec3) -> Rgb {
  halfway = (@toward_sun + vec3(0, 0, 1)).normalize_or_zero()
  @sun * saturate(normal.dot(halfway)).powi(48)
}

// The direction that a surface faces, from how steeply it rises to the east and the south.
pub fn normal_of(slope: Vec2) -> Vec3 { Vec3.of(-slope, 1).normalize_or_zero() }

expect Light(0, 0, Headlamp {}).darkness == 0 and Light(198, 0, Headlamp {}).darkness == 1

// Everything is lit by the same light, which makes the parts look like one place.
import shading { Rgb, Vec2, Vec3, noise, rgb, saturate, smoothstep, vec2, vec3 }

// `toward_sun` is a unit vector whose z is up, and `time` is in seconds.
pub data Light { toward_sun: Vec3, sun: Rgb, sky: Rgb, time: F32 }

pub fn Light.new(time: F32) -> Light {
  Light {
    toward_sun: vec3(-0.55, -0.55, 0.63),
    sun: rgb(1.15, 1.0, 0.78),
    sky: rgb(0.3, 0.38, 0.5),
    time,
  }
}

// Where the shadow of something this high falls, from its foot.
pub fn Light.shadow_offset(self, height: F32) -> Vec2 {
  @toward_sun.xy() * (-height / @toward_sun.z)
}

// How thick the clouds are over a place, from 0 to 1.
pub fn Light.cloud(self, at: Vec2) -> F32 {
  drifted = at + vec2(-1.1, 0.35) * @time
  smoothstep(0.5, 0.8, 0.7 * noise(drifted / 34) + 0.3 * noise(drifted / 11))
}

// The light that falls on a surface. `exposure` is 0 in shadow, and 1 in the open.
pub fn Light.on(self, at: Vec2, normal: Vec3, exposure: F32 = 1) -> Rgb {
  direct = saturate(normal.dot(@toward_sun)) * exposure * (1 - 0.4 * @cloud(at))
  @sun * direct + @sky * (0.55 + 0.45 * normal.z)
}

// What a shadow on level ground does to its color.
pub fn Light.shade(self) -> Rgb { @sky / (@sky + @sun * @toward_sun.z) }

// The sun's highlight on something shiny, as it's seen from above.
pub fn Light.gleam(self, normal: Vec3) -> Rgb {
  halfway = (@toward_sun + vec3(0, 0, 1)).normalize_or_zero()
  @sun * saturate(normal.dot(halfway)).powi(48)
}

// The direction that a surface faces, from how steeply it rises to the east and the south.
pub fn normal_of(slope: Vec2) -> Vec3 { Vec3.of(-slope, 1).normalize_or_zero() }

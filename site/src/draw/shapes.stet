// Shapes are cut out of quads by their distance from each pixel, which is negative inside them.
import shading { Rgb, Rgba, Vec2, fract, saturate, sign, smoothstep, vec2, vec3 }

// `outward` points to the nearest edge.
pub data Shape { distance: F32, outward: Vec2 }

pub fn circle(at: Vec2, radius: F32) -> Shape {
  Shape { distance: at.length() - radius, outward: at.normalize_or_zero() }
}

// A box about the origin that reaches `half` each way, and has round corners.
pub fn slab(at: Vec2, half: Vec2, corner: F32) -> Shape {
  past = at.abs() - half + corner
  outside = past.max(Vec2.zero())
  nearest_side = if past.x > past.y { vec2(1, 0) } else { vec2(0, 1) }
  Shape {
    distance: outside.length() + min(max(past.x, past.y), 0) - corner,
    outward: (outside + nearest_side * 0.001).normalize_or_zero() * vec2(sign(at.x), sign(at.y)),
  }
}

// How much of a pixel of this width the shape covers.
pub fn Shape.cover(self, pixel: F32) -> F32 { saturate(0.5 - @distance / pixel) }

// The slope of a top that's rounded off over this width.
pub fn Shape.bevel(self, width: F32) -> Vec2 {
  @outward * (-1.3 * smoothstep(-width, 0, @distance))
}

// Paints over a premultiplied color.
pub fn over(under: Rgba, color: Rgb, cover: F32) -> Rgba { under.mix(color.opaque(), cover) }

// Is 1 in the middle of each unit of x, and 0 between them.
pub fn stripes(x: F32) -> F32 { smoothstep(0.32, 0.18, (fract(x) - 0.5).abs()) }

// Two numbers from 0 to 1, which look random but depend only on the key. It's all in F32s, since
// the 64-bit seed of `shading.random` is slow on a GPU.
pub fn scatter(key: Vec2) -> Vec2 {
  a = (vec3(key.x, key.y, key.x) * vec3(0.1031, 0.103, 0.0973)).map(fract)
  b = a + a.dot(vec3(a.y, a.z, a.x) + 33.33)
  vec2((b.x + b.y) * b.z, (b.x + b.z) * b.y).map(fract)
}

expect slab(vec2(5, 0), vec2(2, 1), 0.5).distance == 3
expect (slab(vec2(5, 0), vec2(2, 1), 0.5).outward - vec2(1, 0)).length() < 1e-6
expect slab(vec2(0, -0.75), vec2(2, 1), 0.5) == Shape { distance: -0.25, outward: vec2(0, -1) }

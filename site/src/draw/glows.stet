// The halos around lamps and beacons.
import gpu
import graphics { RenderPass }
import shading { Quad, Rgb, Vec2, rgb, saturate, sin, smoothstep, vec2 }
import ../rules/fleet { Duty }
import ./dozer { Dozer, beacon }
import ./light { Light, floodlight }

const amber = rgb(1, 0.42, 0.04)
const distress = rgb(1, 0.07, 0.03)
const bulb = rgb(1, 0.9, 0.65)

data Glow { at: Vec2, color: Rgb, radius: F32 }

// A machine at work blinks amber, and one that's stuck flashes red.
fn glows_of(dozer: Dozer, duty: Duty, light: Light) -> List<Glow> {
  pulse = saturate(sin(light.time * 5)).powi(2) * (0.6 + light.darkness)
  match duty {
    :parked => []
    :sunk => [Glow { at: dozer.place(beacon), color: distress * (0.15 + pulse), radius: 7 }]
    else => [
      Glow { at: dozer.place(beacon), color: amber * pulse, radius: 3.5 },
      Glow { at: dozer.place(vec2(0.1, -0.9)), color: bulb * light.darkness, radius: 1.6 },
      Glow { at: dozer.place(vec2(0.1, 0.9)), color: bulb * light.darkness, radius: 1.6 },
    ]
  }
}

pub fn draw_glows(edit pass: RenderPass, dozers: [Dozer], duties: [Duty], light: Light) {
  var glows: List<Glow> = [Glow { at: floodlight, color: bulb * light.darkness, radius: 5 }]
  for id, dozer in dozers { glows.append(glows_of(dozer, duties[id], light)) }
  pass.draw_quads(
    gpu.Buffer.of(glows),
    :add,
    glow => Quad.square(glow.at, glow.radius),
    (pixel, glow) => {
      distance = (pixel.position_2d() - glow.at).length() / glow.radius
      (glow.color * (smoothstep(1, 0, distance) / (0.45 + 60 * distance * distance))).opaque()
    },
  )
}

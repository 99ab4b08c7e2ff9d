// Draws the heap of soil that rolls along in front of a blade.
import shading { Quad, Rgba, Vec2, mix, noise, saturate, smoothstep, vec2 }
import ../rules/blade { capacity, edge_ahead, half_width }
import ../rules/cell { Soil }
import ./dozer { Dozer }
import ./ground { Surface, red_clay, strewn, wet_clay }
import ./light { Light, normal_of }

// `reach` is how far the heap sticks out, in cells, and `gravel` is its share of the soil.
pub data Load { dozer: Dozer, reach: F32, gravel: F32 }

pub fn Load.new(dozer: Dozer, soil: Soil) -> Load {
  amount = F32(soil.amount())
  Load { dozer, reach: 3.1 * (amount / capacity).sqrt(), gravel: F32(soil.gravel) / max(amount, 1) }
}

pub fn Load.quad(self) -> Quad {
  forward = @dozer.forward
  Quad {
    center: @dozer.at + forward * (edge_ahead + 1.4),
    across: forward * 2.4,
    down: forward.perpendicular() * (half_width + 1.6),
  }
}

pub fn Load.color_at(self, place: Vec2, light: Light) -> Rgba? {
  at = @dozer.local(place) - vec2(edge_ahead - 0.5, 0)
  if at.x < 0 or @reach < 0.2 { return none }

  // The soil climbs the blade and tumbles forward, and outward toward the ends.
  rolled = (@dozer.run.x + @dozer.run.y) * 0.2
  rolling = vec2(at.x - rolled, at.y)
  spread = at / vec2(@reach + 0.5, half_width + 0.3 * @reach)
  from_top = spread.length() + (noise(rolling * 1.6) - 0.5) * 0.25
  clods = vec2(noise(rolling * 2.2), noise(rolling * 2.2 + 19)) - 0.5
  mud = Surface { color: wet_clay.mix(red_clay, 0.5 + clods.x), bump: clods * 1.2, gloss: 0 }
  surface = strewn(mud, rolling, @gravel * 0.5, 0)
  normal = normal_of((surface.bump - spread * 0.75).rotate(@dozer.forward))
  color = surface.color * light.on(place, normal) * mix(1.15, 0.75, saturate(from_top))

  // It ends in a soft shadow.
  heap = smoothstep(1, 0.95, from_top)
  (color * heap).with_alpha(max(heap, 0.5 * smoothstep(1.25, 0.9, from_top)))
}

// Lays out the numbered sites. Each has a bank in the west with heaps of gravel on it, and a bog in
// the east. The wrecks lie farther out as the numbers rise, and the bog has more pools and islands.
import shading { Vec2, exp, mix, noise, random, saturate, smoothstep, vec2 }
import ./blade { grade }
import ./cell { Cell, Soil }
import ./grid { cell_count, center_of }
import ./nature { resting_water, water_table }
import ./pose { Pose }
import ./weather { Weather }

pub type SiteNumber = Int where it >= 1

pub fn site_after(number: SiteNumber) -> SiteNumber { number + 1 }

// The bank is level at least as far east as this.
pub const shore: F32 = 36

data Heap { at: Vec2, radius: F32 }

// `roughness` runs from 0 on the first site to 1 on the hardest.
pub type Layout { pub readonly wrecks: List<Pose>, heaps: List<Heap>, origin: Vec2, roughness: F32 }

pub fn Layout.new(number: SiteNumber) -> Layout {
  seed = number % 1000 * 100
  roughness = saturate(F32(number - 1) / 5)
  far = mix(74, 90, roughness)
  wrecks = if number % 3 == 0 {
    [wreck(far - 14, 21, seed), wreck(far - 8, 44, seed + 2)].list()
  } else {
    [wreck(far, mix(24, 42, random(seed + 4)), seed)].list()
  }

  heaps = List.filled_by(3, k => Heap {
    at: vec2(18 + 4 * random(seed + 10 + k), 22.5 + 13 * F32(k)),
    radius: 6.6 + roughness + 0.6 * F32(wrecks.size - 1) + random(seed + 20 + k),
  })

  Layout { wrecks, heaps, origin: vec2(random(seed + 30), random(seed + 31)) * 200, roughness }
}

fn wreck(x: F32, y: F32, seed: Int) -> Pose {
  Pose { at: vec2(x, y), heading: random(seed + 1) * 1.3 - 0.65 }
}

pub fn Layout.cells(self) -> List<Cell> {
  claim result.size == cell_count
  claim every cell in result { cell.soil.clay < 10_000 and cell.soil.gravel < 10_000 }

  List.filled_by(cell_count, cell => @cell_at(center_of(cell)))
}

fn Layout.cell_at(self, at: Vec2) -> Cell {
  var height = mix(F32(grade) - 14 * @bumps(at, 3), @bog_height(at), @bogginess(at))
  var churn: F32 = 0
  for pose in @wrecks {
    (rut, ridge) = wake(pose, at)
    height += 150 * ridge - 170 * rut
    churn += 2500 * saturate(rut + ridge)
  }

  clay = units(height)
  Cell {
    soil: Soil { clay, gravel: units(@gravel_depth(at)) },
    water: resting_water(clay, Weather {}),
    churn: units(churn),
  }
}

fn units(amount: F32) -> Size { amount.to_int_clamped(0, 9999) }

// Smooth noise from 0 to 1, whose bumps are about `size` cells apart.
fn Layout.bumps(self, at: Vec2, size: F32) -> F32 { noise(at / size + @origin + size) }

fn Layout.bogginess(self, at: Vec2) -> F32 {
  edge = shore + 4 * @bumps(vec2(0, at.y), 9) + @bumps(at, 2.5)
  smoothstep(edge, edge + 4, at.x)
}

fn Layout.bog_height(self, at: Vec2) -> F32 {
  lie = 0.62 * @bumps(at, 13) + 0.27 * @bumps(at, 5.5) + 0.11 * @bumps(at, 2.3)
  pool = smoothstep(0.46, 0.22, lie) * mix(130, 210, @roughness)
  var island = smoothstep(0.63, 0.76, lie) * mix(130, 220, @roughness)

  // Nobody gets stuck on an island.
  for pose in @wrecks { island *= smoothstep(6, 13, (at - pose.at).length()) }
  F32(water_table) + 10 + 40 * @bumps(at, 3.1) + island - pool
}

fn Layout.gravel_depth(self, at: Vec2) -> F32 {
  var depth: F32 = 0
  for heap in @heaps {
    from_top = ((at - heap.at).length_squared() + 1.5).sqrt()
    depth = max(depth, (heap.radius + 1.2 * @bumps(at, 4.5) - from_top) * 230)
  }

  depth
}

// The ruts and ridges that a wreck left on its way in, each from 0 to 1.
fn wake(pose: Pose, at: Vec2) -> (F32, F32) {
  along = (at - pose.at).dot(pose.forward())
  across = (pose.forward().cross(at - pose.at) - 0.012 * min(along, 0).powi(2) * pose.heading).abs()
  depth = smoothstep(-26, -2, along) * smoothstep(5, 2.5, along)
  (depth * exp(-(across - 1.8).powi(2) * 0.9), depth * exp(-(across - 4.1).powi(2) * 0.7))
}

// Turns the cells into smooth maps on the GPU, for ground.stet to paint from.
import gpu
import graphics { Frame, Output, Texture }
import shading { Camera2d, Rgba, Vec2, floor, noise, rgba, saturate, smoothstep, vec2 }
import ../rules/blade { grade }
import ../rules/cell { Cell, soaked }
import ../rules/earth { Earth }
import ../rules/forces { weight }
import ../rules/grid { cell_count, center_of, columns, rows, site_size }
import ../rules/layout { shore }
import ../rules/nature { water_table }
import ../rules/pose { pad_count }
import ./light { Light }

// Heights are drawn a little taller than they are, in cells, so that low ridges show.
const cells_per_millimeter: F32 = 1.0 / 340.0

// The maps have this many pixels across each cell.
const fineness = 6

// The rules know nothing of plants. `turf` is how much of each cell is still green, from 0 to 1,
// and `rooted_at` is the height that it grew at.
pub type Terrain { pub readonly turf: List<F32>, rooted_at: List<Int> }

pub fn Terrain.new(earth: Earth) -> Terrain {
  var terrain = Terrain {
    turf: List.filled_by(cell_count, cell => wild_growth(center_of(cell))),
    rooted_at: earth.cells.map(cell => cell.soil.clay),
  }

  terrain.trample(earth)
  terrain
}

// The bank was stripped, apart from its verges.
fn wild_growth(at: Vec2) -> F32 {
  from_verge = min(min(at.x, shore + 3 - at.x), min(at.y + 3, site_size.y - at.y))
  smoothstep(4.5, 0.5, from_verge + 3 * (noise(at / 3.5) - 0.5))
}

// Kills the turf wherever the ground has been churned, cut or buried.
pub fn Terrain.trample(edit self, earth: Earth) {
  for k, cell in earth.cells {
    moved = F32((cell.height() - @rooted_at[k]).abs())
    @turf[k] = min(@turf[k], saturate(1 - F32(cell.churn) / 900 - moved / 70))
  }
}

// `pool` is the depth of the water over the ground, or how far below it that is. `wetness` and
// `churn` run from 0 to 1, and `strength` is 1 where a cell can just carry its share of a machine.
pub data Patch {
  height: F32,
  gravel: F32,
  pool: F32,
  wetness: F32,
  turf: F32,
  churn: F32,
  strength: F32,
}

fn patch_of(cell: Cell, turf: F32) -> Patch {
  water_level = if cell.pool() > 0 {
    cell.soil.clay + cell.pool()
  } else {
    min(cell.soil.clay, water_table)
  }

  Patch {
    height: F32(cell.height() - grade) * cells_per_millimeter,
    gravel: F32(min(cell.soil.gravel, 300)) / 300,
    pool: F32(max(water_level - cell.height(), -120)) * cells_per_millimeter,
    wetness: F32(min(cell.water, soaked)) / soaked,
    turf,
    churn: saturate(F32(cell.churn) / F32(cell.most_churn())),
    strength: F32(cell.strength()) / (weight / pad_count),
  }
}

// `relief` has the slope, the exposure to the sun, and how far a place stands above those around
// it.
pub data Maps { shape: Texture, state: Texture, relief: Texture }

pub fn Maps.patch_at(self, at: Vec2) -> Patch {
  (shape, state) = (@shape.sample(at / site_size), @state.sample(at / site_size))
  Patch {
    height: shape.r,
    gravel: shape.g,
    pool: shape.b,
    wetness: shape.a,
    turf: state.r,
    churn: state.g,
    strength: state.b,
  }
}

pub data Relief { slope: Vec2, exposure: F32, prominence: F32 }

pub fn Maps.relief_at(self, at: Vec2) -> Relief {
  texel = @relief.sample(at / site_size)
  Relief { slope: texel.rg(), exposure: texel.b, prominence: texel.a }
}

pub fn Terrain.render(self, edit frame: Frame, earth: Earth, light: Light) -> Maps {
  patches = gpu.Buffer.of(List.filled_by(cell_count, k => patch_of(earth.cells[k], @turf[k])))
  formats = [graphics.Format.rgba16_float; 2]
  coarse = frame.render_to_textures(columns, rows, formats, (edit pass) => {
    pass.fill_with_output(:replace, pixel => {
      patch =
        patches.items()[min(pixel.row(), rows - 1) * columns + min(pixel.column(), columns - 1)]
      Output {
        color: rgba(patch.height, patch.gravel, patch.pool, patch.wetness),
        second: rgba(patch.turf, patch.churn, patch.strength, 0),
      }
    })
  })

  (shape, state) = (coarse[0], coarse[1])
  formats_out = [graphics.Format.rgba16_float; 3]
  fine = frame.render_to_textures(columns * fineness, rows * fineness, formats_out, (edit pass) => {
    pass.camera = Camera2d { top_left: Vec2.zero(), size: site_size }
    pass.fill_with_output(:replace, pixel => {
      at = roughened(pixel.position_2d())
      here = smooth_sample(shape, at)
      Output {
        color: here,
        second: smooth_sample(state, at),
        third: relief_of(shape, at, here.r, light),
      }
    })
  })

  Maps { shape: fine[0], state: fine[1], relief: fine[2] }
}

// Nudges a place at random, which hides the grid.
fn roughened(at: Vec2) -> Vec2 {
  at + (vec2(noise(at * 0.9), noise(at * 0.9 + 40)) - 0.5) * 0.55
}

// A cubic B-spline through the sixteen nearest cells, from four blended samples.
fn smooth_sample(texture: Texture, at: Vec2) -> Rgba {
  corner = (at - 0.5).map(floor)
  t = at - 0.5 - corner
  (square, cube) = (t * t, t * t * t)
  high_weight = (cube * -2 + square * 3 + t * 3 + 1) / 6
  low = (corner - 0.5 + (cube * 3 - square * 6 + 4) / 6 / (vec2(1, 1) - high_weight)) / site_size
  high = (corner + 1.5 + cube / 6 / high_weight) / site_size
  north = texture.sample(low).mix(texture.sample(vec2(high.x, low.y)), high_weight.x)
  south = texture.sample(vec2(low.x, high.y)).mix(texture.sample(high), high_weight.x)
  north.mix(south, high_weight.y)
}

fn relief_of(shape: Texture, at: Vec2, height: F32, light: Light) -> Rgba {
  (east, west) = (height_at(shape, at + vec2(0.6, 0)), height_at(shape, at - vec2(0.6, 0)))
  (south, north) = (height_at(shape, at + vec2(0, 0.6)), height_at(shape, at - vec2(0, 0.6)))

  // A place is in shadow if the ground rises above a ray from there to the sun.
  var exposure: F32 = 1
  for k in 1..=6 {
    rise = F32(k * k) * 0.07 + 0.15
    clearance = height + rise - height_at(shape, at - light.shadow_offset(rise))
    exposure = min(exposure, smoothstep(-0.3, 0.45, clearance / rise))
  }

  rgba(
    (east - west) / 1.2,
    (south - north) / 1.2,
    exposure,
    height - (east + west + south + north) / 4,
  )
}

fn height_at(shape: Texture, at: Vec2) -> F32 { shape.sample(at / site_size).r }

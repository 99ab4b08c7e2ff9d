// What a machine's tracks do to the ground: they churn it, and squeeze it out sideways.
import shading { sign, vec2 }
import ./cell { Cell, full_cover, soaked }
import ./earth { Earth }
import ./forces { deepest, weight }
import ./grid { cell_count }
import ./machine { Machine }
import ./pose { pad_count, pad_offset }

// Wet clay churns easily, and gravel protects it.
fn softness(cell: Cell) -> Size {
  exposed = full_cover - min(cell.soil.gravel, full_cover)
  6 + min(cell.water, soaked) * (exposed + 30) / 800
}

fn roughness(machine: Machine) -> Size {
  if machine.gait == :spinning { return 5 }
  if machine.levers.steer.abs() > 0.6 { 2 } else { 1 }
}

pub fn churn_under(edit earth: Earth, machine: Machine) {
  claim earth.supply == old earth.supply

  // Tracks that move weaken every cell beneath them, unless it's already slurry.
  claim if machine.gait != :resting {
    every cell in machine.pose.footprint() {
      (old earth.cells)[cell].is_slurry()
        or earth.cells[cell].strength() < (old earth.cells)[cell].strength()
    }
  }

  if machine.gait == :resting { return }
  for cell in machine.pose.footprint() {
    earth.churn(cell, softness(earth.cells[cell]) * roughness(machine))
  }
}

// Wherever a pad is too heavy for its cell, clay oozes out into a ridge beside the track. That ends
// when a machine comes to rest on ground that carries it, or on its belly.
pub fn squeeze_under(edit earth: Earth, machine: Machine) {
  claim earth.supply == old earth.supply

  is_settling = 0 < machine.sinkage < deepest
  if machine.gait != :driving and not is_settling { return }
  for pad in 0..pad_count {
    offset = pad_offset(pad)
    beside = offset + vec2(0, sign(offset.y) * 1.9)
    earth.squeeze(
      machine.pose.cell_under(offset),
      machine.pose.cell_under(beside),
      weight / pad_count,
    )
  }
}

// The forces between a bulldozer and the ground, in newtons.
import ./earth { Earth }
import ./laws
import ./pose { Pose }

pub const weight = 200_000

// Even on the best ground, tracks can only pull with seven tenths of the weight on them.
pub const most_grip = 140_000

// How far a machine has sunk, in millimeters. At the deepest it rests on its belly.
pub const deepest = 600
pub type Sinkage = Int where 0 <= it <= deepest

// The strength of the cells beneath a machine.
pub fn bearing(earth: Earth, pose: Pose) -> Int {
  claim result == laws.strength_beneath(earth, pose)

  pose.footprint().sum(cell => earth.cells[cell].strength())
}

// Tracks slip when they shear the ground, so weak ground gives little grip.
pub fn grip(earth: Earth, pose: Pose) -> Int {
  claim never panics
  claim terminates
  claim result == laws.grip_on(earth, pose)

  min(bearing(earth, pose) * 9 / 20, most_grip)
}

// What it takes for a machine to move itself.
pub fn rolling_drag(sinkage: Sinkage) -> Int { 10_000 + 120 * sinkage }

// What it takes to push each unit of soil.
pub const soil_drag = 10

// What it takes to tow a machine whose tracks are locked.
pub fn towing_drag(sinkage: Sinkage) -> Int {
  claim result == laws.force_to_tow(sinkage)

  25_000 + 110 * sinkage
}

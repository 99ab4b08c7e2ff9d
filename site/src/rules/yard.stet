// The firm ground at the west of every site, where each machine has a parking bay.
import shading { Vec2, vec2 }
import ./earth { MachineId }
import ./machine { Order }
import ./pose { Pose }
import ./steering { drive_to, reverse_to }

// A machine that's towed west of this line is safe.
pub const safe_line: F32 = 33

const south: F32 = 1.5708

pub fn bay(id: MachineId) -> Pose { Pose { at: vec2(5 + 7.6 * F32(id), 4.5), heading: south } }

// A machine goes home by driving to the apron in front of its bay, and then backing in. These two
// return none once it has arrived.
pub fn to_apron(id: MachineId, pose: Pose) -> Order? {
  apron: Vec2 = bay(id).place(vec2(9, 0))
  if (apron - pose.at).length() < 1 { none } else { drive_to(pose, apron) }
}

pub fn into_bay(id: MachineId, pose: Pose) -> Order? {
  if pose.at.y < bay(id).at.y + 0.5 { none } else { reverse_to(pose, bay(id).place(vec2(-3, 0))) }
}

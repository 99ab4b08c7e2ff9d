// How a driver works the levers to get somewhere.
import shading { Vec2, clamp, smoothstep }
import extra/space
import ./machine { BladeSetting, Order }
import ./pose { Pose }

// Both of these turn on the spot until the target is roughly in line, and then move toward it.
pub fn drive_to(pose: Pose, target: Vec2, blade: BladeSetting = :raised) -> Order {
  Order { ..turn_by(space.signed_angle_between(pose.forward(), target - pose.at)), blade }
}

pub fn reverse_to(pose: Pose, target: Vec2) -> Order {
  order = turn_by(space.signed_angle_between(pose.forward(), pose.at - target))
  Order { ..order, throttle: -order.throttle }
}

fn turn_by(angle: F32) -> Order {
  Order { throttle: smoothstep(0.9, 0.25, angle.abs()), steer: clamp(angle * 3, -1, 1) }
}

const facing_east = Pose { at: Vec2 { x: 0, y: 0 } }

expect drive_to(facing_east, Vec2 { x: 9, y: 0 }) == Order { throttle: 1 }
expect drive_to(facing_east, Vec2 { x: 0, y: 9 }) == Order { steer: 1 }
expect reverse_to(facing_east, Vec2 { x: -9, y: 0 }).throttle == -1
expect reverse_to(facing_east, Vec2 { x: 0, y: 9 }).steer == -1

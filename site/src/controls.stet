// What the player is holding down, and the order that it adds up to.
import shading { Vec2 }
import ./rules/machine { BladeSetting, Order }
import ./rules/pose { Pose }
import ./rules/steering { drive_to, reverse_to }

pub type Lever = ahead | astern | left | right

// These are places on the keyboard, so they work whatever its layout.
pub table lever_for(key_code: Str) -> Lever? {
  "ArrowUp" or "KeyW"    => :ahead
  "ArrowDown" or "KeyS"  => :astern
  "ArrowLeft" or "KeyA"  => :left
  "ArrowRight" or "KeyD" => :right
  else                   => none
}

// `target` is the place on the site that the pointer is pressing.
pub data Controls { held: List<Lever> = [], target: Vec2? = none }

pub fn Controls.is_idle(self) -> Bool { @held.is_empty() and @target is none }

// The machine drives toward a target that's ahead of it, and backs toward one that's behind.
pub fn Controls.order(self, pose: Pose, blade: BladeSetting) -> Order {
  target = @target else return Order {
    throttle: @pull(:ahead) - @pull(:astern),
    steer: @pull(:right) - @pull(:left),
    blade,
  }

  way = target - pose.at
  if way.length() < 2 { return Order { blade } }
  if way.dot(pose.forward()) < -0.2 * way.length() { return reverse_to(pose, target) }
  drive_to(pose, target, blade: blade)
}

fn Controls.pull(self, lever: Lever) -> F32 {
  if @held.has(lever) { 1 } else { 0 }
}

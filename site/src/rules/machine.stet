// One bulldozer: how it sinks, and how it moves. It only reads the ground. What it does to the
// ground is in earthworks.stet.
import json { Json }
import shading { Vec2, clamp, vec2 }
import ./earth { Earth, MachineId }
import ./forces { Sinkage, bearing, deepest, grip, rolling_drag, soil_drag, weight }
import ./laws
import ./pose { Pose }
import ./room { Room }

pub type BladeSetting = raised | level | digging

// The controls. `throttle` runs from -1 for astern to 1, and `steer` from -1 for left to 1.
pub data Order { throttle: F32 = 0, steer: F32 = 0, blade: BladeSetting = :raised }

pub type Gait = resting | driving | spinning | dragged

// `levers` follow the driver's orders smoothly. `gait` and `travel` say what the machine did in the
// last tick, and `effort` is the force that its tracks were asked for.
pub type Machine {
  pub readonly id: MachineId,
  pub readonly pose: Pose,
  pub readonly sinkage: Sinkage = 0,
  pub readonly levers: Order = Order {},
  pub readonly gait: Gait = :resting,
  pub readonly travel: F32 = 0,
  pub readonly effort: Int = 0,
}
  claim -1 <= @levers.throttle <= 1 and -1 <= @levers.steer <= 1

pub Machine is Json

// In cells and radians a tick.
pub const top_speed: F32 = 0.17
const top_turn: F32 = 0.026

// A machine that's moving climbs this many millimeters out of its hole for each cell.
const climb: F32 = 110

pub fn Machine.new(id: MachineId, pose: Pose, sinkage: Sinkage = 0) -> Machine {
  Machine { id, pose, sinkage }
}

// Begins a tick, in which the machine sinks a little if the ground can't carry it.
pub fn Machine.settle(edit self, earth: Earth) {
  claim (@sinkage > old @sinkage) == (laws.is_too_heavy(earth, @pose) and old @sinkage < 600)
  claim @sinkage >= old @sinkage and @gait == :resting
  claim identical(@pose, old @pose) and @id == old @id and identical(@levers, old @levers)

  (@gait, @travel, @effort) = (:resting, 0, 0)
  overload = weight - bearing(earth, @pose)
  if overload > 0 { @sinkage = min(@sinkage + 1 + overload / 35_000, deepest) }
}

pub fn Machine.obey(edit self, order: Order) {
  claim if order == Order {} { lets_go(old @levers, @levers) }

  @levers = Order {
    throttle: ease(@levers.throttle, within_travel(order.throttle), 0.06),
    steer: ease(@levers.steer, within_travel(order.steer), 0.15),
    blade: order.blade,
  }
}

// Levers that are let go spring back to the middle, within 20 ticks, and the blade comes up.
pub spec fn lets_go(before: Order, after: Order) -> Bool {
  (after.throttle == 0 or after.throttle.abs() <= before.throttle.abs() - 0.055)
    and (after.steer == 0 or after.steer.abs() <= before.steer.abs() - 0.055)
    and after.blade == :raised
}

// A NaN would get into the heading for good, and then the tracks would work the site's corner.
fn within_travel(lever: F32) -> F32 {
  if lever.is_nan() { 0 } else { clamp(lever, -1, 1) }
}

fn ease(from: F32, to: F32, most: F32) -> F32 {
  if (to - from).abs() <= most { to } else { from + clamp(to - from, -most, most) }
}

// The force that it takes to move the machine and whatever is on its blade.
pub fn Machine.resistance(self, earth: Earth) -> Int {
  claim result == laws.force_to_drive(@sinkage, earth.blades[@id].clay + earth.blades[@id].gravel)

  rolling_drag(@sinkage) + soil_drag * earth.load(@id)
}

// Moves as the levers say, if the tracks can grip well enough. Otherwise they spin. `towing` is the
// pull on the chain.
pub fn Machine.drive(edit self, earth: Earth, towing: Size, room: Room) {
  spec is_asked = old @levers.throttle != 0 or old @levers.steer != 0
  spec can_grip = old @resistance(earth) + towing <= grip(earth, old @pose)

  claim can_grip or identical(@pose, old @pose)
  claim if old @gait == :resting { (@gait == :driving) == (is_asked and can_grip) }
  claim if is_asked {
    @gait == if can_grip { Gait.driving } else { :spinning }
  }

  // Ground that carries a machine never strands it, however deep it has sunk.
  claim if is_asked and towing == 0 and earth.load(@id) == 0 {
    @gait == :driving or weight > bearing(earth, old @pose)
  }

  claim @sinkage <= old @sinkage and @id == old @id and identical(@levers, old @levers)
  claim identical(@pose.at, old @pose.at) or room.allows(@pose.at)
  claim identical(self, old self) or is_own_move(old self, self)
  claim @sinkage == old @sinkage or (@gait == :driving and not laws.is_too_heavy(earth, @pose))

  if @levers.throttle == 0 and @levers.steer == 0 { return }
  @effort = @resistance(earth) + towing
  available = grip(earth, @pose)
  if @effort > available {
    @gait = :spinning
    return
  }

  // The nearer the tracks are to their limit, the more they slip.
  pace = 1 - 0.62 * F32(@effort) / F32(available)
  @gait = :driving
  if @levers.throttle != 0 {
    @shift(@pose.forward() * (@levers.throttle * top_speed * pace), room)
  }

  @pose.heading += @levers.steer * top_turn * pace
  if bearing(earth, @pose) >= weight { @climb_out() }
}

// Tracks only work when a lever is pulled. They take one step at most, and none without throttle.
pub spec fn is_own_move(before: Machine, after: Machine) -> Bool {
  (after.levers.throttle != 0 or after.levers.steer != 0)
    and (after.gait == :driving or (after.gait == :spinning and identical(after.pose, before.pose)))
    and (identical(after.pose.at, before.pose.at)
      or (after.levers.throttle != 0 and laws.is_one_step(before.pose.at, after.pose.at)))
}

// Slides along at the end of a chain, and swings into line with it.
pub fn Machine.drag(edit self, step: Vec2, room: Room) {
  claim @sinkage <= old @sinkage and @id == old @id and identical(@levers, old @levers)
  claim identical(@pose.at, old @pose.at) or room.allows(@pose.at)
  claim is_dragged(old self, self)

  forward = @pose.forward()
  swing = forward.cross(step) * 0.25
  @gait = :dragged
  @shift(step, room)
  @pose.heading += if forward.dot(step) < 0 { -swing } else { swing }
  @climb_out()
}

pub spec fn is_dragged(before: Machine, after: Machine) -> Bool {
  after.gait == :dragged
    and (identical(after.pose.at, before.pose.at)
      or laws.is_one_step(before.pose.at, after.pose.at))
}

fn Machine.climb_out(edit self) {
  @sinkage = max(@sinkage - (@travel.abs() * climb).to_int_clamped(0, deepest), 0)
}

fn Machine.shift(edit self, step: Vec2, room: Room) {
  at = room.end_of_step(@pose.at, step)
  @travel = (at - @pose.at).dot(@pose.forward())
  @pose.at = at
}

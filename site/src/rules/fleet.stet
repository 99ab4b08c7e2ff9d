// The site's bulldozers: which one is being driven, which are on the rescue list, and the chain
// between them.
import json { Json }
import shading { Vec2, vec2 }
import ./earth { Earth, MachineId, fleet_size }
import ./forces { bearing, deepest, towing_drag, weight }
import ./grid { is_on_site }
import ./laws { force_to_drive, force_to_tow, grip_on, is_too_heavy }
import ./machine { Gait, Machine, Order, is_dragged, is_own_move, lets_go, top_speed }
import ./pose { Pose }
import ./room { Room, chain_reach }
import ./yard

// A machine that has sunk this far can't drive, and goes on the rescue list.
pub const stuck_depth = 450

// A machine that's going home is wary of ground that bears less than this.
const safe_bearing = weight * 5 / 4

// The chain is taut once the machines' centers are this many cells apart.
pub const chain_length: F32 = 13

pub type Duty = parked | working | sunk | returning | parking

// `hooked` is the machine that's chained to the driver's. There's no driver once all have sunk.
pub type Fleet {
  pub readonly machines: List<Machine>,
  pub readonly duties: List<Duty>,
  pub readonly driver: MachineId? = none,
  pub readonly hooked: MachineId? = none,
} where machines.size == fleet_size and duties.size == fleet_size
  claim every id in 0..fleet_size { @machines[id].id == id }
  claim are_well_placed(@machines)
  claim every id in 0..fleet_size { (@duties[id] == :working) == (@driver == id) }

  // A hooked chain runs from the driver to a wreck, and never spans more than 16 cells.
  claim if @hooked is some(wreck) {
    @duties[wreck] == :sunk
      and @driver is some(tractor)
      and are_in_reach(@machines[wreck].pose.at, @machines[tractor].pose.at)
  }

pub Fleet is Json

// Every machine is on the site, and no two are closer than 7 cells.
fn are_well_placed(machines: [Machine]) -> Bool {
  every a in 0..machines.size {
    is_on_site(machines[a].pose.at)
      and every b in 0..a { are_apart(machines[a].pose.at, machines[b].pose.at) }
  }
}

// A distance is the same from either end, but the prover doesn't know that of floats.
fn are_apart(a: Vec2, b: Vec2) -> Bool { (a - b).length() >= 7 or (b - a).length() >= 7 }
spec fn are_in_reach(a: Vec2, b: Vec2) -> Bool { (a - b).length() <= 16 or (b - a).length() <= 16 }

// The first machines are sunk at `wrecks`, and the rest wait in their bays.
pub fn Fleet.new(wrecks: [Pose]) -> Fleet {
  machines = List.filled_by(fleet_size, id => match wrecks.get(id) {
    some(pose) => Machine(id, pose, sinkage: deepest)
    none => Machine(id, yard.bay(id))
  })

  if not are_well_placed(machines) { panic("a wreck is off the site, or on another machine") }
  var fleet = Fleet {
    machines,
    duties: List.filled_by(fleet_size, id => if id < wrecks.size { Duty.sunk } else { :parked }),
  }

  fleet.call_up()
  fleet
}

pub fn Fleet.driven(self) -> read Machine? { @machines[try @driver] }

pub fn Fleet.rescue_list(self) -> List<Machine> {
  @machines.filter(machine => @duties[machine.id] == :sunk)
}

// Returns the nearest sunk machine, if the driver's chain can reach it.
pub fn Fleet.in_reach(self) -> MachineId? {
  from = (try @driven()).pose.at
  nearest = try @rescue_list().min_by(machine => (machine.pose.at - from).length())
  if (nearest.pose.at - from).length() <= chain_reach { nearest.id } else { none }
}

pub fn Fleet.hook(edit self) {
  if @hooked is none { @hooked = @in_reach() }
}

pub fn Fleet.unhook(edit self) { @hooked = none }

// A machine sinks only where its weight exceeds the strength of the cells beneath it.
pub spec fn sinks_fairly(earth: Earth, before: Machine, after: Machine) -> Bool {
  after.sinkage <= before.sinkage or is_too_heavy(earth, before.pose)
}

// And there it does sink, down to its belly, unless it's dragged or drives onto firmer ground.
pub spec fn sinks_if_too_heavy(earth: Earth, before: Machine, after: Machine) -> Bool {
  if is_too_heavy(earth, before.pose) and before.sinkage < 600 {
    after.sinkage > before.sinkage
      or after.gait == :dragged
      or (after.gait == :driving and not is_too_heavy(earth, after.pose))
  } else {
    true
  }
}

// Whether a machine's tracks can grip well enough to move it and its load, and tow as well.
spec fn can_grip(earth: Earth, machine: Machine, towing: Int) -> Bool {
  load = earth.blades[machine.id].clay + earth.blades[machine.id].gravel
  force_to_drive(machine.sinkage, load) + towing <= grip_on(earth, machine.pose)
}

// A machine moves only if its own tracks can push its load, or if the driver's can tow it too.
pub spec fn moves_fairly(earth: Earth, fleet: Fleet, id: MachineId, after: Machine) -> Bool {
  before = fleet.machines[id]
  identical(after.pose, before.pose)
    or (fleet.duties[id] != :sunk and can_grip(earth, before, 0))
    or (fleet.hooked == id
      and fleet.driver is some(driver)
      and can_grip(earth, fleet.machines[driver], force_to_tow(before.sinkage)))
}

// Nobody is shoved. In a tick a machine stays just as it stood, or its own levers move it, or it's
// a wreck that's dragged on the chain.
pub spec fn is_never_shoved(fleet: Fleet, id: MachineId, after: Machine) -> Bool {
  before = fleet.machines[id]
  (after.gait == :resting and identical(after.pose, before.pose))
    or (fleet.duties[id] != :sunk and is_own_move(before, after))
    or (fleet.hooked == id and is_dragged(before, after))
}

// A lever that's pulled turns the tracks. On ground that carries the machine they don't spin, if
// they can grip and there's nothing on the chain.
pub spec fn answers_levers(earth: Earth, fleet: Fleet, id: MachineId, after: Machine) -> Bool {
  before = fleet.machines[id]
  is_asked = after.levers.throttle != 0 or after.levers.steer != 0
  is_chained = fleet.driver == id and fleet.hooked is not none
  is_able = not is_too_heavy(earth, before.pose) and can_grip(earth, before, 0) and not is_chained
  if is_asked and fleet.duties[id] != :sunk {
    after.gait == :driving or (after.gait == :spinning and not is_able)
  } else {
    true
  }
}

// Nobody works the levers of a machine that's parked or sunk.
pub spec fn is_left_alone(fleet: Fleet, id: MachineId, after: Machine) -> Bool {
  fleet.duties[id] is not (:parked | :sunk) or lets_go(fleet.machines[id].levers, after.levers)
}

// So after any tick, a parked machine that had come to rest hasn't stirred, whatever drove into it.
pub proof fn stays_parked(fleet: Fleet, id: MachineId, after: Machine) {
  require is_never_shoved(fleet, id, after), is_left_alone(fleet, id, after)
  require fleet.duties[id] == :parked, fleet.machines[id].levers == Order {}
  claim identical(after.pose, fleet.machines[id].pose) and after.levers == Order {}
}

// A machine joins the rescue list just when it has sunk, and leaves it just when it's out of its
// hole and over the line. And while any machine is off the list, there's one to drive.
pub spec fn keeps_the_list(before: Fleet, after: Fleet) -> Bool {
  (after.driver is not none or every duty in after.duties { duty == :sunk })
    and every id, machine in after.machines {
      if before.duties[id] == :sunk {
        (after.duties[id] != :sunk) == (machine.sinkage == 0 and machine.pose.at.x < 33)
      } else {
        (after.duties[id] == :sunk) == (machine.sinkage >= 450)
      }
    }
}

// The chain never snaps. It only drops when the wreck is rescued, or the driver sinks.
pub spec fn keeps_the_chain(before: Fleet, after: Fleet) -> Bool {
  wreck = before.hooked else return after.hooked is none
  tractor = before.driver else return false
  after.hooked == wreck or after.duties[wreck] != :sunk or after.duties[tractor] == :sunk
}

// Moves every machine on by one tick. They all see the same ground.
pub fn Fleet.step(edit self, earth: Earth, order: Order) {
  claim every id in 0..fleet_size { sinks_fairly(earth, (old @machines)[id], @machines[id]) }
  claim every id in 0..fleet_size {
    sinks_if_too_heavy(earth, (old @machines)[id], @machines[id])
  }

  claim every id in 0..fleet_size { answers_levers(earth, old self, id, @machines[id]) }
  claim every id in 0..fleet_size { moves_fairly(earth, old self, id, @machines[id]) }
  claim every id in 0..fleet_size { is_never_shoved(old self, id, @machines[id]) }
  claim every id in 0..fleet_size { is_left_alone(old self, id, @machines[id]) }
  claim keeps_the_list(old self, self)
  claim keeps_the_chain(old self, self)

  @get_ready(earth, order)
  pull = @pull_on_chain()
  @drive(earth, pull)
  if pull > 0 { @drag_wreck() }
  for id in 0..fleet_size { @review(id, earth) }
  if @driver is none { @call_up() }
}

fn Fleet.get_ready(edit self, earth: Earth, order: Order) {
  spec before = old @machines

  claim identical(self, Fleet { ..old self, machines: @machines })
  claim every id in 0..fleet_size {
    sinks_fairly(earth, before[id], @machines[id])
      and sinks_if_too_heavy(earth, before[id], @machines[id])
      and @machines[id].sinkage >= before[id].sinkage
      and @machines[id].gait == :resting
      and identical(@machines[id].pose, before[id].pose)
  }

  claim every id in 0..fleet_size { is_left_alone(old self, id, @machines[id]) }

  for id in 0..fleet_size {
    own_order = if @driver == id { order } else { @homeward_order(id, earth) }
    @machines[id].settle(earth)
    @machines[id].obey(own_order)
  }
}

// A rescued machine drives itself back to its bay.
fn Fleet.way_home(self, id: MachineId) -> Order? {
  match @duties[id] {
    :returning => yard.to_apron(id, @machines[id].pose)
    :parking => yard.into_bay(id, @machines[id].pose)
    else => none
  }
}

// One that's held up rests its tracks once they've worn the ground, or it would dig itself in.
fn Fleet.homeward_order(self, id: MachineId, earth: Earth) -> Order {
  order = @way_home(id) else return Order {}
  pose = @machines[id].pose
  step = pose.forward() * (order.throttle * top_speed)
  progress = @room_for(id).end_of_step(pose.at, step) - pose.at
  is_held_up = progress.length() < step.length() / 3
  if is_held_up and bearing(earth, pose) < safe_bearing { Order {} } else { order }
}

// The chain pulls when it's taut, and the driver is moving away.
fn Fleet.pull_on_chain(self) -> Size {
  tractor = @driven() else return 0
  wreck = @machines[@hooked else return 0]
  away = tractor.pose.at - wreck.pose.at
  is_leaving = tractor.pose.forward().dot(away) * tractor.levers.throttle > 0
  if away.length() >= chain_length and is_leaving { towing_drag(wreck.sinkage) } else { 0 }
}

fn Fleet.drive(edit self, earth: Earth, pull: Size) {
  spec before = old @machines

  claim identical(self, Fleet { ..old self, machines: @machines })
  claim every id in 0..fleet_size { @machines[id].sinkage <= before[id].sinkage }
  claim every id in 0..fleet_size {
    (@duties[id] != :sunk and can_grip(earth, before[id], if @driver == id { pull } else { 0 }))
      or (identical(@machines[id].pose, before[id].pose)
        and (@machines[id].gait != :driving or before[id].gait != :resting))
  }

  claim every id in 0..fleet_size { identical(@machines[id].levers, before[id].levers) }
  claim every id in 0..fleet_size {
    identical(@machines[id], before[id])
      or (@duties[id] != :sunk and is_own_move(before[id], @machines[id]))
  }

  claim every id in 0..fleet_size {
    @machines[id].sinkage == before[id].sinkage
      or (@machines[id].gait == :driving and not is_too_heavy(earth, @machines[id].pose))
  }

  claim every id in 0..fleet_size {
    if @duties[id] != :sunk and (before[id].levers.throttle != 0 or before[id].levers.steer != 0) {
      can_drive = can_grip(earth, before[id], if @driver == id { pull } else { 0 })
      @machines[id].gait == if can_drive { Gait.driving } else { :spinning }
    }
  }

  for id in 0..fleet_size {
    invariant are_well_placed(@machines)
    invariant if @hooked is some(wreck) and @driver is some(tractor) {
      are_in_reach(@machines[wreck].pose.at, @machines[tractor].pose.at)
    }

    if @duties[id] == :sunk { continue }
    @machines[id].drive(earth, if @driver == id { pull } else { 0 }, @room_for(id))
  }
}

// The wreck gains a little on the driver, which takes up any chain that has been paid out.
fn Fleet.drag_wreck(edit self) {
  spec before = old @machines

  claim identical(self, Fleet { ..old self, machines: @machines })
  claim every id in 0..fleet_size {
    identical(@machines[id], before[id])
      or (@hooked == id
        and @machines[id].sinkage <= before[id].sinkage
        and identical(@machines[id].levers, before[id].levers)
        and is_dragged(before[id], @machines[id])
        and @driver is some(driver)
        and before[driver].gait == :driving)
  }

  tractor = @driven() else return
  id = @hooked else return
  if tractor.gait != :driving { return }
  way = tractor.pose.at - @machines[id].pose.at

  // A driver that's held back by the chain goes nowhere, so the wreck makes way for its next step.
  most = max(tractor.travel.abs() * 1.2, way.length() + top_speed - chain_reach)
  distance = shading.clamp(way.length() - chain_length, 0, most)
  @machines[id].drag(way.normalize_or_zero() * distance, @room_for(id))
}

fn Fleet.room_for(self, id: MachineId) -> Room {
  claim every place: Vec2 {
    if result.allows(place) {
      every other in 0..fleet_size { other == id or are_apart(place, @machines[other].pose.at) }
    }
  }

  partner = if @driver == id { @hooked } else if @hooked == id { @driver } else { none }
  Room {
    others: @machines.filter(machine => machine.id != id).map(machine => machine.pose.at),
    chained_to: partner.map(other => @machines[other].pose.at),
  }
}

// Adds a machine to the rescue list or strikes it off, and sees it home.
fn Fleet.review(edit self, id: MachineId, earth: Earth) {
  machine = @machines[id]
  is_safe = machine.sinkage == 0 and machine.pose.at.x < yard.safe_line
  has_arrived = @way_home(id) is none
  @duties[id] = match @duties[id] {
    :sunk => if is_safe { :returning } else { :sunk }
    _ if machine.sinkage >= stuck_depth => :sunk
    :returning | :parking if nears_soft_ground(earth, machine) => :parked
    :returning if has_arrived => :parking
    :parking if has_arrived => :parked
    duty => duty
  }

  if @driver == id and @duties[id] == :sunk { (@driver, @hooked) = (none, none) }
  if @hooked == id and @duties[id] != :sunk { @hooked = none }
}

// A machine that's going home stops short of a pit, or it could need rescuing from it for ever.
fn nears_soft_ground(earth: Earth, machine: Machine) -> Bool {
  next = Pose { ..machine.pose, at: machine.pose.place(vec2(machine.levers.throttle * 3, 0)) }
  bearing(earth, next) < min(safe_bearing, bearing(earth, machine.pose))
}

fn Fleet.call_up(edit self) {
  proved require @driver is none

  id = @duties.find_where(duty => duty != :sunk) else return
  @duties[id] = :working
  @driver = id
}

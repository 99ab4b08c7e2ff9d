// The site's bulldozers: which one is being driven, which are on the rescue list, and the chain
// between them.
import shading { Vec2 }
import ./earth { Earth, MachineId, fleet_size }
import ./forces { bearing, deepest, grip, soil_drag, towing_drag, weight }
import ./machine { Machine, Order }
import ./pose { Pose }
import ./yard

// A machine that has sunk this far can't drive, and goes on the rescue list.
pub const stuck_depth = 450

// These are measured in cells, between the machines' centers.
pub const chain_reach: F32 = 16
pub const chain_length: F32 = 13

pub type Duty = parked | working | sunk | returning | parking

// `hooked` is the machine that's chained to the driver's. There's no driver once all have sunk.
pub type Fleet {
  pub readonly machines: List<Machine>,
  pub readonly duties: List<Duty>,
  pub readonly driver: MachineId? = none,
  pub readonly hooked: MachineId? = none,
} where machines.size == fleet_size and duties.size == fleet_size
  claim every id in 0..fleet_size { @machines[id].id == id }

// The first machines are sunk at `wrecks`, and the rest wait in their bays.
pub fn Fleet.new(wrecks: [Pose]) -> Fleet {
  var fleet = Fleet {
    machines: List.filled_by(fleet_size, id => match wrecks.get(id) {
      some(pose) => Machine(id, pose, sinkage: deepest)
      none => Machine(id, yard.bay(id))
    }),
    duties: List.filled_by(fleet_size, id => if id < wrecks.size { Duty.sunk } else { :parked }),
  }

  fleet.call_up()
  fleet
}

pub fn Fleet.driven(self) -> read Machine? { @machines[try @driver] }

pub fn Fleet.rescue_list(self) -> List<Machine> {
  @machines.filter(machine => @duties[machine.id] == :sunk)
}

// Returns the nearest sunk machine, if the driver's chain can reach it.
pub fn Fleet.in_reach(self) -> MachineId? {
  from = (try @driven()).pose.at
  nearest = try @rescue_list().min_by(machine => (machine.pose.at - from).length())
  if (nearest.pose.at - from).length() <= chain_reach { nearest.id } else { none }
}

pub fn Fleet.hook(edit self) {
  if @hooked is none { @hooked = @in_reach() }
}

pub fn Fleet.unhook(edit self) { @hooked = none }

// Whether a machine's tracks can grip well enough to push what's on its blade, and tow as well.
pub spec fn can_grip(earth: Earth, machine: Machine, towing: Int) -> Bool {
  soil_drag * earth.load(machine.id) + towing <= grip(earth, machine.pose)
}

// Moves every machine on by one tick. They all see the same ground.
pub fn Fleet.step(edit self, earth: Earth, order: Order) {
  spec before = old @machines

  // A machine sinks only where its weight exceeds the strength of the cells beneath it.
  claim every id in 0..fleet_size {
    @machines[id].sinkage <= before[id].sinkage or weight > bearing(earth, before[id].pose)
  }

  // A machine moves only if its own tracks can grip well enough to push its load, or if the
  // driver's can tow it too.
  claim every id in 0..fleet_size {
    identical(@machines[id].pose, before[id].pose)
      or (old @duties[id] != :sunk and can_grip(earth, before[id], 0))
      or (old @hooked == id
        and old @driver is some(driver)
        and can_grip(earth, before[driver], towing_drag(@machines[id].sinkage)))
  }

  for edit machine in @machines { machine.settle(earth) }
  for id in 0..fleet_size { @move(id, earth, order) }
  for id in 0..fleet_size { @review(id) }
  if @driver is none { @call_up() }
}

fn Fleet.move(edit self, id: MachineId, earth: Earth, order: Order) {
  pose = @machines[id].pose
  match @duties[id] {
    :parked | :sunk => @machines[id].obey(Order {})
    :working => @work(id, earth, order)
    :returning => @head_home(id, earth, yard.to_apron(id, pose), :parking)
    :parking => @head_home(id, earth, yard.into_bay(id, pose), :parked)
  }
}

fn Fleet.head_home(edit self, id: MachineId, earth: Earth, order: Order?, next: Duty) {
  if order is none { @duties[id] = next }
  @machines[id].obey(order else Order {})
  @machines[id].drive(earth, 0, @others(id))
}

fn Fleet.work(edit self, id: MachineId, earth: Earth, order: Order) {
  @machines[id].obey(order)
  if @hooked is some(wreck) and is_pulling(@machines[id], @machines[wreck]) {
    @machines[id].drive(earth, towing_drag(@machines[wreck].sinkage), @others(id))
    if @machines[id].gait == :driving {
      toward = (@machines[id].pose.at - @machines[wreck].pose.at).normalize_or_zero()
      @machines[wreck].drag(toward * @machines[id].travel.abs(), @others(wreck))
    }
  } else {
    @machines[id].drive(earth, 0, @others(id))
  }
}

// The chain pulls when it's taut, and the tractor is moving away.
fn is_pulling(tractor: Machine, wreck: Machine) -> Bool {
  away = tractor.pose.at - wreck.pose.at
  away.length() >= chain_length and tractor.pose.forward().dot(away) * tractor.levers.throttle > 0
}

fn Fleet.others(self, id: MachineId) -> List<Vec2> {
  @machines.filter(machine => machine.id != id).map(machine => machine.pose.at)
}

// Adds a machine to the rescue list, or strikes it off.
fn Fleet.review(edit self, id: MachineId) {
  machine = @machines[id]
  if @duties[id] != :sunk and machine.sinkage >= stuck_depth {
    @duties[id] = :sunk
    if @driver == id { (@driver, @hooked) = (none, none) }
  } else if @duties[id] == :sunk and machine.sinkage == 0 and machine.pose.at.x < yard.safe_line {
    @duties[id] = :returning
    if @hooked == id { @hooked = none }
  }
}

fn Fleet.call_up(edit self) {
  id = @duties.find_where(duty => duty != :sunk) else return
  @duties[id] = :working
  @driver = id
}

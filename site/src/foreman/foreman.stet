// The foreman drives whenever the player doesn't. He has the same levers and the same chain, and
// the ground treats him no better.
import shading { Vec2, vec2 }
import ../rules/forces { bearing, weight }
import ../rules/grid { one_more, ticks_a_second }
import ../rules/job { Job }
import ../rules/layout { shore }
import ../rules/machine { Machine, Order }
import ../rules/pose { Pose }
import ../rules/steering { drive_to, reverse_to }
import ./gravel { next_push }
import ./route { Route, mouth_x, plan_route }

pub type Task = backing | lining_up(Vec2) | pushing | towing | clearing_yard | beaten

// He plans a route for one wreck at a time. `stalled` counts the ticks that he has been held up.
pub type Foreman {
  pub readonly task: Task = :backing,
  pub readonly route: Route? = none,
  planned_for: (Int, Int)? = none,
  stalled: Size = 0,
  worked: Size = 0,
}

pub fn Foreman.new() -> Foreman { Foreman {} }

// He gives up after this long, or when the gravel runs out.
const patience = 600 * ticks_a_second

// He steers for a point this far along the route.
const look_ahead: F32 = 6

// Works the chain if it's time to, and returns his order for this tick.
pub fn Foreman.drive(edit self, edit job: Job) -> Order {
  machine = copy (job.fleet.driven() else return Order {})
  route = @plan(job, machine) else return Order {}
  is_moving =
    machine.gait == :driving and (machine.travel.abs() > 0.005 or machine.levers.steer.abs() > 0.3)
  @stalled = if is_moving { 0 } else { one_more(@stalled) }
  @worked = one_more(@worked)
  if @worked > patience { @begin(:beaten) }
  match @task {
    :backing => @back_off(job, machine.pose, route)
    :lining_up(start) => @line_up(machine.pose, start)
    :pushing => @push(edit job, machine, route)
    :towing => @tow(edit job, machine.pose, route)
    :clearing_yard => clear_yard(edit job, machine.pose, route.end)
    :beaten => Order {}
  }
}

// He goes for the wreck that's nearest the bank, and starts afresh if that or his machine changes.
fn Foreman.plan(edit self, job: Job, machine: Machine) -> Route? {
  wrecks = job.fleet.rescue_list()
  wreck = try wrecks.min_by(other => (job.fleet.hooked != other.id, other.pose.at.x))
  if @planned_for != (machine.id, wreck.id) {
    obstacles = wrecks.filter(other => other.id != wreck.id).map(other => other.pose.at)
    @route = plan_route(job.earth, wreck.pose.at, obstacles)
    @planned_for = (machine.id, wreck.id)
    usual: Task = if job.fleet.hooked is none { :backing } else { :towing }
    @begin(if wreck.pose.at.x < shore { :clearing_yard } else { usual })
  }

  @route
}

fn Foreman.begin(edit self, task: Task) { (@task, @stalled) = (task, 0) }

fn back_along(route: Route, pose: Pose) -> Order {
  reverse_to(pose, route.point_at(pose.at.x - look_ahead))
}

fn Foreman.back_off(edit self, job: Job, pose: Pose, route: Route) -> Order {
  if pose.at.x < mouth_x + 1 and (@stalled > 60 or not is_in_the_way(job, pose)) {
    @begin(
      if next_push(job.earth, route.mouth) is some(start) { :lining_up(start) } else { :beaten }
    )
  }

  back_along(route, pose)
}

// A machine that's going home can't get past while he's nose to nose with it.
fn is_in_the_way(job: Job, pose: Pose) -> Bool {
  job.fleet.machines.any(other => {
    job.fleet.duties[other.id] == :returning
      and (other.pose.at - pose.place(vec2(6, 0))).length() < 4
  })
}

fn Foreman.line_up(edit self, pose: Pose, start: Vec2) -> Order {
  // He pulls straight out of a parking bay before he turns.
  if pose.at.y < 9 and pose.forward().y > 0.95 { return Order { throttle: 1 } }
  way = start - pose.at
  if way.length() < 1.5 or @stalled > 60 { @begin(:pushing) }
  if way.dot(pose.forward()) > 0 { drive_to(pose, start) } else { reverse_to(pose, start) }
}

fn Foreman.push(edit self, edit job: Job, machine: Machine, route: Route) -> Order {
  pose = machine.pose
  is_on_route = pose.at.x > mouth_x - 1 or (route.mouth - pose.at).length() < 4
  if not is_on_route and @stalled < 60 { return drive_to(pose, route.mouth, blade: :level) }

  is_safe = bearing(job.earth, Pose { ..pose, at: pose.place(vec2(1.5, 0)) }) > weight * 9 / 8
  if job.fleet.in_reach() is not none and (not is_safe or (route.end - pose.at).length() < 11) {
    job.hook()
    @begin(:towing)
  } else if not is_safe or @stalled > 60 {
    @begin(:backing)
  }

  drive_to(pose, route.point_at(pose.at.x + look_ahead), blade: :level)
}

// If his tracks only spin, he lets go before he digs himself in, and fetches more gravel.
fn Foreman.tow(edit self, edit job: Job, pose: Pose, route: Route) -> Order {
  if @stalled > 25 or job.fleet.hooked is none {
    job.unhook()
    @planned_for = none
  }

  back_along(route, pose)
}

// A machine that has sunk in the yard needs no causeway. He tows it toward whichever end has room.
fn clear_yard(edit job: Job, pose: Pose, wreck: Vec2) -> Order {
  job.hook()
  if job.fleet.hooked is none { return drive_to(pose, wreck) }
  reverse_to(pose, vec2(14, if wreck.y < 32 { 56 } else { 10 }))
}

// One site after another, with either the foreman or the player at the levers.
import ./controls { Controls }
import ./foreman/foreman { Foreman }
import ./rules/fleet { Fleet }
import ./rules/grid { one_more, ticks_a_second }
import ./rules/job { Job }
import ./rules/layout { SiteNumber, site_after }
import ./rules/machine { BladeSetting, Order }
import ./rules/nature { water_overflows }

// The foreman rests this long after a job, and then moves on to the next site.
const tea_break = 9 * ticks_a_second

// There's no foreman while the player drives. `worked` is how many ticks the job has taken.
// A site is the player's once they've touched one of the machine's controls there.
// `was_handed_back` says that the foreman has given up on it, and nobody has driven since.
pub type Game {
  pub readonly job: Job,
  pub readonly foreman: Foreman?,
  pub readonly blade: BladeSetting = :level,
  pub readonly worked: Size = 0,
  pub readonly was_handed_back: Bool = false,
  is_players: Bool = false,
  rested: Size = 0,
}
  // An unfinished job on the player's site is never left or started again.
  claim every pub method {
    if (old self).is_at_stake() { stays_on(old self, self) }
  }

// The game is still on the player's site. If that had been started again, it would be nobody's.
spec fn stays_on(before: Game, after: Game) -> Bool {
  after.is_players and after.job.number == before.job.number and after.job.tick >= before.job.tick
}

pub fn Game.new() -> Game { Game { job: Job(1), foreman: Foreman() } }

// Whoever was driving goes on to drive there.
pub fn Game.go_to(edit self, number: SiteNumber) {
  self = Game { job: Job(number), foreman: @foreman.map(_ => Foreman()) }
}

pub fn Game.toggle_foreman(edit self) {
  (@foreman, @rested) = (if @foreman is none { Foreman() } else { none }, 0)
  @was_handed_back = false
}

// Touching any of the machine's controls takes over from the foreman.
pub fn Game.take_over(edit self) {
  claim @is_players and @foreman is none and identical(@job, old @job)

  (@foreman, @is_players, @was_handed_back) = (none, true, false)
}

pub fn Game.set_blade(edit self, blade: BladeSetting) {
  @take_over()
  @blade = blade
}

pub fn Game.toggle_chain(edit self) {
  claim never panics

  @take_over()
  if @job.fleet.hooked is none { @job.hook() } else { @job.unhook() }
}

pub fn Game.step(edit self, controls: Controls) {
  // Fleet.new panics if a site's wrecks are badly placed, and a test tries every layout.
  claim never panics except [Fleet.new, one_more, site_after, water_overflows]
  claim terminates

  // Only a win lets the foreman leave the player's site.
  claim if old @is_players and (old @job).outcome() != :rescued { stays_on(old self, self) }

  // The foreman never sits beaten at the player's job. He hands it back.
  claim if @is_players and @job.outcome() == :under_way { @foreman?.task != :beaten }

  if not controls.is_idle() { @take_over() }
  if @job.outcome() == :under_way { @worked = one_more(@worked) }
  if @is_tea_time() {
    @rested = one_more(@rested)
    if @rested > tea_break { @go_to(site_after(@job.number)) }
  }

  order = @next_order(controls)
  @job.step(order)
  if @is_at_stake() and @foreman?.task == :beaten { (@foreman, @was_handed_back) = (none, true) }
}

// Whether this is the player's site, and its job is unfinished.
fn Game.is_at_stake(self) -> Bool { @is_players and @job.outcome() == :under_way }

// Whether the foreman has finished here.
fn Game.is_tea_time(self) -> Bool {
  foreman = @foreman else return false
  if @is_players { return @job.outcome() == :rescued }
  @job.outcome() != :under_way or foreman.task == :beaten
}

fn Game.next_order(edit self, controls: Controls) -> Order {
  if edit @foreman is some(foreman) { return foreman.drive(edit @job) }
  machine = @job.fleet.driven() else return Order {}
  controls.order(machine.pose, @blade)
}

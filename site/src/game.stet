// One site after another, with either the foreman or the player at the levers.
import ./controls { Controls }
import ./foreman/foreman { Foreman }
import ./rules/earth { MachineId }
import ./rules/fleet { Fleet }
import ./rules/grid { one_more, ticks_a_second }
import ./rules/job { Job }
import ./rules/layout { SiteNumber, site_after }
import ./rules/machine { BladeSetting, Order }
import ./rules/nature { water_overflows }
import ./score { Credit, Figures, Win, gravel_laid }

// The foreman rests this long after a job, and then moves on to the next site.
const tea_break = 9 * ticks_a_second

// Until the clock shows this, taking over from him starts the site again.
const too_late_to_start_afresh = 30 * ticks_a_second

// A site to begin. One that `is_chosen` in the logbook begins with the player driving, and any
// other with whoever was.
pub data Destination { site: SiteNumber, is_chosen: Bool = false }

// Who has the controls.
pub type Operator =
  // `rested` is how many ticks of his tea break he has had.
  | foreman(Foreman, rested: Size)
  | player
  // The foreman has given up, and the player hasn't touched a control since.
  | handed_back
  // The job has been brought back, and stands still until someone takes the controls.
  | nobody_yet

fn Operator.new_foreman() -> Operator { :foreman(Foreman(), 0) }

fn Operator.is_beaten(self) -> Bool { self is :foreman(foreman, _) and foreman.task == :beaten }

pub type Game {
  pub readonly job: Job,
  pub readonly operator: Operator,
  // How the player has set the blade.
  pub readonly blade: BladeSetting = :level,
  // The job's clock, in ticks. It runs only while the job is under way.
  pub readonly worked: Size = 0,
  // The site that would begin, while a question waits for the player's answer.
  pub readonly asks_to_go_to: Destination? = none,
  // A site is the player's once they've touched one of the machine's controls there.
  pub readonly is_players: Bool = false,
  // A job is aided once the foreman has driven a tick of it.
  pub readonly is_aided: Bool = false,
  // The win goes if a sinking opens the job again, but `was_won` stays.
  pub readonly win: Win? = none,
  pub readonly was_won: Bool = false,
}
  // An unfinished job on the player's site is never left or started again, unless they confirm it.
  claim every pub method except [confirm] {
    if (old self).is_at_stake() { stays_on(old self, self) }
  }

  // Nothing changes until the question is answered.
  claim every pub method except [confirm, keep_site] {
    if (old self).is_asking() { identical(self, old self) }
  }

  // Only a tick adds to the foreman's rest.
  claim every pub method except [step] { rest_taken(self) <= rest_taken(old self) }

  claim @win is none or (@was_won and @job.outcome() == :rescued)
  claim if @operator is :handed_back | :nobody_yet { @is_players }
  claim if @operator is :nobody_yet { @win is none }

  // Only a tick wins a job or aids it, and only a fresh start forgets that.
  claim every pub method except [step] {
    is_fresh(self) or (@is_aided, @was_won, @win) == (old @is_aided, old @was_won, old @win)
  }

  // The foreman's work never passes for the player's. Wherever his aid is forgotten, it's gone too.
  claim every pub method except [step] {
    if old @is_aided and not @is_aided { is_as_laid_out(@job) }
  }

// The claims read the operator for themselves, so a slip in one of the methods can't hide from
// them.
spec fn foreman_drives(game: Game) -> Bool { game.operator is :foreman(_, _) }

spec fn rest_taken(game: Game) -> Int {
  if game.operator is :foreman(_, rested) { rested } else { 0 }
}

spec fn is_as_laid_out(job: Job) -> Bool {
  identical(job.earth, Job(job.number).earth)
    and identical(job.fleet.machines, Job(job.number).fleet.machines)
}

spec fn is_fresh(game: Game) -> Bool {
  game.job.tick == 0
    and game.worked == 0
    and not (game.is_aided or game.was_won)
    and game.win is none
}

// The game is still on the player's site. If that had been started again, it would be nobody's.
spec fn stays_on(before: Game, after: Game) -> Bool {
  after.is_players and after.job.number == before.job.number and after.job.tick >= before.job.tick
}

// That site is at its start, and isn't the player's yet. It has the right driver, and no question.
spec fn has_begun(before: Game, after: Game, to: Destination) -> Bool {
  (after.job.number == to.site and is_fresh(after))
    and foreman_drives(after) == (foreman_drives(before) and not to.is_chosen)
    and not (after.is_players or after.is_asking())
}

// The foreman has driven this job and still has it, the clock shows less than 0:30, and the player
// has nothing here to lose.
spec fn is_due_a_fresh_start(game: Game) -> Bool {
  (foreman_drives(game) and game.is_aided and game.worked / 60 < 30)
    and not (game.is_players and game.job.outcome() != :rescued)
    and not game.is_asking()
}

// The whole game, once a site has been chosen in the logbook.
spec fn as_chosen(site: SiteNumber) -> Game { Game { job: Job(site), operator: :player } }

pub fn Game.new(site: SiteNumber = 1) -> Game {
  Game { job: Job(site), operator: Operator.new_foreman() }
}

// All that the player needs to go on with a job.
pub data Progress { job: Job, blade: BladeSetting, worked: Size, is_aided: Bool, was_won: Bool }

pub fn Game.progress(self) -> Progress {
  // Nothing is left out but the foreman's own plans, which taking over from him discards anyway.
  claim if @is_at_stake() and not @is_asking() {
    identical(Game.bring_back(result), Game { ..self, operator: :nobody_yet })
  }

  Progress { job: @job, blade: @blade, worked: @worked, is_aided: @is_aided, was_won: @was_won }
}

pub fn Game.bring_back(take progress: Progress) -> Game {
  claim identical(result.progress(), progress)
  claim result.is_players and result.operator is :nobody_yet

  Progress { job, blade, worked, is_aided, was_won } = take progress
  Game { job, operator: :nobody_yet, blade, worked, is_aided, was_won, is_players: true }
}

pub fn Game.has_foreman(self) -> Bool { @operator is :foreman(_, _) }

pub fn Game.is_waiting(self) -> Bool { @operator is :nobody_yet }

pub fn Game.is_asking(self) -> Bool { @asks_to_go_to is not none }

pub fn Game.figures(self) -> Figures { Figures(@worked, gravel_laid(@job.earth)) }

// Begins a site, or asks first if that would throw away the player's work.
pub fn Game.go_to(edit self, site: SiteNumber, is_chosen: Bool = false) {
  claim if not (old self).is_asking() {
    if old @is_players and (old @job).outcome() == :under_way {
      identical(self, Game { ..old self, asks_to_go_to: Destination { site, is_chosen } })
    } else {
      has_begun(old self, self, Destination { site, is_chosen })
    }
  }

  claim if is_chosen and not @is_asking() { identical(self, as_chosen(site)) }

  if @is_asking() { return }
  to = Destination { site, is_chosen }
  if @is_at_stake() { @asks_to_go_to = to } else { @begin(to) }
}

pub fn Game.keep_site(edit self) {
  claim identical(self, Game { ..old self, asks_to_go_to: none })

  @asks_to_go_to = none
}

pub fn Game.confirm(edit self) {
  claim match old @asks_to_go_to {
    some(to) => has_begun(old self, self, to)
    none => identical(self, old self)
  }

  if @asks_to_go_to is some(to) { @begin(to) }
}

fn Game.begin(edit self, to: Destination) {
  operator = if @has_foreman() and not to.is_chosen { Operator.new_foreman() } else { :player }
  self = Game { job: Job(to.site), operator }
}

// It has to be early, and the player's own site is never started again unasked unless it's won.
pub fn Game.allows_fresh_start(self) -> Bool {
  @worked < too_late_to_start_afresh and (not @is_players or @job.outcome() == :rescued)
}

// Every way of taking over comes through here. Each returns whether it started the site afresh.
fn Game.seat_player(edit self) -> Bool {
  // Until the foreman has driven a tick, there's nothing of his to undo.
  starts_afresh = @has_foreman() and @is_aided and @allows_fresh_start()
  if starts_afresh { @begin(Destination { site: @job.number, is_chosen: true }) }
  @operator = :player
  starts_afresh
}

pub fn Game.toggle_foreman(edit self) -> ignorable Bool {
  claim result == is_due_a_fresh_start(old self)
  claim if is_due_a_fresh_start(old self) { identical(self, as_chosen(old @job.number)) }
  claim if not is_due_a_fresh_start(old self) {
    identical(@progress(), (old self).progress()) and @is_players == old @is_players
  }

  // His rest begins no sooner than the hand-over.
  claim @is_asking() or rest_taken(self) == 0

  if @is_asking() { return false }
  if @has_foreman() { return @seat_player() }
  @operator = Operator.new_foreman()
  false
}

// Touching any of the machine's controls takes over from the foreman.
pub fn Game.take_over(edit self) -> ignorable Bool {
  claim result == is_due_a_fresh_start(old self)
  claim if is_due_a_fresh_start(old self) {
    identical(self, Game { ..as_chosen(old @job.number), is_players: true })
  }

  claim is_due_a_fresh_start(old self) or identical(@progress(), (old self).progress())
  claim @asks_to_go_to == old @asks_to_go_to
  claim @is_asking() or (@is_players and @operator is :player)

  if @is_asking() { return false }
  started_afresh = @seat_player()
  @is_players = true
  started_afresh
}

pub fn Game.set_blade(edit self, blade: BladeSetting) -> ignorable Bool {
  claim result == is_due_a_fresh_start(old self)
  claim @is_asking() or @is_players
  claim if is_due_a_fresh_start(old self) {
    identical(self, Game { ..as_chosen(old @job.number), is_players: true, blade })
  }

  if @is_asking() { return false }
  started_afresh = @take_over()
  @blade = blade
  started_afresh
}

pub fn Game.toggle_chain(edit self) -> ignorable Bool {
  claim result == is_due_a_fresh_start(old self)
  claim never panics except [Fleet.new]
  claim @is_asking() or @is_players
  claim if is_due_a_fresh_start(old self) { is_fresh(self) and @job.number == old @job.number }

  if @is_asking() { return false }
  started_afresh = @take_over()
  if @job.fleet.hooked is none { @job.hook() } else { @job.unhook() }
  started_afresh
}

// Whether a tick goes on with the job that was there before it.
spec fn is_same_job(before: Game, after: Game, controls: Controls) -> Bool {
  after.job.number == before.job.number and (controls.is_idle() or not is_due_a_fresh_start(before))
}

// A job is aided exactly when the foreman has driven a tick of it.
spec fn notes_aid(before: Game, after: Game, controls: Controls) -> Bool {
  was_aided = before.is_aided and is_same_job(before, after, controls)
  after.is_aided == (was_aided or (foreman_drives(before) and controls.is_idle()))
}

// A win is judged once, as it happens. It counts exactly when it's the job's first, and unaided.
spec fn judges_fairly(before: Game, after: Game, controls: Controls) -> Bool {
  goes_on = is_same_job(before, after, controls)
  was_won = goes_on and before.was_won
  win = after.win else return after.job.outcome() != :rescued and after.was_won == was_won
  after.job.outcome() == :rescued
    and after.was_won
    and if goes_on and before.win is not none {
      after.win == before.win
    } else {
      (win.site == after.job.number and win.figures == after.figures())
        and (win.credit == :counts) == not (after.is_aided or was_won)
    }
}

// What happened in a tick.
pub data News {
  // It was the job's first, whether the site was chosen, started again or moved on to.
  is_new_job: Bool = false,
  win: Win? = none,
  // The machine that was being driven, if it has sunk.
  sunk: MachineId? = none,
}

pub fn Game.step(edit self, controls: Controls) -> ignorable News {
  // Fleet.new panics if a site's wrecks are badly placed, and a test tries every layout.
  claim never panics except [Fleet.new, one_more, site_after, water_overflows]
  claim terminates

  // Driving makes a site the player's, and then only a win lets the foreman leave it.
  claim if not controls.is_idle() { @is_asking() or @is_players }
  claim if old @is_players and (old @job).outcome() != :rescued { stays_on(old self, self) }

  // He leaves only after nine seconds' rest, and none of it from before the latest win.
  claim @job.number == old @job.number or rest_taken(old self) >= 9 * 60
  claim rest_taken(self)
    <= if old @win is none and @win is not none { 0 } else { rest_taken(old self) + 1 }

  // The foreman never sits beaten at the player's job. He hands it back.
  claim if @is_at_stake() and not @is_asking() {
    @operator is not :foreman(foreman, _) or foreman.task != :beaten
  }

  // A tick never asks anything, and a site that's left to the foreman stays his.
  claim @asks_to_go_to == old @asks_to_go_to
  claim if controls.is_idle() and not old @is_players and foreman_drives(old self) {
    not @is_players and foreman_drives(self)
  }

  // A job that has been brought back doesn't stir until someone drives.
  claim if old @operator is :nobody_yet and controls.is_idle() { identical(self, old self) }
  claim @is_asking()
    or (@operator is :nobody_yet) == (old @operator is :nobody_yet and controls.is_idle())

  claim if is_due_a_fresh_start(old self) and not controls.is_idle() {
    (@job.number, @job.tick, @worked) == (old @job.number, 1, 1)
  }

  claim (old self).is_asking() or notes_aid(old self, self, controls)
  claim (old self).is_asking()
    or @operator is :nobody_yet
    or judges_fairly(old self, self, controls)

  if @is_asking() { return News {} }
  if not controls.is_idle() { @take_over() }
  if @is_waiting() { return News {} }

  // Taking over is what gives a fresh start, so the rest of this tick is that job's first.
  prove if is_due_a_fresh_start(old self) and not controls.is_idle() {
    (@job.number, @job.tick, @worked) == (old @job.number, 0, 0)
      and not foreman_drives(self)
      and @job.outcome() == :under_way
  }

  if @job.outcome() == :under_way { @worked = one_more(@worked) }
  if @has_foreman() {
    @rest_or_move_on()
    @is_aided = true
  }

  news = @step_job(controls)
  if @is_at_stake() and @operator.is_beaten() { @operator = :handed_back }
  news
}

fn Game.step_job(edit self, controls: Controls) -> News {
  proved require not @is_waiting()

  var news = News { is_new_job: @job.tick == 0 }
  driver = @job.fleet.driver
  order = @next_order(controls)
  @job.step(order)
  if driver is some(id) and @job.fleet.duties[id] == :sunk { news.sunk = id }
  if @job.outcome() != :rescued {
    @win = none
  } else if @win is none {
    @judge_win()
    news.win = @win
  }

  news
}

fn Game.judge_win(edit self) {
  proved require @job.outcome() == :rescued and not @is_waiting()

  @win = Win { site: @job.number, figures: @figures(), credit: @credit() }
  @was_won = true
  if edit @operator is :foreman(_, rested) { rested = 0 }
}

// Whether this is the player's site, and its job is unfinished.
pub fn Game.is_at_stake(self) -> Bool { @is_players and @job.outcome() == :under_way }

// How the job's win was judged, or else how one from here would be.
pub fn Game.credit(self) -> Credit {
  if @win is some(win) { return win.credit }
  if @was_won { :won_before } else if @is_aided { :aided } else { :counts }
}

pub fn Game.can_earn_stars(self) -> Bool { @job.outcome() == :under_way and @credit() == :counts }

// The foreman rests while he has nothing more to do here, and leaves when his tea break is over.
fn Game.rest_or_move_on(edit self) {
  has_finished = if @is_players {
    @job.outcome() == :rescued
  } else {
    @job.outcome() != :under_way or @operator.is_beaten()
  }

  if edit @operator is :foreman(_, rested) {
    rested = if has_finished { one_more(rested) } else { 0 }
    if rested > tea_break { @begin(Destination { site: site_after(@job.number) }) }
  }
}

fn Game.next_order(edit self, controls: Controls) -> Order {
  if edit @operator is :foreman(foreman, _) { return foreman.drive(edit @job) }
  machine = @job.fleet.driven() else return Order {}
  controls.order(machine.pose, @blade)
}

// The words and numbers in the panels that depend on the game. These are plain functions, so that
// tests can read them.
import ../foreman/foreman { Task }
import ../game { Game }
import ../livery { name_of }
import ../rules/earth { MachineId }
import ../rules/fleet { Fleet }
import ../rules/forces { bearing, weight }
import ../rules/grid { ticks_a_second }
import ../rules/layout { shore }
import ../score { Figures, Targets }

pub fn clock(ticks: Size) -> Text { minutes_and_seconds(ticks / ticks_a_second) }

pub fn minutes_and_seconds(seconds: Size) -> Text { "{seconds / 60}:{(seconds % 60).zero_pad(2)}" }

pub fn figures_text(figures: Figures) -> Text {
  "{minutes_and_seconds(figures.seconds)} · {figures.tenths / 10}.{figures.tenths % 10} m³"
}

pub fn targets_text(targets: Targets?) -> Text {
  match targets {
    some(:set(figures)) => figures_text(figures)
    some(:unset) => "none here"
    none => "being found…"
  }
}

// A tonne weighs about ten thousand newtons. This rounds down, so ground that's said to bear 20.0 t
// really can.
pub fn tonnes(newtons: Int) -> Text { "{newtons / 10_000}.{newtons / 1000 % 10} t" }

// A unit of soil is a quarter of a liter.
pub fn cubic_meters(units: Int) -> Text { "{(F64(units) / 4000.0).to_fixed(1)} m³" }

pub fn standing(fleet: Fleet, id: MachineId) -> Str {
  match fleet.duties[id] {
    :sunk => if fleet.hooked == id { "on the chain" } else { "stuck" }
    :working => "at work"
    :returning | :parking => "rescued"
    :parked => "spare"
  }
}

// The most useful thing to tell whoever is watching.
pub fn advice(game: Game) -> Text {
  fleet = game.job.fleet
  machine = fleet.driven() else return "There's nobody left to send."
  wreck = fleet.rescue_list().min_by(other => other.pose.at.x) else return "Everyone is out."
  match game.operator {
    :foreman(foreman, _) => {
      // This doesn't wait for his first tick, or it would flicker as each site begins.
      then = if game.allows_fresh_start() { "start afresh" } else { "go on with his job" }
      return "{doing(foreman.task)} Press an arrow key or the ground to take over and {then}."
    }
    :nobody_yet =>
      return "Your job is back as you left it. Touch a control, or hand over, to go on."
    :handed_back => return "{doing(:beaten)} The controls are yours."
    :player => {}
  }

  if bearing(game.job.earth, machine.pose) < weight { return "You're sinking. Get to firm ground!" }
  if machine.gait == :spinning {
    return "The tracks can't grip, and they're churning the ground."
  }

  if fleet.hooked is some(id) { return "Tow {name_of(id)} back to the bank." }
  if fleet.in_reach() is some(id) { return "{name_of(id)} is in reach. Hook the chain." }
  if wreck.pose.at.x < shore {
    return "{name_of(wreck.id)} is stuck on the bank. Drive inside the dashed ring."
  }

  "Push gravel into the bog, and build a causeway out to {name_of(wreck.id)}."
}

pub table news_of(beats_time: Bool, beats_gravel: Bool) -> Str? {
  true  | true  => "You've beaten the time record and the gravel record."
  true  | false => "You've beaten the time record."
  false | true  => "You've beaten the gravel record."
  false | false => none
}

// Says why the player's job earns no stars, if that's so, and how to start one that can.
pub fn no_stars(game: Game) -> Text? {
  if game.job.outcome() == :all_sunk { return none }
  reason = match game.credit() {
    :counts => return none
    :aided => "The foreman has driven this job, so it earns no stars."
    :won_before => "This job was already won, so it earns no more stars."
  }

  if not game.is_players { return reason }

  // A restart keeps its driver.
  "{reason} To start afresh, {if game.has_foreman() { "take over and " } else { "" }}press ↺ or Shift+R."
}

table doing(task: Task) -> Str {
  :backing or :lining_up(_) => "The foreman is fetching gravel."
  :pushing                  => "The foreman is pushing a load."
  :towing                   => "The foreman is towing."
  :clearing_yard            => "The foreman is clearing the yard."
  :beaten                   => "The foreman has given up."
}

// Whole games, played at random on real sites, with a referee watching every tick.
import random { Rng }
import shading { vec2 }
import ./controls { Controls, Lever }
import ./draw/camera { Stage }
import ./draw/scene { Scene, Viewing }
import ./game { Game }
import ./helpers/referee { expect_fair_ground, expect_fair_moves }
import ./rules/fleet { Fleet }
import ./rules/grid { ticks_a_second }
import ./rules/job { Job }
import ./rules/machine { BladeSetting }
import ./saved_job { is_fair }

type Sight =
  | sinking
  | towing
  | towing_in_rain
  | sinking_in_rain
  | sinking_on_the_chain
  | rescue
  | going_home
  | all_sunk
  | new_site

// A game that's played at random, with the scene that follows it and all that has happened so far.
type LongGame {
  first_site: Int,
  game: Game,
  scene: Scene,
  rng: Rng,
  ticks: Int = 0,
  seen: Set<Sight> = Set(),
}

// Plays for four minutes. Only the foreman can build a causeway, so he takes turns with a player
// who drives anywhere, works the chain and leans on the keys.
fn play_at_random(seed: u64) -> Set<Sight> {
  var game = Game(), rng = random.new(seed)
  game.go_to(1 + rng.below(12))
  var long = LongGame { first_site: game.job.number, scene: Scene(game.job), game, rng }
  while long.ticks < 240 * ticks_a_second {
    if long.rng.below(3) == 0 { long.foremans_turn() } else { long.players_turn() }
    long.skip_if_hopeless()
  }

  long.seen
}

// He's cut short once he has hooked a wreck, so that the player gets to tow.
fn LongGame.foremans_turn(edit self) {
  if not @game.has_foreman() { @game.toggle_foreman() }
  was_hooked = @game.job.fleet.hooked is not none
  for _ in 0..@rng.below(70 * ticks_a_second) {
    @step(Controls {})
    if not was_hooked and @game.job.fleet.hooked is not none { return }
  }
}

// The foreman won't leave the player's site when it's lost or he has given up, so the player does.
fn LongGame.skip_if_hopeless(edit self) {
  if @game.job.outcome() == :all_sunk or @game.operator is :handed_back {
    @game.go_to(@game.job.number + 1)
    @game.confirm()
  }
}

fn LongGame.players_turn(edit self) {
  @game.set_blade(BladeSetting.all[@rng.below(3)])
  if @game.job.fleet.hooked is none or @rng.below(5) == 0 { @game.toggle_chain() }
  anywhere = vec2(F32(@rng.below(104)), F32(@rng.below(60)))
  controls = match @rng.below(4) {
    0 => Controls { held: [Lever.all[@rng.below(4)], Lever.all[@rng.below(4)]] }
    1 => Controls { target: @game.job.fleet.machines[@rng.below(4)].pose.at }
    2 => Controls { target: vec2(10, anywhere.y) }
    else => Controls { target: anywhere }
  }

  for _ in 0..@rng.below(6 * ticks_a_second) { @step(controls) }
}

fn LongGame.step(edit self, controls: Controls) {
  @ticks += 1
  before = copy @game.job.fleet

  // Looking at every cell is slow, so that's only done now and then.
  whole_job: Job? = if @ticks % 97 == 0 { copy @game.job } else { none }
  if @game.step(controls).is_new_job {
    @scene.move_to(@game.job)
    if @game.job.number != @first_site { @seen.add(:new_site) }
  } else {
    expect_fair_moves(before, @game.job.fleet)
    if whole_job is some(job) {
      expect_fair_ground(job, @game.job)

      // No honest job would be taken for a damaged one.
      expect is_fair(@game.progress()) == (@game.job.outcome() == :under_way)
    }

    for sight in sights_in(before, @game.job) { @seen.add(sight) }
  }

  @scene.step(@game.job, Viewing {}, Stage { window: vec2(1280, 660) })
}

fn sights_in(before: Fleet, job: Job) -> List<Sight> {
  (stuck, was_stuck) = (job.fleet.rescue_list().size, before.rescue_list().size)
  is_towing = job.fleet.machines.any(machine => machine.gait == :dragged)
  Sight.all.filter(sight => match sight {
    :sinking => stuck > was_stuck
    :towing => is_towing
    :towing_in_rain => is_towing and job.weather().rain > 50
    :sinking_in_rain => stuck > was_stuck and job.weather().rain > 50
    :sinking_on_the_chain => stuck > was_stuck and before.hooked is not none
    :rescue => stuck < was_stuck
    :going_home => job.fleet.duties.has(:parking)
    :all_sunk => stuck == 4
    :new_site => false
  })
}

test "a long game keeps the rules, however it's played" (seed: u64) {
  set_time_limit(8m)
  _ = play_at_random(seed)
}

test "the long games do reach towing, sinking, showers and rescues" {
  set_time_limit(8m)
  var seen = Set<Sight>()
  for seed in 0..24 {
    for sight in play_at_random(u64(seed)) { seen.add(sight) }
  }

  expect Sight.all.filter(sight => not seen.has(sight)) == []
}

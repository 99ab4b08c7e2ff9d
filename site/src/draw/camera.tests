import random { Rng }
import ../controls { Controls }
import ../game { Game }
import ../helpers/screen { Pixels, Screen, due_to_show }
import ../rules/pose { Pose }
import ./dozer { outline_of }
import ./scene { Scene, Viewing }

// These are the page's three layouts, with advice of any size that it may have.
fn any_screen(edit rng: Rng) -> Screen {
  (width, height) = match rng.below(3) {
    0 => (360 + rng.below(200), 465 + rng.below(500))
    1 => (640 + rng.below(1400), 228 + rng.below(280))
    else => (561 + rng.below(2000), 440 + rng.below(1000))
  }

  size = vec2(F32(width), F32(height))
  roster = if width <= 560 {
    Pixels { corner: vec2(12, 12), size: vec2(size.x - 24, 104) }
  } else {
    Pixels { corner: vec2(size.x - 196, 12), size: vec2(184, 199) }
  }

  space = if height < 440 { size.x - 196 } else { size.x }
  words = vec2(min(F32(120 + rng.below(620)), space - 24), F32(25 + rng.below(60)))
  Screen {
    size,
    roster,
    advice: Pixels { corner: vec2((space - words.x) / 2, size.y - 12 - words.y), size: words },
  }
}

// Half of these are against a fence.
fn any_pose(edit rng: Rng) -> Pose {
  at = vec2(F32(rng.below(130) - 13), F32(rng.below(80) - 10))
  Pose { at: at.max(vec2(3.7, 3.7)).min(vec2(100.3, 56.3)), heading: F32(rng.float()) * 6.3 }
}

test "wherever the machines are, in any window, they show whole within two seconds" (seed: u64) {
  var rng = random.new(seed), camera = Camera {}
  for _ in 0..10 {
    screen = any_screen(edit rng)
    var poses = List<Pose>()
    for _ in 0..=rng.below(4) { poses.push(any_pose(edit rng)) }
    zoom: F32 = if poses.size == 1 and rng.below(2) == 0 { 2.2 } else { 1 }
    for tick in 1..=180 {
      camera.follow(screen.stage(), poses[0].at, zoom, poses.map(outline_of))
      if tick >= 120 {
        expect poses.all(pose => screen.shows_whole(camera.view(screen.size), pose))
      }
    }
  }
}

test "once the picture has caught up, no driving or towing takes a machine out of sight" {
  set_time_limit(4m)
  var rng = random.new(each(0..12)), game = Game(site: 1 + rng.below(9))
  (screen, viewing) = (any_screen(edit rng), Viewing { is_zoomed: rng.below(3) == 0 })
  var scene = Scene(game.job), controls = Controls {}, steady = 0
  for tick in 0..110 * 60 {
    // The foreman builds and tows, and then the player wanders.
    if tick >= 80 * 60 and tick % 300 == 0 {
      controls = Controls { target: any_pose(edit rng).at.min(vec2(36, 60)) }
    }

    before = (game.job.number, game.job.fleet.driver)
    game.step(controls)
    scene.look_at(game.job, viewing, screen.stage())
    steady = if (game.job.number, game.job.fleet.driver) == before and game.job.tick > 1 {
      steady + 1
    } else {
      0
    }

    view = scene.camera.view(screen.size)
    expect steady < 120
      or due_to_show(game.job, viewing).all(pose => screen.shows_whole(view, pose))
  }
}

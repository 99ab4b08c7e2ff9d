// Jobs for tests to save, damage and bring back.
import json
import ../controls { Controls }
import ../game { Game }
import ../rules/grid { cell_count, center_of, columns }
import ../rules/layout { SiteNumber }
import ../saved_job { SavedJob }
import ../score { gravel_laid }

// The foreman works until he's this far, and then the player goes on with his job, however early.
pub fn taken_over(site: SiteNumber, is_far_enough: fn(Game) -> Bool) -> Game {
  var game = Game(site: site)
  while not is_far_enough(game) { game.step(Controls {}) }

  // Taking over from him before 0:30 would start afresh. A job that's brought back has no foreman.
  game = Game.bring_back(game.progress())
  game.take_over()
  game
}

// It's 1:25 on site 1, and raining. The blade is level and loaded, and Mabel is on the chain.
pub fn towing_in_the_rain() -> Game {
  var game = taken_over(1, it => it.job.fleet.hooked is not none)
  for _ in 0..60 { game.step(Controls { held: [:astern] }) }
  game.set_blade(:digging)
  for _ in 0..25 { game.step(Controls { held: [:ahead] }) }
  while game.worked < 85 * 60 { game.step(Controls {}) }
  game.set_blade(:level)
  game.step(Controls {})
  expect game.job.weather().rain == 100 and game.job.fleet.hooked == 0
  expect game.blade == :level and game.job.earth.load(1) > 0
  game
}

pub fn saved(game: Game) -> Text { SavedJob { id: "sample", progress: game.progress() }.text() }

// Returns a saved job with one value replaced. `path` is like "job.fleet.machines.1.sinkage".
pub fn with_value(text: Str, path: Str, value: Str) -> Text {
  var tree = json.parse(text).tree()
  put(edit tree, "progress.{path}".split('.').list(), json.parse(value).tree())
  tree.json()
}

fn put(edit tree: json.Tree, path: [Str], value: json.Tree) {
  step = path.first() else {
    tree = value
    return
  }

  if edit tree is :list(items) {
    put(edit items[step.to_int() else panic("a list needs an index")], path[1..], value)
  } else {
    var part = copy (tree.get(step) else json.Tree.null)
    put(edit part, path[1..], value)
    _ = tree.put(step, part)
  }
}

// Returns the job, saved with gravel added to one cell, or taken from it.
pub fn with_more_gravel(game: Game, cell: Int, units: Int) -> Text {
  gravel = game.job.earth.cells[cell].soil.gravel + units
  with_value(saved(game), "job.earth.cells.{cell}.soil.gravel", "{gravel}")
}

// Returns the job, saved with a machine put this many cells east of another.
pub fn with_machine_east_of(game: Game, id: Int, other: Int, cells: F32) -> Text {
  at = game.job.fleet.machines[other].pose.at
  with_value(
    saved(game),
    "job.fleet.machines.{id}.pose.at",
    json.fill(`{"x": ?, "y": ?}`, at.x + cells, at.y),
  )
}

// The foreman has all but won. Backing for a second finishes the job.
pub fn nearly_won(site: SiteNumber) -> Game {
  taken_over(site, it => {
    wrecks = it.job.fleet.rescue_list()
    wrecks.size == 1 and wrecks[0].sinkage == 0 and wrecks[0].pose.at.x < 33.3
  })
}

// Saves that job as the player's own work, so that it will be won in `ticks`, with `gravel` units
// laid. What's moved to make that so is piled in one of the site's southern corners.
pub fn to_be_won(game: Game, ticks: Int, gravel: Int) -> Text {
  var earth = copy game.job.earth, wanted = gravel - gravel_laid(game.job.earth)
  for cell in 0..cell_count {
    moved = min(earth.cells[cell].soil.gravel, wanted.abs())
    if wanted > 0 and center_of(cell).x < 33 {
      earth.slide(cell, cell_count - 1, moved)
      wanted -= moved
    } else if wanted < 0 and center_of(cell).x > 45 {
      earth.slide(cell, cell_count - columns, moved)
      wanted += moved
    }
  }

  var ending = copy game
  while ending.win is none { ending.step(Controls { held: [:astern] }) }
  worked = "{ticks - (ending.worked - game.worked)}"
  var text = with_value(saved(game), "job.earth", json.encode(earth))
  for (path, value) in [("worked", worked), ("job.tick", worked), ("is_aided", "false")] {
    text = with_value(text, path, value)
  }

  text
}

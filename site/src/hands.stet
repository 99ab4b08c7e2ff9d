// The keys and pointers that the player has down.
import shading { Vec2 }
import ./controls { Lever, lever_for }

pub type Hands { held: List<Lever> = [], pointer: Vec2? = none }

pub fn Hands.new() -> Hands { Hands {} }

pub fn Hands.press_key(edit self, code: Str) {
  lever = lever_for(code) else return
  if not @held.has(lever) { @held.push(lever) }
}

pub fn Hands.release_key(edit self, code: Str) { @held.retain(lever => lever != lever_for(code)) }

// `at` runs from (0, 0) to (1, 1) across the canvas.
pub fn Hands.press_pointer(edit self, _id: Int, at: Vec2) { @pointer = at }

pub fn Hands.move_pointer(edit self, _id: Int, at: Vec2) {
  if @pointer is not none { @pointer = at }
}

pub fn Hands.release_pointer(edit self, _id: Int) { @pointer = none }

pub fn Hands.levers(self) -> List<Lever> { @held }

pub fn Hands.pointing_at(self) -> Vec2? { @pointer }

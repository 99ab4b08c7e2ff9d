// The keys and pointers that the player has down. Two keys can work one lever, and several fingers
// can be on the ground, so each is kept until it's let go itself.
import shading { Vec2 }
import ./controls { Lever, lever_for }

// `at` runs from (0, 0) to (1, 1) across the canvas.
data Pointer { id: Int, at: Vec2 }

pub type Hands { key_codes: List<Text> = [], pointers: List<Pointer> = [] }

pub fn Hands.new() -> Hands { Hands {} }

pub fn Hands.press_key(edit self, code: Str) {
  if not @key_codes.has(code) { @key_codes.push(code) }
}

pub fn Hands.release_key(edit self, code: Str) { @key_codes.retain(held => held != code) }

pub fn Hands.press_pointer(edit self, id: Int, at: Vec2) {
  @release_pointer(id)
  @pointers.push(Pointer { id, at })
}

pub fn Hands.move_pointer(edit self, id: Int, at: Vec2) {
  for edit pointer in @pointers {
    if pointer.id == id { pointer.at = at }
  }
}

pub fn Hands.release_pointer(edit self, id: Int) { @pointers.retain(pointer => pointer.id != id) }

pub fn Hands.levers(self) -> List<Lever> { @key_codes.filter_map(code => lever_for(code)) }

// The last pointer to be pressed is the one that leads.
pub fn Hands.pointing_at(self) -> Vec2? { @pointers.last()?.at }

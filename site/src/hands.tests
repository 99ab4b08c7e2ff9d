import shading { vec2 }

type Key = arrow_up | w | s | q
type Finger = Int where 0 <= it < 3
type KeyStep = press(Key) | release(Key)
type FingerStep = press(Finger) | slide(Finger) | lift(Finger)

table code_of(key: Key) -> Str {
  :arrow_up => "ArrowUp"
  :w        => "KeyW"
  :s        => "KeyS"
  :q        => "KeyQ"
}

test "a lever is pulled just while one of its keys is down" (steps: List<KeyStep>) {
  var hands = Hands(), down = Set<Key>()
  for step in steps {
    match step {
      :press(key) => {
        hands.press_key(code_of(key))
        down.add(key)
      }
      :release(key) => {
        hands.release_key(code_of(key))
        _ = down.swap_remove(key)
      }
    }

    expect hands.levers().has(:ahead) == (down.has(:arrow_up) or down.has(:w))
    expect hands.levers().has(:astern) == down.has(:s)
    expect hands.levers().is_empty() == Key.all.all(key => key == :q or not down.has(key))
  }
}

data Touch { since: Int, at: Vec2 }

test "of the fingers that are down, the last to land leads" (steps: List<FingerStep>) {
  var hands = Hands(), touches = List<Touch?>.filled(3, none)
  for now, step in steps {
    at = vec2(F32(now), 0)
    match step {
      :press(finger) => {
        hands.press_pointer(finger, at)
        touches[finger] = Touch { since: now, at }
      }
      :slide(finger) => {
        hands.move_pointer(finger, at)
        if edit touches[finger] is some(touch) { touch.at = at }
      }
      :lift(finger) => {
        hands.release_pointer(finger)
        touches[finger] = none
      }
    }

    leader = touches.filter_map(touch => touch).max_by(touch => touch.since)
    expect hands.pointing_at() == leader?.at
  }
}

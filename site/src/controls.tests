import shading { vec2 }

const start = Pose { at: vec2(20, 30) }

test "keys work the levers, and opposite ones cancel out" {
  expect Controls { held: [:ahead, :left] }.order(start, :level)
    == Order { throttle: 1, steer: -1, blade: :level }
  expect Controls { held: [:ahead, :astern, :right] }.order(start, :raised) == Order { steer: 1 }
}

test "the pointer leads the machine forward or back, and it stops on arriving" {
  expect Controls { target: vec2(40, 30) }.order(start, :digging)
    == Order { throttle: 1, blade: :digging }
  expect Controls { target: vec2(5, 30) }.order(start, :level).throttle == -1
  expect Controls { target: vec2(21, 30) }.order(start, :level) == Order { blade: :level }
}

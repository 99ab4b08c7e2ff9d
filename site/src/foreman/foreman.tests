import random
import ../rules/machine { BladeSetting }

// Lets the foreman work until the job is over, or for ten minutes.
fn finish(edit job: Job) {
  var foreman = Foreman()
  while job.outcome() == :under_way and job.tick < 600 * ticks_a_second {
    order = foreman.drive(edit job)
    job.step(order)
  }
}

test "the foreman can finish each of the first sixty sites" {
  set_time_limit(8m)
  var job = Job(each(1..=60))
  finish(edit job)
  expect job.outcome() == :rescued
}

test "the foreman fetches a machine that the player has sunk" {
  set_time_limit(2m)
  var job = Job(1)
  while job.fleet.driver == 1 {
    pose = job.fleet.machines[1].pose
    job.step(drive_to(pose, if pose.at.y < 12 { vec2(13, 30) } else { vec2(100, 50) }))
  }

  expect job.fleet.rescue_list().size == 2
  finish(edit job)
  expect job.outcome() == :rescued
}

// With seed 13, the player digs a pit in the yard, which lies on a rescued machine's way home.
// With 155 and 835, he comes nose to nose with a machine that's going home.
test "the foreman can clear up after a player who has driven about at random" {
  set_time_limit(2m)
  seed = each(2, 7, 13, 18, 155, 835)
  var job = Job(1 + seed % 5), rng = random.new(u64(seed))
  for _ in 0..12 {
    target = vec2(F32(rng.float()), F32(rng.float())) * 60
    blade = BladeSetting.all[rng.below(3)]
    for _ in 0..200 {
      if job.fleet.rescue_list().size >= 3 { break }
      pose = job.fleet.driven()?.pose else panic("three wrecks leave one driver")
      job.step(drive_to(pose, target, blade: blade))
    }
  }

  finish(edit job)
  expect job.outcome() == :rescued
}

test "the foreman fetches a machine that has sunk in a pit of its own digging" {
  set_time_limit(2m)
  var job = Job(1)
  for tick in 0..120 * ticks_a_second {
    if job.fleet.driver != 1 { break }

    // It digs a trench, and then turns on the spot in it while the water seeps in.
    job.step(
      if tick < 110 {
        Order { throttle: 1, blade: :digging }
      } else if tick < 140 {
        Order { throttle: -1 }
      } else {
        Order { steer: 1 }
      }
    )
  }

  expect job.fleet.duties[1] == :sunk and job.fleet.machines[1].pose.at.x < shore
  finish(edit job)
  expect job.outcome() == :rescued
}

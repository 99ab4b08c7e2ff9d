// Lets the foreman work until the job is over, or for ten minutes.
fn finish(edit job: Job) {
  var foreman = Foreman()
  while job.outcome() == :under_way and job.tick < 600 * ticks_a_second {
    order = foreman.drive(edit job)
    job.step(order)
  }
}

test "the foreman can finish each of the first sites" {
  set_time_limit(2m)
  var job = Job(each(1..=6))
  finish(edit job)
  expect job.outcome() == :rescued
}

test "he also fetches a machine that the player has sunk" {
  set_time_limit(2m)
  var job = Job(1)
  while job.fleet.driver == 1 {
    pose = job.fleet.machines[1].pose
    job.step(drive_to(pose, if pose.at.y < 12 { vec2(13, 30) } else { vec2(100, 50) }))
  }

  expect job.fleet.rescue_list().size == 2
  finish(edit job)
  expect job.outcome() == :rescued
}

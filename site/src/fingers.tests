// Buttons under one finger, while another is on the screen.
import shading { vec2 }
import test_tabs { BrowserTab, css, open_tab, wait }
import ./looking { finger_at, is_on, open_site, shown_site }
import ./sample_jobs { saved, taken_over }
import ./saved_job { read_job }

with test_tabs

fn put_finger_on(tab: BrowserTab, button: Str, finger: Int = 2) {
  box = tab.bounding_box(button)
  tab.finger_down(button, box.width / 2.0, box.height / 2.0, finger: finger)
}

fn tap_with_second_finger(tab: BrowserTab, button: Str) {
  put_finger_on(tab, button)
  tab.finger_up(finger: 2)
}

test "a second finger works the chain, the blade and the survey, while the first drives" {
  set_time_limit(8m)
  game = taken_over(1, it => it.job.fleet.hooked is not none)
  tab = open_site(saved_job: saved(game))
  goal = game.job.fleet.machines[1].pose.place(vec2(-16, 0))
  finger_at(tab, goal)
  wait(200ms)
  for button in ["Unhook", "Raise", "Survey"] { tap_with_second_finger(tab, button) }
  expect tab.texts(css("li.sunk")) == ["Mabel stuck"]
  expect is_on(tab, "Raise") and is_on(tab, "Survey")

  wait(4s)
  tab.hide()
  job = read_job(tab.stored(:local, "job") else "")?.progress.job else panic("it was saved")
  expect (job.fleet.machines[1].pose.at - goal).length() < 2
}

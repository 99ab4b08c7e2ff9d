// Buttons under one finger, while another is on the screen.
import shading { vec2 }
import test_tabs { BrowserTab, css, wait }
import ../helpers/playing { finger_at, open_site, slide_finger_to }
import ../helpers/reading { expect_to_stand_still, is_on, place_of_gus, shown_site }
import ../helpers/sample_jobs { nearly_won, saved, taken_over }

with test_tabs

fn put_finger_on(tab: BrowserTab, button: Str, finger: Int = 2) {
  box = tab.bounding_box(button)
  tab.finger_down(button, box.width / 2.0, box.height / 2.0, finger: finger)
}

fn tap_with_second_finger(tab: BrowserTab, button: Str) {
  put_finger_on(tab, button)
  tab.finger_up(finger: 2)
}

test "a second finger works the chain, the blade and the survey, while the first drives" {
  set_time_limit(8m)
  game = taken_over(1, it => it.job.fleet.hooked is not none)
  tab = open_site(saved_job: saved(game))
  goal = game.job.fleet.machines[1].pose.place(vec2(-16, 0))
  finger_at(tab, goal)
  wait(200ms)
  for button in ["Unhook", "Raise", "Survey"] { tap_with_second_finger(tab, button) }
  expect tab.texts(css("li.sunk")) == ["Mabel stuck"]
  expect is_on(tab, "Raise") and is_on(tab, "Survey")

  wait(4s)
  expect (place_of_gus(tab) - goal).length() < 2
}

// The buttons that show, and which of them are on.
fn controls(tab: BrowserTab) -> List<Text> {
  tab.screen().lines().filter(line => line.contains("[")).map(line => Text(line))
}

test "every kind of button does under a second finger just what one click does" {
  set_time_limit(8m)
  job = saved(nearly_won(1))
  clicked = open_site(saved_job: job, browser: "desk")
  tapped = open_site(saved_job: job, browser: "phone")
  for tab in [clicked, tapped] { tab.key_down("down") }
  wait(1s)
  for tab in [clicked, tapped] { tab.key_up("down") }

  // This finger is on the screen all along, but isn't driving.
  tapped.finger_down(css(".gauges"), 5.0, 5.0)
  tour: List<Text> = [
    "Next site", "Foreman", "Dig", "Dismiss", "Raise", "Level", "Survey", "Zoom", "Fast",
    "How to play", "Back to the site", "Start this site again", "Keep this site", "Skip this site",
    "Skip it", "Logbook", "Next page", "Close", "Logbook", css(".logbook li:first-child button"),
  ]

  for button in tour {
    before = controls(clicked)
    clicked.click(button)
    tap_with_second_finger(tapped, button)
    wait(300ms)
    expect controls(tapped) == controls(clicked) and controls(clicked) != before
  }

  expect shown_site(tapped) == "Site 1 · 0:00"
}

test "a tap counts once, whichever finger lands first and whichever lifts first" {
  set_time_limit(8m)
  tab = open_site()
  for (is_ground_first, is_ground_last) in [
    (true, true), (true, false), (false, true), (false, false),
  ] {
    was_on = is_on(tab, "Survey")
    if is_ground_first { finger_at(tab, vec2(12, 30)) }
    put_finger_on(tab, "Survey")
    if not is_ground_first { finger_at(tab, vec2(12, 30)) }
    if not is_ground_last { tab.finger_up() }
    expect is_on(tab, "Survey") == was_on
    tab.finger_up(finger: 2)
    if is_ground_last { tab.finger_up() }
    wait(500ms)
    expect is_on(tab, "Survey") != was_on
  }

  // With no other finger down, the browser's own click is the only one.
  for way in 0..3 {
    was_on = is_on(tab, "Survey")
    match way {
      0 => tab.tap("Survey")
      1 => tab.click("Survey")
      else => tab.press_in("Survey", "enter")
    }

    wait(500ms)
    expect is_on(tab, "Survey") != was_on
  }
}

test "a second finger does nothing if it slides off, is interrupted, or is on a disabled button" {
  set_time_limit(8m)
  tab = open_site()
  tab.finger_down(css(".gauges"), 5.0, 5.0)
  (dashboard, chain) = (tab.bounding_box(css(".dashboard")), tab.bounding_box(css(".chain")))
  tab.finger_down(css(".dashboard"), chain.x + 20.0, chain.y + 10.0 - dashboard.y, finger: 2)
  tab.finger_up(finger: 2)
  expect is_on(tab, "Foreman")

  finger_at(tab, vec2(12, 30), finger: 3)
  for to in ["Zoom", css("canvas")] {
    put_finger_on(tab, "Survey")
    tab.finger_move(to, 10.0, 10.0, finger: 2)
    tab.finger_up(finger: 2)
  }

  put_finger_on(tab, "Survey")
  tab.cancel_touch()
  expect not is_on(tab, "Survey") and not is_on(tab, "Zoom")

  // The fingers that were interrupted don't make a lone tap count twice.
  tab.tap("Survey")
  expect is_on(tab, "Survey")
}

// Two fingers that move apart could be taken for a pinch, which would let go of both.
test "the driving finger can move while another is on a button, whichever landed first" {
  set_time_limit(8m)
  tab = open_site()
  is_ground_first = each(true, false)
  if is_ground_first { finger_at(tab, vec2(30, 50)) }
  put_finger_on(tab, "Raise")
  if not is_ground_first { finger_at(tab, vec2(30, 50)) }
  slide_finger_to(tab, vec2(12, 14))
  tab.finger_up(finger: 2)
  wait(4s)
  expect is_on(tab, "Raise") and (place_of_gus(tab) - vec2(12, 14)).length() < 2
}

test "a button that asks a question lets go of the first finger, as its key does" {
  set_time_limit(8m)
  tab = open_site()
  finger_at(tab, vec2(12.5, 50))
  for button in ["Dig", "Skip this site", "Keep this site"] { tap_with_second_finger(tab, button) }
  expect_to_stand_still(tab)
}

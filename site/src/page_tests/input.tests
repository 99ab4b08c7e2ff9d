// How the page takes the player's keys and pointers.
import shading { vec2 }
import test_tabs { BrowserTab, css }
import ../helpers/playing { finger_at, open_site, point_at }
import ../helpers/reading { expect_to_drive, expect_to_stand_still }

with test_tabs

test "a key that's held goes on driving when another for the same lever is let go" {
  set_time_limit(8m)
  tab = open_site()
  tab.press("3")
  tab.key_down("up")
  tab.press("w")
  expect_to_drive(tab)
}

test "a finger that's held goes on leading when another brushes the ground" {
  set_time_limit(8m)
  tab = open_site()
  tab.press("3")
  finger_at(tab, vec2(12.5, 50), finger: 1)
  finger_at(tab, vec2(12.5, 0.8), finger: 2)
  tab.finger_up(finger: 2)
  expect_to_drive(tab)
}

test "a key whose release is hidden by Cmd or a context menu doesn't drive on" {
  set_time_limit(8m)
  tab = open_site()
  tab.press("3")
  tab.key_down("up")
  each(tab.press("meta+k"), tab.right_click(css("canvas")))
  expect_to_stand_still(tab)
}

type Hold = arrow | letter | mouse | finger
type Interruption = cmd | cmd_k | menu_key | menu_on_ground | menu_on_panel

// Each of these drives ahead, until it's released.
fn start_driving(tab: BrowserTab, way: Hold) {
  match way {
    :arrow => tab.key_down("up")
    :letter => tab.key_down("w")
    :mouse => {
      point_at(tab, vec2(12.5, 50))
      tab.pointer_down()
    }
    :finger => finger_at(tab, vec2(12.5, 50))
  }
}

fn release(tab: BrowserTab, way: Hold) {
  match way {
    :arrow => tab.key_up("up")
    :letter => tab.key_up("w")
    :mouse => tab.pointer_up()
    :finger => tab.finger_up()
  }
}

fn interrupt(tab: BrowserTab, way: Interruption) {
  match way {
    :cmd => tab.press("meta")
    :cmd_k => tab.press("meta+k")
    :menu_key => tab.press("contextmenu")
    :menu_on_ground => tab.right_click(css("canvas"))
    :menu_on_panel => tab.right_click(css(".gauges"))
  }
}

test "Cmd and any context menu let go of whatever is held, until it's pressed afresh" {
  set_time_limit(8m)
  way = each(Hold.all)
  tab = open_site()
  tab.press("3")
  for interruption in Interruption.all {
    // A test's mouse can't click while it's held.
    if way == :mouse and interruption is :menu_on_ground | :menu_on_panel { continue }
    start_driving(tab, way)
    interrupt(tab, interruption)
    if way == :arrow { tab.key_repeat("up") }
    expect_to_stand_still(tab)
    release(tab, way)
  }

  start_driving(tab, way)
  expect_to_drive(tab)
}

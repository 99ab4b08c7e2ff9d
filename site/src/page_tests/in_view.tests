// The machines show whole in the picture, whatever the window's size.
import json
import shading { vec2 }
import test_tabs { BrowserTab, TestColor, css, wait }
import ../controls { Controls }
import ../draw/scene { Scene, Viewing }
import ../game { Game }
import ../helpers/following { Picture, screen_of, settled_picture }
import ../helpers/looking { draw, is_blue, is_red, is_yellow }
import ../helpers/playing { hold_key, open_site }
import ../helpers/reading { players_job, shown_site }
import ../helpers/sample_jobs { saved, with_value }
import ../helpers/screen { due_to_show }
import ../rules/job { Job }

with test_tabs

// Whether a panel has a color anywhere under it.
fn hides(tab: BrowserTab, panel: Str, is_paint: fn(TestColor) -> Bool) -> Bool {
  box = tab.bounding_box(css(panel))
  for k in 0..600 {
    (across, down) = (F64(k % 50) / 50.0, F64(k / 50) / 12.0)
    color = tab.color_at(css("canvas"), box.x + across * box.width, box.y + down * box.height)
    if is_paint(color) { return true }
  }

  false
}

test "on a phone, Mabel doesn't begin under the rescue list" {
  set_time_limit(8m)
  tab = open_site()
  tab.resize(360, 640)
  tab.press("f")
  wait(2s)
  draw(tab)
  expect not hides(tab, ".roster", is_red)
}

test "on a phone, Gus doesn't back up under the advice" {
  set_time_limit(8m)
  tab = open_site()
  tab.resize(390, 844)
  wait(31s)
  hold_key(tab, "down", 3600ms)
  wait(2s)
  draw(tab)
  expect tab.has_text(css(".advice"), "it earns no stars") and not hides(tab, ".advice", is_yellow)
  job = players_job(tab)
  settled_picture(tab, job).expect_machines(job)

  tab.press("z")
  wait(1800ms)
  zoomed = Viewing { is_zoomed: true }
  settled_picture(tab, job, viewing: zoomed).expect_machines(job, viewing: zoomed)
}

fn is_paint_of(id: Int, color: TestColor) -> Bool {
  match id {
    0 => is_red(color)
    1 => is_yellow(color)
    else => is_blue(color)
  }
}

fn Picture.expect_machines(self, job: Job, viewing: Viewing = Viewing {}) {
  draw(@tab)
  for machine in job.fleet.machines {
    if not due_to_show(job, viewing).has(machine.pose) { continue }
    expect @screen.shows_whole(@view, machine.pose)
    hood =
      List.filled_by(6, k => machine.pose.place(vec2(0.5 + F32(k / 2) * 0.5, F32(k % 2) * -0.5)))
    expect hood.any(place => is_paint_of(machine.id, @color_at(place)))
  }
}

const windows = [(360, 640), (390, 844), (640, 320), (844, 390), (1280, 620)]

// Drawing in software is slow, so a large window gets a coarse picture.
fn open_site_in(window: (Int, Int)) -> BrowserTab {
  tab = open_site()
  tab.resize(window.0, window.1, pixel_ratio: if window.0 > 1000 { 0.5 } else { 1.0 })
  tab
}

test "two seconds after a site is chosen, the driver and every wreck show whole" {
  set_time_limit(20m)
  tab = open_site_in(each(windows))
  for site in [1, 6, 7] {
    tab.press("l")
    tab.click(css(".logbook > ul li:nth-child({site}) button"))
    wait(1800ms)
    settled_picture(tab, Job(site)).expect_machines(Job(site))
  }
}

test "Gus and Mabel show whole on site 7, when the foreman has just hooked her" {
  set_time_limit(20m)
  tab = open_site_in(each(windows))
  for _ in 1..7 { tab.press("shift+n") }
  wait(75s)

  // Looking at the picture takes a fifth of a second more.
  var game = Game(site: 7), scene = Scene(game.job)
  screen = screen_of(tab)
  for _ in 0..75 * 60 + 12 {
    game.step(Controls {})
    scene.look_at(game.job, Viewing {}, screen.stage())
  }

  Picture { tab, screen, view: scene.camera.view(screen.size) }.expect_machines(game.job)
  expect shown_site(tab) == "Site 7 · 1:15" and tab.texts(css("li.sunk")) == ["Mabel on the chain"]
}

test "in a large window, site 1 begins with the site filling the picture" {
  set_time_limit(8m)
  tab = open_site_in((1280, 760))
  tab.press("f")
  wait(2s)
  picture = settled_picture(tab, Job(1))
  picture.expect_machines(Job(1))
  expect (picture.pixel_of(vec2(104, 0)) - vec2(1280, 0)).length() < 0.5
  expect picture.pixel_of(vec2(0, 0)).length() < 0.5
}

test "with Zoom on, Gus shows whole in each corner of the yard" {
  set_time_limit(8m)
  zoomed = Viewing { is_zoomed: true }
  tab = open_site()
  tab.resize(390, 844)
  for corner in [vec2(3.7, 3.7), vec2(3.7, 56.3), vec2(35.5, 56.3), vec2(35.5, 3.7)] {
    job = with_value(saved(Game()), "job.fleet.machines.1.pose.at", json.encode(corner))
    tab.store(:local, "job", with_value(job, "is_aided", "true"))
    tab.reload()
    tab.press("z")
    wait(1800ms)
    settled_picture(tab, players_job(tab), viewing: zoomed)
      .expect_machines(players_job(tab), viewing: zoomed)
  }
}

test "where the picture is drawn smaller, a held finger still leads to the place under it" {
  set_time_limit(8m)
  tab = open_site()
  (width, height) = each((360, 640), (640, 320))
  tab.resize(width, height)
  tab.press("1")
  wait(2s)
  finger = settled_picture(tab, Job(1)).pixel_of(vec2(16, 30))
  tab.finger_down(css("canvas"), F64(finger.x), F64(finger.y))
  wait(10s)

  job = players_job(tab)
  picture = settled_picture(tab, job)
  picture.expect_machines(job)
  gus = job.fleet.machines[1].pose.at
  expect (picture.view.place_at(finger / picture.screen.size) - gus).length() < 2.5 and gus.y > 25
}

// What the picture shows of the ground, the machines and the weather.
import shading { vec2 }
import test_tabs { BrowserTab, becomes_true, css, wait }
import ../draw/ducks { Family }
import ../helpers/following { settled_picture }
import ../helpers/looking {
  brightness, color_at, colors_along, colors_in, draw, is_blue, is_clay, is_gray, is_green, is_red,
  is_streaked, is_water, is_yellow, shows_dashes, shows_faint_dashes, shows_near,
}
import ../helpers/playing { open_site, point_at }
import ../helpers/reading { players_job }
import ../rules/job { Job }
import ../rules/layout { Layout }
import ../rules/yard { bay }

with test_tabs

test "the first screen shows the bank, the gravel, the bog and its pools" {
  set_time_limit(8m)
  tab = open_site()
  draw(tab)
  expect is_clay(color_at(tab, vec2(31, 50)))
  expect is_gray(color_at(tab, vec2(19, 48)))
  expect is_green(color_at(tab, vec2(92, 22)))
  expect is_water(color_at(tab, vec2(78, 38)))

  (duck, cone, willow) = (Family(Job(1).earth).ducks[0].at, vec2(37.5, 38.2), vec2(0.3, 45))
  expect shows_near(tab, duck, color => brightness(color) > 190)
  expect is_red(color_at(tab, cone))
  expect is_green(color_at(tab, willow)) and color_at(tab, willow).r < 110

  (lilies, bay_line, floodlight) = (vec2(49, 40), vec2(8.8, 3), vec2(35, 8))
  expect colors_along(tab, lilies, lilies + vec2(6, 0), 18).any(is_green)
  expect color_at(tab, bay_line).b > color_at(tab, bay_line - vec2(1, 0)).b + 25
  expect is_gray(color_at(tab, floodlight))
}

test "each machine is drawn where it is, facing the right way, with its shadow" {
  set_time_limit(8m)
  tab = open_site()
  draw(tab)
  (hood, roof) = (vec2(0.8, -0.3), vec2(-0.8, 0))
  expect is_blue(color_at(tab, bay(2).place(hood)))
  expect is_gray(color_at(tab, bay(2).place(roof)))
  expect is_red(color_at(tab, Layout(1).wrecks[0].place(hood)))

  // The wreck's lower track is under water.
  expect is_water(color_at(tab, Layout(1).wrecks[0].place(vec2(1.6, 1.9))))

  (shaded, sunny) = (bay(3).place(vec2(4.4, -1)), bay(3).place(vec2(6.5, -1)))
  expect brightness(color_at(tab, shaded)) < brightness(color_at(tab, sunny)) - 30
}

test "holding the pointer leads the machine there, and a key backs it away" {
  set_time_limit(8m)
  tab = open_site()
  goal = vec2(12.6, 16)
  point_at(tab, goal)
  tab.pointer_down()
  wait(3s)
  tab.pointer_up()
  draw(tab)
  expect shows_near(tab, goal, is_yellow)

  // Its tracks have left prints, and the ground between them has none.
  expect colors_along(tab, vec2(10.75, 6), vec2(10.75, 8), 6).any(color => brightness(color) < 140)
  expect colors_along(tab, vec2(12.6, 6), vec2(12.6, 8), 6).all(color => brightness(color) > 140)

  tab.key_down("down")
  wait(2s)
  tab.key_up("down")
  wait(2s)  // This lets the smoke clear.
  draw(tab)
  expect not shows_near(tab, goal, is_yellow) and shows_near(tab, bay(1).at, is_yellow)
}

test "a machine that's driven at a parked one is drawn stopped beside it" {
  set_time_limit(8m)
  tab = open_site()
  for (key, time) in [("left", 1500ms), ("up", 15s)] {
    tab.key_down(key)
    wait(time)
    tab.key_up(key)
  }

  wait(2s)  // This lets the smoke clear.
  draw(tab)

  // A corner of its blade is over the fence, so the picture has moved to show that.
  picture = settled_picture(tab, players_job(tab))
  expect any k in 0..15 { is_yellow(picture.color_at(vec2(11 + F32(k) / 3, 3.7))) }
  expect is_blue(picture.color_at(bay(2).place(vec2(0.8, -0.3))))
}

test "the foreman's causeway appears where there was bog, and outlasts the loss of the GPU" {
  set_time_limit(8m)
  tab = open_site()
  draw(tab)
  expect is_green(color_at(tab, vec2(43, 19)))

  wait(28s)
  tab.lose_gpu(missing_for: 1s)
  wait(3s)
  draw(tab)
  expect shows_near(tab, vec2(43, 19), is_gray)
}

test "a machine that's driven into the bog throws up ridges of mud on both sides" {
  set_time_limit(8m)
  tab = open_site()
  tab.press("1")
  draw(tab)
  ridges = [vec2(44, 8.4), vec2(44, 16.4)]
  expect ridges.all(ridge => shows_near(tab, ridge, is_green))

  tab.key_down("up")
  wait(800ms)
  tab.key_up("up")
  point_at(tab, vec2(70, 11))
  tab.pointer_down()
  wait(9s)
  draw(tab)
  expect shows_near(tab, vec2(47.5, 12.3), is_yellow)
  expect ridges.all(ridge => is_clay(color_at(tab, ridge)))
}

test "on a phone the site is turned on its side, and everything fits" {
  set_time_limit(8m)
  tab = open_site()
  tab.resize(360, 760)
  tab.press("f")
  wait(2s)
  draw(tab)
  picture = settled_picture(tab, Job(1))
  (bank, pool) = (vec2(31, 50), vec2(78, 38))
  expect is_clay(picture.color_at(bank)) and is_water(picture.color_at(pool))
  expect picture.pixel_of(bank).y > picture.pixel_of(pool).y + 180
  for box in tab.bounding_boxes(css("button")) {
    expect box.x >= 0.0 and box.x + box.width <= 360.0 and box.y + box.height <= 760.0
  }
}

test "the survey darkens only the soft ground, and zooming in enlarges the machine" {
  set_time_limit(8m)
  tab = open_site()
  tab.press("1")
  draw(tab)
  (bank, bog) = (color_at(tab, vec2(31, 50)), color_at(tab, vec2(92, 22)))
  tab.press("g")
  wait(500ms)
  draw(tab)
  expect (brightness(color_at(tab, vec2(31, 50))) - brightness(bank)).abs() < 6
  expect color_at(tab, vec2(92, 22)).g < bog.g - 30

  tab.press("z")
  wait(3s)
  draw(tab)
  expect is_yellow(color_at(tab, bay(1).place(vec2(0.8, -0.3)) * 2.2))
}

test "the first screen shows the bank's line faintly, as well as the wreck's ring" {
  set_time_limit(8m)
  tab = open_site()
  draw(tab)
  expect shows_dashes(tab, Layout(1).wrecks[0].at + vec2(16, 0))
  for y in [14, 30, 45] {
    expect shows_faint_dashes(tab, vec2(33, F32(y)))
      and not shows_faint_dashes(tab, vec2(32, F32(y)))
  }
}

test "a ring shows the chain's reach, until the chain and the line to tow over take its place" {
  set_time_limit(8m)
  tab = open_site()
  tab.press("x")
  expect becomes_true(40s, () => tab.is_visible("Unhook"))
  tab.click("Unhook")
  wait(1s)
  draw(tab)
  ring = Layout(1).wrecks[0].at + vec2(16, 0)
  expect shows_dashes(tab, ring) and shows_faint_dashes(tab, vec2(33, 45))
  expect not colors_along(tab, vec2(68.5, 22), vec2(68.5, 28), 36).any(is_yellow)

  tab.click("Hook chain")
  draw(tab)
  expect shows_dashes(tab, vec2(33, 45)) and not shows_dashes(tab, ring)
  expect colors_along(tab, vec2(68.5, 22), vec2(68.5, 28), 36).any(is_yellow)
}

test "a working engine smokes, and a blade shows its load" {
  set_time_limit(8m)
  tab = open_site()
  tab.press("3")

  // Backed against the fence, the machine stays under its own smoke.
  downwind = bay(1).place(vec2(0, -0.3))
  tab.key_down("down")
  wait(2s)
  draw(tab)
  smoky = color_at(tab, downwind)
  tab.key_up("down")
  wait(2s)
  draw(tab)
  expect color_at(tab, downwind).r > smoky.r + 20

  // It digs up clay, and pushes that onto the gravel.
  expect not colors_along(tab, vec2(15.5, 21), vec2(15.5, 24), 6).any(is_clay)
  tab.key_down("up")
  wait(2200ms)
  tab.key_up("up")
  wait(2s)
  draw(tab)
  expect colors_along(tab, vec2(15.5, 21), vec2(15.5, 24), 6).any(is_clay)
}

// Which of 24 places, going north from the duck, has the crest of a ripple. The water there is
// dark.
fn crest_north_of_duck(tab: BrowserTab) -> Int? {
  draw(tab)
  colors_along(tab, vec2(82, 37.6), vec2(82, 35.6), 24).find_where(color => brightness(color) > 100)
}

test "a ripple spreads over the water behind the duck" {
  set_time_limit(8m)
  tab = open_site(pixel_ratio: 2.0)
  tab.press("1")
  wait(1s)
  near = crest_north_of_duck(tab)
  wait(300ms)
  far = crest_north_of_duck(tab)
  expect near is some(2..=6) and far is some(11..=15)
}

test "a blade that's pushing gravel raises dust, which clears once it stops" {
  set_time_limit(8m)
  tab = open_site()
  tab.press("2")
  tab.key_down("up")
  wait(3s)
  draw(tab)

  // Dust is much paler than the bare clay beside the blade's west end.
  dusty = colors_along(tab, vec2(8.4, 31), vec2(8.4, 33.2), 11)
  tab.key_up("up")
  wait(2s)
  draw(tab)
  clear = colors_along(tab, vec2(8.4, 31), vec2(8.4, 33.2), 11)
  expect clear.all(is_clay)
  expect any k in 0..11 { dusty[k].b > clear[k].b + 20 }
}

test "a machine that's sinking throws clods of mud behind it, which soon vanish" {
  set_time_limit(8m)
  tab = open_site(pixel_ratio: 2.0)
  tab.press("1")
  tab.key_down("up")
  wait(800ms)
  tab.key_up("up")
  point_at(tab, vec2(70, 11))
  tab.pointer_down()
  wait(4500ms)
  draw(tab)

  // This is the edge of the bank, which it has left too far behind to change.
  (corner, size) = (vec2(37, 10), vec2(3.5, 5.25))
  spattered = colors_in(tab, corner, size)
  wait(3s)
  draw(tab)
  clean = colors_in(tab, corner, size)
  clods =
    List.filled_by(100, k => k).filter(k => brightness(spattered[k]) < brightness(clean[k]) - 15)
  expect 3 <= clods.size <= 30 and clods.all(k => spattered[k].r > spattered[k].b + 15)
}

test "rain streaks the picture, and at night the lamps and the wreck's beacon light it" {
  set_time_limit(8m)
  tab = open_site()
  tab.press("1")
  tab.press("x")
  draw(tab)
  noon = color_at(tab, vec2(8, 50))
  expect not is_streaked(colors_along(tab, vec2(30, 13.9), vec2(30, 53.9), 80))

  wait(29s)
  draw(tab)
  expect is_streaked(colors_along(tab, vec2(30, 13.9), vec2(30, 53.9), 80))

  wait(36s)
  draw(tab)
  (in_beam, in_dark) = (color_at(tab, bay(1).place(vec2(8, 0))), color_at(tab, vec2(8, 50)))
  expect brightness(in_dark) < brightness(noon) - 60
  expect brightness(in_beam) > brightness(in_dark) + 60
  expect color_at(tab, Layout(1).wrecks[0].place(vec2(-1, 0))).r > 130
}

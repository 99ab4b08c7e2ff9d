// What the rescue list, the gauges, the buttons and the verdict say as a job goes on.
import shading { vec2 }
import test_tabs { becomes_true, css, open_tab, role, wait }
import ../helpers/playing { open_site, point_at, sink_the_rest }
import ../helpers/reading { blade_gauge, is_on, shown_site }

with test_tabs

test "the panels follow a rescue, and then offer the next site" {
  set_time_limit(8m)
  tab = open_site()
  expect tab.texts(css(".roster li")) == ["Mabel stuck", "Gus at work", "Dot spare", "Otto spare"]
  expect tab.is_disabled("Hook chain")

  tab.click("Fast")
  expect becomes_true(40s, () => tab.is_visible("Unhook"))
  expect tab.texts(css("li.sunk")) == ["Mabel on the chain"]
  expect tab.texts(role(:status)) == [
    "The foreman is towing. Press an arrow key or the ground to take over and go on with his job.",
  ]
  expect becomes_true(10s, () => tab.is_visible("Next site"))
  expect tab.texts(css("h2")) == ["Rescued in 1:04"]

  tab.click("Next site")
  expect shown_site(tab) == "Site 2 · 0:00"
}

test "the gauges show the ground, the grip and the load" {
  set_time_limit(8m)
  tab = open_site()
  tab.press("3")
  expect is_on(tab, "Dig")
  expect not is_on(tab, "Foreman")
  expect tab.texts(css(".gauge"))
    == ["Ground bears 40.4 t", "Tracks grip 14.0 t", "On the blade 0.0 m³"]

  tab.key_down("w")
  wait(2s)
  expect blade_gauge(tab) == "On the blade 2.5 m³"
}

test "sinking every machine ends the job, and it can be tried again" {
  set_time_limit(8m)
  tab = open_site()
  tab.click("Fast")
  tab.click("Raise")
  point_at(tab, vec2(60, 56))
  tab.pointer_down()
  expect becomes_true(10s, () => tab.is_visible("Gus has sunk. Dot takes over."))

  // The next machine waits for a fresh press, or it would follow the last one in.
  wait(4s)
  expect tab.texts(css(".roster li")) == ["Mabel stuck", "Gus stuck", "Dot at work", "Otto spare"]
  tab.pointer_up()
  sink_the_rest(tab)
  expect tab.is_visible("The bog has all four")
  expect tab.texts(role(:status)) == ["There's nobody left to send."]
  tab.click("Try again")
  expect tab.texts(css("li.sunk")) == ["Mabel stuck"]
}

test "a button's tooltip gives its key" {
  tab = open_tab("/")
  tab.hover("Survey")
  wait(1s)
  expect tab.has_text(role(:tooltip), "Survey the ground's strength")
  expect tab.attribute("Survey", "data-tip-keys") == "G"
}

test "a browser with no GPU is told so" {
  tab = open_tab("/")
  wait(100ms)
  expect tab.is_visible("This page needs WebGPU.")
}

// The figures, the targets and the stars, as the page shows them.
import test_tabs { BrowserTab, becomes_true, css, wait }
import ./looking { open_site }

with test_tabs

fn scorecard(tab: BrowserTab, panel: Str) -> List<Text> { tab.texts(css("{panel} .scorecard dd")) }

test "each site shows its figures beside its targets" {
  set_time_limit(8m)
  tab = open_site()
  wait(500ms)
  expect scorecard(tab, ".roster") == ["0:00 · 0.0 m³", "1:20 · 18.2 m³"]
  for targets in ["1:35 · 17.7 m³", "3:09 · 42.6 m³"] {
    tab.press("shift+n")
    expect scorecard(tab, ".roster") == ["0:00 · 0.0 m³", "being found…"]
    wait(500ms)
    expect scorecard(tab, ".roster") == ["0:00 · 0.0 m³", targets]
  }
}

// Several tabs, and the records and the one saved job that they share.
import random
import shading { vec2 }
import test_tabs { BrowserTab, becomes_true, css, open_tab, wait }
import ../game { Game }
import ../helpers/playing { hold_key, open_site, point_at }
import ../helpers/reading { notices, notices_during, shown_site, stored_job }
import ../helpers/sample_jobs { nearly_won, saved, to_be_won }
import ../helpers/winning { logbook, win }
import ../rules/machine { BladeSetting }

with test_tabs

const shut_out = "Another tab's job is saved"

fn play_for(tab: BrowserTab, time: Duration) {
  tab.press("2")
  wait(time + 300ms)
}

fn skip(tab: BrowserTab) {
  tab.press("shift+n")
  tab.click("Skip it")
}

test "closing a forgotten tab neither brings back a skipped job nor wipes the next one" {
  set_time_limit(8m)
  forgotten = open_site()
  play_for(forgotten, 5s)
  forgotten.hide()

  other = open_site()
  skip(other)
  plays_on = each(true, false)
  if plays_on { play_for(other, 20s) }
  other.close()
  forgotten.close()

  later = open_site()
  if plays_on {
    expect shown_site(later) == "Site 2 · 0:20"
  } else {
    expect later.stored_keys(:local) == []
  }
}

test "an old tab that's clicked plays on without saving, and says so once" {
  set_time_limit(8m)
  forgotten = open_site()
  wait(1s)
  forgotten.hide()
  other = open_site()
  play_for(other, 20s)
  other.close()

  forgotten.show()

  // A notice stays while the mouse is on it, so this click is far from there.
  point_at(forgotten, vec2(12, 30))
  forgotten.pointer_down()
  forgotten.pointer_up()
  wait(10300ms)
  expect shown_site(forgotten) == "Site 1 · 0:10" and notices(forgotten, shut_out) == 1
  expect notices_during(forgotten, shut_out, 15) == [1, 0]

  forgotten.reload()
  expect shown_site(forgotten) == "Site 1 · 0:20"
  forgotten.press("2")
  expect notices_during(forgotten, shut_out, 5) == [0]
  wait(300ms)
  forgotten.reload()
  expect shown_site(forgotten) == "Site 1 · 0:25"
}

test "a tab that brought a job back can't replace or drop what another has done with it since" {
  set_time_limit(8m)
  first = open_site()
  play_for(first, 1s)
  first.hide()
  second = open_site()
  second.hide()
  first.show()
  wait(20s)
  first.close()

  second.show()
  each(play_for(second, 5s), skip(second))
  expect notices(second, shut_out) == 1
  second.close()
  expect shown_site(open_site()) == "Site 1 · 0:21"
}

test "a tab that can't save says so when it's seen, and saves once the other job's save has gone" {
  set_time_limit(8m)
  (first, second) = (open_site(), open_tab("/"))
  first.press("1")
  second.press("3")
  second.hide()
  first.hide()
  wait(20s)
  first.show()
  expect becomes_true(5s, () => notices(first, shut_out) == 1)
    and stored_job(first)?.blade == :digging

  second.show()
  skip(second)
  wait(5s)
  expect stored_job(first)?.blade == :raised and notices(first, shut_out) == 0

  // Being shut out afresh is news again.
  second.reload()
  second.press("2")
  second.hide()
  expect notices_during(first, shut_out, 5).last() == 1 and stored_job(first)?.blade == :level
}

test "the first job saved is kept, and a tab that leaves its own job doesn't drop another's" {
  (first, second) = (open_tab("/"), open_tab("/"))
  first.press("1")
  second.press("3")
  second.hide()
  first.hide()
  first.show()
  first.press("shift+n")
  first.click("Skip it")
  expect stored_job(first)?.blade == :digging
}

test "a tab whose job is still waiting doesn't save it over what another has done since" {
  first = open_tab("/")
  first.press("1")
  first.reload()
  second = open_tab("/")
  first.press("3")
  first.hide()
  second.close()
  expect stored_job(first)?.blade == :digging
}

test "three tabs keep both records, and the one that only watches leaves the saved job alone" {
  set_time_limit(12m)
  (first, second, third) = (open_site(), open_site(), open_site())
  win(first, 1, 70, 20)
  win(second, 2, 90, 17)
  second.close()
  first.press("l")
  first.click(css(".logbook > ul button", showing: "Site 4"))
  hold_key(first, "up", 1s)
  first.close()

  third.press("x")
  wait(1m)
  both: List<Text> = [
    "5 stars in all",
    "Site 1 1:10 · 20.0 m³, 2 stars",
    "Site 2 1:30 · 17.0 m³, 3 stars",
  ]
  expect shown_site(third).starts_with("Site 3 ") and logbook(third) == both
  third.close()

  fresh = open_site()
  expect shown_site(fresh) == "Site 4 · 0:01" and logbook(fresh) == both
}

test "a win counts in a tab that can't save its job, and leaves the other tab's job alone" {
  set_time_limit(8m)
  tab = open_site(saved_job: to_be_won(nearly_won(1), 70 * 60, 80_000))
  other_job = saved(Game(site: 2))
  tab.store(:local, "job", other_job)
  hold_key(tab, "down", 1s)
  expect logbook(tab) == ["2 stars in all", "Site 1 1:10 · 20.0 m³, 2 stars"]
  expect tab.stored_keys(:local) == ["job", "record/1/70/200"]
    and tab.stored(:local, "job") == other_job
}

test "two tabs that win one site at the same moment each keep their part of its record" {
  set_time_limit(8m)
  (first, second) = (open_site(), open_site())
  for (tab, seconds, gravel) in [(first, 70, 80_000), (second, 100, 60_000)] {
    tab.store(:local, "job", to_be_won(nearly_won(1), seconds * 60, gravel))
    tab.reload()
  }

  for tab in [first, second] { tab.key_down("down") }
  wait(1s)
  for tab in [first, second, open_site()] {
    expect logbook(tab) == ["3 stars in all", "Site 1 1:10 · 15.0 m³, 3 stars"]
  }
}

// With no GPU a game never ticks, so this is all that tells one job from another.
data Work { site: Int = 1, blade: BladeSetting = :level }

// Saves are numbered, so two of the same work aren't mistaken for each other.
data Save { number: Int, work: Work }

// `own` is what the tab last saved or brought back.
data ModelTab { work: Work = Work {}, is_players: Bool = false, own: Save? = none }

// What README.md says that the browser keeps.
data Model { tabs: List<ModelTab>, kept: Save? = none, saves: Int = 0 }

fn Model.leave(edit self, k: Int) {
  edit tab = @tabs[k]
  has_changed = tab.is_players and tab.own?.work != tab.work
  if has_changed and (@kept is none or @kept == tab.own) {
    @saves += 1
    @kept = Save { number: @saves, work: tab.work }
    tab.own = @kept
  }
}

fn Model.open(edit self, k: Int) {
  @tabs[k] = ModelTab { work: @kept?.work else Work {}, is_players: @kept is not none, own: @kept }
}

fn Model.skip(edit self, k: Int) {
  if @kept == @tabs[k].own { @kept = none }
  @tabs[k] = ModelTab { work: Work { site: @tabs[k].work.site + 1 } }
}

test "whatever three tabs do, in any order, the saved job is the one that the rules give" {
  set_time_limit(8m)
  var rng = random.new(each(0..4)), model = Model { tabs: List.filled(3, ModelTab {}) }
  tabs = List.filled_by(3, _ => open_tab("/"))
  for _ in 0..80 {
    k = rng.below(3)
    match rng.below(6) {
      0 | 1 => {
        setting = rng.below(3)
        tabs[k].press("{setting + 1}")
        (model.tabs[k].work.blade, model.tabs[k].is_players) = (BladeSetting.all[setting], true)
      }
      2 | 3 => {
        tabs[k].hide()
        tabs[k].show()
        model.leave(k)
      }
      4 => {
        tabs[k].reload()
        model.leave(k)
        model.open(k)
      }
      else => {
        if model.tabs[k].is_players { skip(tabs[k]) } else { tabs[k].press("shift+n") }
        model.skip(k)
      }
    }

    work = stored_job(tabs[k]).map(it => Work { site: it.job.number, blade: it.blade })
    expect work == model.kept?.work
  }
}

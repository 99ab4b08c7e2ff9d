// The records that wins leave, and what becomes of them when the browser's storage goes wrong.
import shading { vec2 }
import test_tabs { becomes_true, css, wait }
import ../helpers/playing { hold_key, open_site, point_at }
import ../helpers/reading { is_on, notices_during, shown_site }
import ../helpers/sample_jobs {
  nearly_won, saved, taken_over, towing_in_the_rain, with_machine_east_of, with_more_gravel,
  with_value,
}
import ../helpers/winning { finish, logbook, verdict, win }

with test_tabs

test "records come from different wins, and outlast the page" {
  set_time_limit(8m)
  targets = "1:20 · 18.2 m³"
  tab = open_site()
  win(tab, 1, 70, 20)
  expect verdict(tab) == ["1:10 · 20.0 m³", targets, "2 stars"]
  win(tab, 1, 100, 15)
  expect verdict(tab) == ["1:40 · 15.0 m³", targets, "2 stars", "You've beaten the gravel record."]
  win(tab, 1, 120, 25)
  expect verdict(tab) == ["2:00 · 25.0 m³", targets, "1 star"]
  expect logbook(tab) == ["3 stars in all", "Site 1 1:10 · 15.0 m³, 3 stars"]
  win(tab, 3, 200, 40)

  tab.reload()
  expect shown_site(tab) == "Site 2 · 0:00" and is_on(tab, "Foreman")
  expect logbook(tab)
    == ["5 stars in all", "Site 1 1:10 · 15.0 m³, 3 stars", "Site 3 3:20 · 40.0 m³, 2 stars"]

  win(tab, 1, 69, 15)
  expect verdict(tab) == ["1:09 · 15.0 m³", targets, "3 stars", "You've beaten the time record."]
}

test "an aided win leaves no record, and nor does a job's second win after a reload" {
  set_time_limit(8m)
  tab = open_site()
  finish(tab, saved(nearly_won(1)))
  expect tab.stored_keys(:local) == []

  win(tab, 1, 70, 20)
  records = tab.stored_keys(:local)
  tab.press("1")
  point_at(tab, vec2(60, 50))
  tab.pointer_down()
  expect becomes_true(20s, () => tab.count(css("li.sunk")) == 1)
  tab.pointer_up()
  tab.reload()
  expect tab.texts(css("li.sunk")) == ["Gus stuck"]
  expect tab.has_text(css(".no-stars"), "This job was already won, so it earns no more stars.")

  point_at(tab, vec2(33, 42))
  tab.pointer_down()
  expect becomes_true(20s, () => tab.is_enabled("Hook chain"))
  tab.press("c")
  point_at(tab, vec2(8, 40))
  expect becomes_true(30s, () => tab.is_visible("Next site"))
  expect verdict(tab)[2] == "0 stars" and tab.stored_keys(:local) == records
  expect logbook(tab) == ["2 stars in all", "Site 1 1:10 · 20.0 m³, 2 stars"]
}

test "a damaged job is dropped with a notice, and the records stay" {
  set_time_limit(8m)
  tab = open_site()
  win(tab, 1, 70, 20)
  records = tab.stored_keys(:local)
  game = taken_over(5, it => it.job.fleet.hooked is not none)
  text = saved(game)
  for damaged in [
    text.first_bytes(text.size / 2),
    with_more_gravel(game, 3000, 1),
    with_machine_east_of(game, 3, 2, 6),
    with_machine_east_of(game, 0, 1, 17),
  ] {
    tab.store(:local, "job", damaged)
    tab.reload()
    expect tab.is_visible("Your saved job was damaged, and has been dropped.")
    expect shown_site(tab) == "Site 2 · 0:00" and is_on(tab, "Foreman")
    expect tab.stored_keys(:local) == records
  }
}

test "a damaged record doesn't harm the others" {
  set_time_limit(8m)
  tab = open_site()
  win(tab, 1, 70, 20)
  tab.store(:local, "record/2/1/1", "\{\"site\":2,")
  tab.reload()
  expect shown_site(tab) == "Site 2 · 0:00"
}

test "with the browser's storage full, there's one notice, and a win still shows its stars" {
  set_time_limit(8m)
  tab = open_site(saved_job: with_value(saved(towing_in_the_rain()), "is_aided", "false"))
  tab.set_storage_full(true)
  tab.press("2")
  seen = notices_during(tab, "This browser won't save", 60)
  hold_key(tab, "down", 10s)
  expect seen == [0, 1, 0] and tab.count(css(".toast")) == 0
  expect verdict(tab)[2] == "2 stars" and logbook(tab)[0] == "2 stars in all"
}

test "a record that was saved before its targets were known gets its stars once they're found" {
  set_time_limit(8m)
  tab = open_site()
  tab.store(:local, "record/2/95/178", `{"site":2,"best":{"seconds":95,"tenths":178}}`)
  expect logbook(tab) == ["Counting the stars…", "Site 2 1:35 · 17.8 m³, Counting the stars"]
  wait(1s)
  expect logbook(tab) == ["2 stars in all", "Site 2 1:35 · 17.8 m³, 2 stars"]
}

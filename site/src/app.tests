import test_tabs { css, open_tab, role, wait }
import ./browsing { open_pond, where_is }

with test_tabs

test "the first family is in the pond, and moves about" {
  tab = open_tab("/")
  tab.set_frame_rate(10)
  expect tab.count(css(".pet")) == 6
  start = where_is(tab, "Moss")
  wait(8s)
  expect where_is(tab, "Moss") != start
}

test "the pond stands still behind each dialog" {
  tab = open_tab("/")
  tab.set_frame_rate(10)
  for opener in ["Unfold", "Pair", "Fold your own", "Album"] {
    tab.click(opener)
    place = where_is(tab, "Moss")
    wait(3s)
    expect where_is(tab, "Moss") == place
    tab.click("Close")
    wait(1s)
    expect where_is(tab, "Moss") != place
  }
}

test "scattered crumbs are chased and eaten" {
  tab = open_tab("/")
  tab.set_frame_rate(10)

  // With no saved conditions, everyone starts hungry.
  tab.store(:local, "conditions", "[]")
  tab.reload()
  tab.click("Scatter crumbs")
  expect tab.count(css(".crumb")) == 14
  wait(15s)
  expect tab.count(css(".crumb")) < 5
}

test "clicking about at random breaks nothing" {
  set_time_limit(3m)
  open_pond().run_random_steps(80)
}

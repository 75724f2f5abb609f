import test_tabs { css, open_tab, role, wait }
import ./browsing { open_pond, where_is }
import ./dye { Dye }

with test_tabs

test "the first family is in the pond, and moves about" {
  tab = open_tab("/")
  tab.set_frame_rate(10)
  expect tab.count(css(".pet")) == 6
  start = where_is(tab, "Moss")
  wait(8s)
  expect where_is(tab, "Moss") != start
}

test "the pond stands still behind each dialog" {
  tab = open_tab("/")
  tab.set_frame_rate(10)
  for opener in ["Unfold", "Pair", "Fold your own", "Album"] {
    tab.click(opener)
    place = where_is(tab, "Moss")
    wait(3s)
    expect where_is(tab, "Moss") == place
    tab.click("Close")
    wait(1s)
    expect where_is(tab, "Moss") != place
  }
}

test "scattered crumbs are chased and eaten" {
  tab = open_tab("/")
  tab.set_frame_rate(10)

  // With no saved conditions, everyone starts hungry.
  tab.store(:local, "conditions", "[]")
  tab.reload()
  tab.click("Scatter crumbs")
  expect tab.count(css(".crumb")) == 14
  wait(15s)
  expect tab.count(css(".crumb")) < 5
}

test "clicking about at random breaks nothing" {
  set_time_limit(3m)
  open_pond().run_random_steps(80)
}

test "README.md's example runs as it's shown, for the first two minutes" {
  set_time_limit(3m)
  tab = open_pond()
  wait(each(0s, 2m))
  for target in ["Pair", "With Moss"] { tab.click(target) }
  expect tab.texts(css("[aria-label='Child 1'] :is(.score, .shares)"))
    == ["41", "40", "61", "Folds: 2 from Moss, 5 from Pip"]
  tab.click("Set afloat")
  expect tab.is_visible("Tuck is afloat, and wins 1 ribbon: Firstborn.")
  tab.click("Unfold")
  for (first, last, source, color) in [
    (1, 3, "from Pinch, through Pip", Dye.poppy),
    (4, 5, "from Stilts, through Pip", :violet),
    (6, 7, "from Moss", :moss),
  ] {
    for step in first..=last {
      expect tab.texts(css(".source"))[step - 1] == source
      expect tab.attribute(css(".pattern [data-step='{step}']"), "stroke") == color.ink
    }
  }

  wait(9s)
  expect tab.is_visible("The original square")
}

import test_tabs { css, open_tab, role, wait }

with test_tabs

test "the first family is in the pond, and moves about" {
  tab = open_tab("/")
  tab.set_frame_rate(10)
  expect tab.count(css(".pet")) == 6
  start = tab.attribute(css(".pet[data-name=Moss]"), "transform")
  wait(8s)
  expect tab.attribute(css(".pet[data-name=Moss]"), "transform") != start
}

test "scattered crumbs are chased and eaten" {
  tab = open_tab("/")
  tab.set_frame_rate(10)

  // With no saved conditions, everyone starts hungry.
  tab.store(:local, "conditions", "[]")
  tab.reload()
  tab.click("Scatter crumbs")
  expect tab.count(css(".crumb")) == 14
  wait(15s)
  expect tab.count(css(".crumb")) < 5
}

test "the pond and each of its dialogs fit a phone" {
  tab = open_tab("/")
  tab.resize(360, 740)
  expect not tab.overflows_horizontally(css("html"))
  for opener in ["Unfold", "Pair", "Fold your own", "Album"] {
    tab.click(opener)
    expect not tab.overflows_horizontally(role(:dialog))
    tab.click("Close")
  }
}

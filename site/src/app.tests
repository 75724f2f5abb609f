import test_tabs { BrowserTab, css, open_tab, role, wait }

with test_tabs

test "the first family is in the pond, and moves about" {
  tab = open_tab("/")
  tab.set_frame_rate(10)
  expect tab.count(css(".pet")) == 6
  start = tab.attribute(css(".pet[data-name=Moss]"), "transform")
  wait(8s)
  expect tab.attribute(css(".pet[data-name=Moss]"), "transform") != start
}

fn where_is_moss(tab: BrowserTab) -> Text? {
  tab.attribute(css(".pet[data-name=Moss]"), "transform")
}

test "the pond stands still behind each dialog" {
  tab = open_tab("/")
  tab.set_frame_rate(10)
  for opener in ["Unfold", "Pair", "Fold your own", "Album"] {
    tab.click(opener)
    place = where_is_moss(tab)
    wait(3s)
    expect where_is_moss(tab) == place
    tab.click("Close")
    wait(1s)
    expect where_is_moss(tab) != place
  }
}

test "time spent out of sight doesn't count" {
  tab = open_tab("/")
  tab.set_frame_rate(10)
  wait(1s)
  tab.hide()
  wait(10m)
  tab.show()
  wait(1s)

  // Pip starts at 15 and 75.
  expect ["Damp", "Belly"].map(
    need => tab.attribute(css("[aria-label={need}]"), "aria-valuenow") else ""
  ) == ["15", "74"]
}

test "scattered crumbs are chased and eaten" {
  tab = open_tab("/")
  tab.set_frame_rate(10)

  // With no saved conditions, everyone starts hungry.
  tab.store(:local, "conditions", "[]")
  tab.reload()
  tab.click("Scatter crumbs")
  expect tab.count(css(".crumb")) == 14
  wait(15s)
  expect tab.count(css(".crumb")) < 5
}

test "the pond and each of its dialogs fit a phone" {
  tab = open_tab("/")
  tab.resize(360, 740)
  expect not tab.overflows_horizontally(css("html"))
  for opener in ["Unfold", "Pair", "Fold your own", "Album"] {
    tab.click(opener)
    expect not tab.overflows_horizontally(role(:dialog))
    tab.click("Close")
  }
}

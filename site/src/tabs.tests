// Tabs that share a colony. care.tests has their gauges, and full_storage.tests their failed saves.
import json
import test_tabs { BrowserTab, css, role, wait }
import ./browsing {
  breed, fold_in_half, listed, open_pond, pick, residents, says, set_afloat, where_is,
}
import ./colony { Colony }
import ./creature { Creature }
import ./helpers { fold_at, halved }

with test_tabs

test "two tabs that both breed keep both children" {
  (tab, other) = (open_pond(), open_pond())
  pick(other, "Stilts")
  other.click("Pair")
  other.click("With Pip")
  other.type("Name", "Lark")
  breed(tab, "Moss", "Pinch", "Wren")
  other.click("Set afloat")
  expect residents(tab)[6..] == ["Wren", "Lark"] and residents(other) == residents(tab)
}

test "a pairing ends if another tab presses that creature, and the pond goes on" {
  (tab, other) = (open_pond(), open_pond())
  tab.click("Pair")
  other.click("Press into album")
  expect tab.count(role(:dialog)) == 0
  place = where_is(tab, "Moss")
  wait(2s)
  expect where_is(tab, "Moss") != place
}

test "a creature closes if another tab starts a pond without it" {
  tab = open_pond()
  breed(tab, "Moss", "Pinch", "Wren")
  tab.click("Unfold")
  tab.store(:local, "colony", json.encode(Colony()))
  expect residents(tab).size == 6 and tab.count(role(:dialog)) == 0
  place = where_is(tab, "Moss")
  wait(2s)
  expect where_is(tab, "Moss") != place
}

// That's what a tab sees if it and another both have a child at once, and the other's save wins.
test "a creature that takes another's place in the save has the talents of its own shape" {
  tab = open_pond()
  breed(tab, "Moss", "Pinch", "Wren")
  var theirs = Colony()
  _ = theirs.welcome(halved("Half", color: :olive))
  tab.store(:local, "colony", json.encode(theirs))
  expect tab.texts(css("aside article h2")) == ["Half"]
  expect tab.texts(css("aside .score")) == ["9", "88", "0"]
}

test "however another tab rewrites the save, each card is as it would be after a reload" {
  tab = open_pond()
  breed(tab, "Moss", "Pinch", "Wren")
  var theirs = Colony()
  for row in 0..each(0, 1, 2) {
    _ = theirs.welcome(Creature.by_hand("Row {row}", :olive, [fold_at(:over, 0, row, :up)]))
  }

  if each(true, false) { theirs.press(0) }
  tab.store(:local, "colony", json.encode(theirs))
  shown = cards(tab)
  tab.reload()
  expect shown == cards(tab) and shown.size == theirs.residents.size
}

fn cards(tab: BrowserTab) -> List<Text> {
  residents(tab).map(name => {
    pick(tab, name)
    tab.texts(css("aside article :is(h2, p, .score)")).join(" ")
  })
}

test "room that's made in one tab lets another set its founder afloat, from the open mat" {
  set_time_limit(3m)
  (a, b) = (open_pond(), open_pond())
  for name in ["Ash", "Birch", "Cedar", "Dock"] { set_afloat(b, name) }

  fold_in_half(b, "Wren")
  expect b.texts(css("form [role=status]"))
    == ["The pond is full. Press someone into the album to make room."]
  expect b.is_disabled("Set afloat")
  pick(a, "Moss")
  a.click("Press into album")
  b.click("Set afloat")
  for tab in [a, b] {
    expect residents(tab)
      == ["Pinch", "Skiff", "Bun", "Stilts", "Pip", "Ash", "Birch", "Cedar", "Dock", "Wren"]
    tab.click("Album")
    expect listed(tab).size == 11
  }
}

test "a newcomer that another tab saves over is named, until that's dismissed" {
  tab = open_pond()
  set_afloat(tab, "Wren")
  tab.store(:local, "colony", json.encode(Colony()))
  tab.click("Album")
  wait(1m)
  expect says(tab, "Wren was lost, because another tab saved first.")
}

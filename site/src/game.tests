import json
import test_tabs { BrowserTab, css, role, wait }
import ./browsing {
  breed, fold_in_half, gauges_of, listed, open_pond, pick, residents, says, set_afloat, status_of,
  where_is,
}
import ./colony { Colony }
import ./crafting { chosen_size }
import ./creature { Creature }
import ./helpers { fold_at, halved }

with test_tabs

test "two tabs that both breed keep both children" {
  (tab, other) = (open_pond(), open_pond())
  pick(other, "Stilts")
  other.click("Pair")
  other.click("With Pip")
  other.type("Name", "Lark")
  breed(tab, "Moss", "Pinch", "Wren")
  other.click("Set afloat")
  expect residents(tab)[6..] == ["Wren", "Lark"] and residents(other) == residents(tab)
}

test "pairing leaves both parents hungry in every tab, and that's what is saved" {
  (tab, other) = (open_pond(), open_pond())
  breed(tab, "Moss", "Pinch", "Wren")
  expected: List<Text> = ["Hungry", "Hungry", "Ready"]
  expect ["Moss", "Pinch", "Stilts"].map(name => status_of(other, name)) == expected

  // Moss had 85, and pays for the child once.
  for each_tab in [tab, other] {
    pick(each_tab, "Moss")
    expect each_tab.attribute(css("[aria-label=Belly]"), "aria-valuenow") == "30"
  }

  tab.close()
  wait(2500ms)
  other.reload()
  expect ["Moss", "Pinch", "Stilts"].map(name => status_of(other, name)) == expected
}

test "a creature that has just had a child in another tab can't have a second on an empty belly" {
  (tab, other) = (open_pond(), open_pond())
  pick(other, "Moss")
  other.click("Pair")
  other.click("With Pip")
  expect other.count(css(".litter")) == 1
  breed(tab, "Moss", "Pinch", "Wren")
  expect other.count(css(".litter")) == 0
  expect other.is_visible("Moss has to be dry and fed before it pairs again.")
}

test "a reload doesn't make old parents hungry again" {
  tab = open_pond()
  tab.reload()
  expect ["Pinch", "Stilts"].map(name => status_of(tab, name)) == ["Ready", "Ready"]
}

test "a pairing ends if another tab presses that creature, and the pond goes on" {
  (tab, other) = (open_pond(), open_pond())
  tab.click("Pair")
  other.click("Press into album")
  expect tab.count(role(:dialog)) == 0
  place = where_is(tab, "Moss")
  wait(2s)
  expect where_is(tab, "Moss") != place
}

test "a damaged save gives a new pond, and says so" {
  tab = open_pond()
  breed(tab, "Moss", "Pinch", "Wren")
  good = tab.stored(:local, "colony") else panic("nothing was saved")
  tab.store(:local, "colony", good.replace(`"residents":[0,`, `"residents":[99,`))
  tab.reload()
  expect tab.is_visible("The saved pond couldn't be read, so this one will replace it.")
  expect residents(tab).size == 6
}

test "a save with a stray parent, or a winner who isn't in the album, counts as damaged" {
  good = json.encode(Colony())
  for (part, damaged, is_refused) in [
    (`"parents":[1,4]`, `"parents":[1,4,0]`, true),
    (`"parents":[1,4]`, `"parents":[1,4,4]`, true),
    (`"winners":[]`, `"winners":[["firstborn",6]]`, true),
    (`"winners":[]`, `"winners":[["firstborn",5]]`, false),
  ] {
    tab = open_pond()
    tab.store(:local, "colony", good.replace(part, damaged))
    tab.reload()
    expect tab.is_visible("The saved pond couldn't be read, so this one will replace it.")
      == is_refused
    expect tab.texts(css(".lineage")) == ["Child of Pinch and Stilts"]
    tab.close()
  }
}

test "a creature closes if another tab starts a pond without it" {
  tab = open_pond()
  breed(tab, "Moss", "Pinch", "Wren")
  tab.click("Unfold")
  tab.store(:local, "colony", json.encode(Colony()))
  expect residents(tab).size == 6 and tab.count(role(:dialog)) == 0
  place = where_is(tab, "Moss")
  wait(2s)
  expect where_is(tab, "Moss") != place
}

test "clicking about at random breaks nothing" {
  set_time_limit(3m)
  open_pond().run_random_steps(80)
}

test "a tab that's out of sight doesn't undo the care that's given in another" {
  (tab, hidden) = (open_pond(), open_pond())
  hidden.hide()
  pick(tab, "Skiff")
  tab.click("Feed")
  wait(3s)
  tab.close()
  wait(5s)
  expect status_of(open_pond(), "Skiff") == "Ready"
}

test "going back to an older tab doesn't undo the care that was given in another" {
  (tab, older) = (open_pond(), open_pond())
  older.hide()
  pick(tab, "Skiff")
  tab.click("Feed")
  pick(tab, "Bun")
  tab.click("Dry out")
  wait(6s)
  tab.close()
  older.show()
  wait(3s)
  older.reload()
  expect ["Skiff", "Bun"].map(name => status_of(older, name)) == ["Ready", "Ready"]
}

test "a meal outlasts a reload that comes straight after it" {
  tab = open_pond()
  pick(tab, "Skiff")
  tab.click("Feed")
  wait(1s)
  tab.reload()
  expect status_of(tab, "Skiff") == "Ready"
}

test "Undo brings a pressed creature back as damp and as fed as it was" {
  tab = open_pond()
  expect gauges_of(tab, "Bun") == ["80", "75"]
  tab.click("Press into album")
  wait(3s)
  tab.click("Undo")
  expect gauges_of(tab, "Bun") == ["80", "75"]
}

// That's what a tab sees if it and another both have a child at once, and the other's save wins.
test "a creature that takes another's place in the save has the talents of its own shape" {
  tab = open_pond()
  breed(tab, "Moss", "Pinch", "Wren")
  var theirs = Colony()
  _ = theirs.welcome(halved("Half", color: :olive))
  tab.store(:local, "colony", json.encode(theirs))
  expect tab.texts(css("aside article h2")) == ["Half"]
  expect tab.texts(css("aside .score")) == ["9", "88", "0"]
}

test "however another tab rewrites the save, each card is as it would be after a reload" {
  tab = open_pond()
  breed(tab, "Moss", "Pinch", "Wren")
  var theirs = Colony()
  for row in 0..each(0, 1, 2) {
    _ = theirs.welcome(Creature.by_hand("Row {row}", :olive, [fold_at(:over, 0, row, :up)]))
  }

  if each(true, false) { theirs.press(0) }
  tab.store(:local, "colony", json.encode(theirs))
  shown = cards(tab)
  tab.reload()
  expect shown == cards(tab) and shown.size == theirs.residents.size
}

fn cards(tab: BrowserTab) -> List<Text> {
  residents(tab).map(name => {
    pick(tab, name)
    tab.texts(css("aside article :is(h2, p, .score)")).join(" ")
  })
}

// Each line has a key and its text, as the page saved them in January 2027. Moss and Pinch had
// Wren, Pinch was let go, a halved square took its name, and Skiff was fed.
const old_save: [u8] = embed "old_save.txt"

test "a pond that an earlier build saved loads as it was" {
  tab = open_pond()
  for line in old_save.utf8_lossy().lines() {
    (key, text) = line.cut(' ')
    tab.store(:local, key, text.map(it => Text(it)), is_heard: false)
  }

  tab.reload()
  expect residents(tab) == ["Moss", "Skiff", "Bun", "Stilts", "Pip", "Wren", "Pinch"]
  expect residents(tab).map(name => gauges_of(tab, name).join(" "))
    == ["10 29", "5 74", "80 74", "0 79", "15 74", "0 59", "0 39"]
  pick(tab, "Wren")
  expect tab.texts(css("aside :is(.lineage, .score, .won)"))
    == ["Child of Pinch the 1st and Moss", "47", "38", "48", "Firstborn won by Wren"]
  tab.click("Fold your own")
  expect tab.value("Name") == "Ray" and tab.attribute("jade", "aria-pressed") == "true"
  expect tab.texts(css(".tally")) == ["1 of 12 folds"]
  for target in ["Close", "Unfold", "Fold it for real"] { tab.click(target) }
  expect chosen_size(tab) == ["18 cm"]
}

test "room that's made in one tab lets another set its founder afloat, from the open mat" {
  set_time_limit(3m)
  (a, b) = (open_pond(), open_pond())
  for name in ["Ash", "Birch", "Cedar", "Dock"] { set_afloat(b, name) }

  fold_in_half(b, "Wren")
  expect b.texts(css("form [role=status]"))
    == ["The pond is full. Press someone into the album to make room."]
  expect b.is_disabled("Set afloat")
  pick(a, "Moss")
  a.click("Press into album")
  b.click("Set afloat")
  for tab in [a, b] {
    expect residents(tab)
      == ["Pinch", "Skiff", "Bun", "Stilts", "Pip", "Ash", "Birch", "Cedar", "Dock", "Wren"]
    tab.click("Album")
    expect listed(tab).size == 11
  }
}

test "a newcomer that another tab saves over is named, until that's dismissed" {
  tab = open_pond()
  set_afloat(tab, "Wren")
  tab.store(:local, "colony", json.encode(Colony()))
  tab.click("Album")
  wait(1m)
  expect says(tab, "Wren was lost, because another tab saved first.")
}

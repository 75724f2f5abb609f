// What happens when the browser has no room, and other tabs save meanwhile.
import json
import test_tabs { BrowserTab, css, wait }
import ./browsing {
  all_but_moss, breed, gauges_of, let_go, listed, open_album, open_pond, open_pond_with, pick,
  residents, say_yes, says, set_afloat,
}
import ./colony { Colony }
import ./crafting { chosen_size, open_sheet, pips_sheet }
import ./creature { Creature }
import ./founders
import ./helpers { fold_at, halved }

with test_tabs

fn press(tab: BrowserTab, name: Str) {
  pick(tab, name)
  tab.click("Press into album")
}

fn album_of(tab: BrowserTab) -> List<Text> {
  tab.click("Album")
  rows = tab.texts(css("tbody .heading :is(b, small)")).chunks(2).map(row => row.join(": "))
  tab.click("Close")
  rows
}

// One tab

test "a child can still be had when nothing can be saved" {
  tab = open_pond()
  tab.set_storage_full(true)
  breed(tab, "Moss", "Pinch", "Wren")
  wait(3s)
  expect residents(tab).last() == "Wren"
}

test "a child that couldn't be saved at first is saved once there's room" {
  tab = open_pond()
  tab.set_storage_full(true)
  breed(tab, "Moss", "Pinch", "Wren")
  tab.set_storage_full(false)
  wait(6s)
  tab.reload()
  expect residents(tab).last() == "Wren"
}

type Deed = press | feed | fold

fn all_that_is_kept(tab: BrowserTab) -> List<Text> {
  pond = residents(tab) + gauges_of(tab, "Skiff")
  tab.click("Fold your own")
  pond + tab.texts(css(".tally"))
}

test "whatever is done while storage is full is saved once there's room" {
  tab = open_pond()
  tab.set_storage_full(true)
  match each(Deed.all) {
    :press => tab.click("Press into album")
    :feed => {
      pick(tab, "Skiff")
      tab.click("Feed")
      wait(1s)
    }
    :fold => {
      for target in ["Fold your own", "Place a fold without dragging", "Make this fold", "Close"] {
        tab.click(target)
      }
    }
  }

  // The pond stands still behind the album, so no later change brings a save about.
  tab.click("Album")
  wait(6s)
  tab.set_storage_full(false)
  wait(6s)
  tab.click("Close")
  before = all_that_is_kept(tab)
  tab.reload()
  expect all_that_is_kept(tab) == before
}

test "a size that there was no room to save is saved once there is" {
  tab = pips_sheet()
  tab.set_storage_full(true)
  tab.click("12 cm")
  expect chosen_size(tab) == ["12 cm"] and tab.stored(:local, "craft-size") is none
  tab.set_storage_full(false)
  wait(6s)
  tab.reload()
  open_sheet(tab)
  expect chosen_size(tab) == ["12 cm"]
}

test "trying another save again doesn't replace a damaged pond" {
  tab = open_pond()
  tab.store(:local, "colony", "damaged")
  tab.reload()
  tab.set_storage_full(true)
  wait(1s)
  tab.click("Album")
  tab.set_storage_full(false)
  wait(6s)
  expect tab.stored(:local, "colony") == "damaged"
}

test "each newcomer that can't be saved gets a warning, and is saved once there's room" {
  set_time_limit(3m)
  tab = open_pond()
  tab.set_storage_full(true)
  set_afloat(tab, "Wren")
  wait(15s)
  tab.click(css("button", text: "Dismiss"))
  expect not tab.has_text(css("body"), "couldn't be saved")
  set_afloat(tab, "Lark")
  expect says(tab, "Lark couldn't be saved")
  tab.set_storage_full(false)
  wait(5s)
  tab.reload()
  expect residents(tab)[6..] == ["Wren", "Lark"]
}

test "making room by clearing the site's storage loses nothing that's waiting" {
  tab = open_pond()
  set_afloat(tab, "Wren")
  tab.set_storage_full(true)
  set_afloat(tab, "Lark")
  tab.set_storage_full(false)
  for key in tab.stored_keys(:local) { tab.store(:local, key, none) }
  expect residents(open_pond())[6..] == ["Wren", "Lark"]
}

// Another tab saves meanwhile

test "a tab saves again once there's room, though another has saved meanwhile" {
  set_time_limit(3m)
  (a, b) = (open_pond(), open_pond())
  press(a, "Moss")
  b.set_storage_full(true)
  set_afloat(b, "Wren")
  expect b.is_visible("Your changes couldn't be saved on this device.")
  b.set_storage_full(false)
  press(a, "Bun")
  wait(6s)
  set_afloat(b, "Lark")
  for tab in [a, b, open_pond()] {
    expect residents(tab) == ["Pinch", "Skiff", "Stilts", "Pip", "Wren", "Lark"]
    expect album_of(tab).size == 8
  }

  for target in ["Album", "Let go: Moss"] { b.click(target) }
  say_yes(b)
  expect says(b, "Moss has drifted away.") and listed(b).size == 7
}

// The pond's places are filled, apart from this many.
fn open_pond_with_room_for(room: Int) -> BrowserTab {
  open_pond_with(List.filled_by(4 - room, at => Creature.by_hand("Dud {at}", :jade, [
    fold_at(:over, 0, 1, :up),
  ])))
}

// All that an unfolding says of whose folds a resident has.
fn heritage_of(tab: BrowserTab, name: Str) -> List<Text> {
  pick(tab, name)
  tab.click("Unfold")
  found = tab.texts(css(":is(.lineage, .folds, .parent, .ancestors li, .instruction, .source)"))
  tab.click("Close")
  found
}

type Rival = founder | child | namesake | farewell | last_place

test "whatever another tab saves first, each newcomer is kept as it was or is named as lost" {
  set_time_limit(3m)
  rival = each(Rival.all)
  a = open_pond_with_room_for(if rival == :last_place { 2 } else { 4 })
  b = open_pond()
  b.set_storage_full(true)
  set_afloat(b, "Wren")
  breed(b, "Wren", "Pinch", "Chick")
  chicks_row = "Chick: {b.texts(css(".lineage"))[0]}"
  expect chicks_row.contains("Wren") and chicks_row.contains("Pinch")
  before = ["Wren", "Chick"].map(name => heritage_of(b, name))
  b.set_storage_full(false)
  match rival {
    :founder | :last_place => set_afloat(a, "Lark")
    :child => breed(a, "Moss", "Stilts", "Lark")
    :namesake => set_afloat(a, "wren")
    :farewell => {
      a.click("Album")
      let_go(a, "Pinch")
      a.click("Close")
    }
  }

  (saved_first, residents_first) = (album_of(a), residents(a))
  wait(5s)
  is_lost = says(b, "Wren and Chick were lost")
  expect is_lost == (rival == :namesake) and says(b, "lost") == is_lost
  later = open_pond()
  rows = album_of(later)
  expect album_of(a) == rows and album_of(b) == rows and saved_first.all(row => rows.has(row))
  expect residents(a) == residents(later) == residents(b)
  expect residents_first.all(name => residents(later).has(name))
  expect rows.has("Wren: Folded by hand") != is_lost
  expect rows.has(chicks_row) != is_lost
  if rival is :founder | :child {
    expect ["Wren", "Chick"].map(name => heritage_of(later, name)) == before
    expect later.texts(css(".won"))[0]
      == "Firstborn won by {if rival == :child { "Lark" } else { "Chick" }}"
  }

  if rival == :last_place {
    expect residents(b)[8..] == ["Lark", "Wren"] and says(b, "no room in the pond for Chick")
    press(b, "Bun")
  }

  set_afloat(b, "Tern")
  later.reload()
  expect residents(later).last() == "Tern"
}

type Kept = residents | gauges | bench | size

// Changes one of the things that the page keeps, in a way that differs by `turn`.
fn change(tab: BrowserTab, kept: Kept, turn: Int) {
  match kept {
    :residents => press(tab, ["Moss", "Pinch", "Stilts"][turn])
    :gauges => {
      pick(tab, ["Skiff", "Bun", "Pip"][turn])
      tab.click("Feed")
      wait(600ms)
    }
    :bench => {
      tab.click("Fold your own")
      if turn == 0 { tab.type("Name", "Wren") } else { tab.click(["jade", "honey"][turn - 1]) }
      tab.click("Close")
    }
    :size => {
      for target in ["Unfold", "Fold it for real", ["12 cm", "18 cm", "15 cm"][turn]] {
        tab.click(target)
      }

      for _ in 0..2 { tab.press("escape") }
    }
  }
}

fn look_at(tab: BrowserTab, kept: Kept) -> Text {
  match kept {
    :residents => residents(tab).join(" ")
    :gauges => ["Skiff", "Bun", "Pip"]
      .filter(name => gauges_of(tab, name)[1].to_int() is some(90..=100))
      .join(" ")
    :bench => {
      tab.click("Fold your own")
      found = "{tab.value("Name")} {tab.name_of(css(".swatches [aria-pressed=true]"))}"
      tab.click("Close")
      found
    }
    :size => {
      open_sheet(tab)
      found = chosen_size(tab)[0]
      for _ in 0..2 { tab.press("escape") }
      found
    }
  }
}

test "whatever two tabs both change, the one whose save failed catches up and saves again" {
  set_time_limit(3m)
  (kept, both, finally) = each(
    (Kept.residents, "Skiff Bun Stilts Pip", "Skiff Bun Pip"),
    (:gauges, "Skiff Bun", "Skiff Bun Pip"),
    (:bench, "Wren jade", "Wren honey"),
    (:size, "18 cm", "15 cm"),
  )
  (a, b) = (open_pond(), open_pond())

  // Everyone starts hungry, so a stray crumb can't pass for a meal.
  a.store(:local, "conditions", "[]")
  b.set_storage_full(true)
  change(b, kept, 0)
  b.hide()
  b.set_storage_full(false)
  change(a, kept, 1)
  wait(5s)
  expect look_at(a, kept) == both
  b.show()
  expect look_at(b, kept) == both
  change(b, kept, 2)
  a.reload()
  expect look_at(a, kept) == finally
}

// A keeper that watched the wrong key would miss this.
test "a tab that can't save its gauges still hears of each of their two keys" {
  tab = open_pond()
  tab.set_storage_full(true)
  pick(tab, "Skiff")
  tab.click("Feed")
  wait(1s)
  tab.store(:local, each("conditions", "care"), `[[3, {"wetness": 20, "dried_at": 1}]]`)
  expect gauges_of(tab, "Bun")[0] == "20"
}

test "a newcomer keeps its card, its gauges and its dialogs when another takes its id" {
  set_time_limit(3m)
  (a, b) = (open_pond(), open_pond())
  b.set_storage_full(true)
  set_afloat(b, "Wren")
  b.click("Feed")
  wait(1s)
  gauges = gauges_of(b, "Wren")
  opener = each("Unfold", "Pair", "Partner", "Press into album")
  if opener == "Partner" {
    pick(b, "Pip")
    for target in ["Pair", "With Wren"] { b.click(target) }
  } else {
    b.click(opener)
  }

  b.set_storage_full(false)
  set_afloat(a, "Lark")
  match opener {
    "Unfold" => expect b.is_visible("Unfolding Wren")
    "Pair" => expect b.is_visible("Pairing Wren")
    "Partner" => expect b.name_of(css(".partners [aria-pressed=true]")) == "With Wren"
    else => {
      expect not b.is_visible("Wren is pressed in the album.")
      for target in ["Album", "Return to pond: Wren"] { b.click(target) }
    }
  }

  expect b.texts(css("aside article h2")) == [if opener == "Partner" { "Pip" } else { "Wren" }]
  b.click("Close")
  for tab in [a, b, open_pond()] {
    expect gauges_of(tab, "Wren") == gauges and gauges_of(tab, "Lark") == ["0", "40"]
  }
}

test "a tab that hasn't heard of another's newcomer doesn't give it a child" {
  tab = open_pond()
  tab.set_storage_full(true)
  set_afloat(tab, "Wren")
  var theirs = Colony()
  _ = theirs.welcome(halved("Lark"))
  tab.click("Feed")
  wait(1s)
  for target in ["Pair", "With Pinch"] { tab.click(target) }
  tab.type("Name", "Chick")
  tab.store(:local, "colony", json.encode(theirs), is_heard: false)
  tab.set_storage_full(false)
  tab.click("Set afloat")
  wait(5s)
  expect album_of(open_pond())[..3]
    == ["Chick: Child of Wren and Pinch", "Wren: Folded by hand", "Lark: Folded by hand"]
}

// Letting go

test "nobody is let go unless that's saved, and other changes still wait for room" {
  tab = open_album()
  tab.click("Press into album: Moss")
  tab.set_storage_full(true)
  let_go(tab, "Bun")
  expect tab.is_visible("That couldn't be saved, so Bun is still in the album.")
  expect not tab.is_visible("Bun has drifted away.") and listed(tab).size == 6
  tab.set_storage_full(false)
  wait(6s)
  tab.reload()
  tab.click("Album")
  expect listed(tab).size == 6 and residents(tab) == ["Pinch", "Skiff", "Stilts", "Pip"]
  tab.click("Let go: Bun")
  say_yes(tab)
  expect tab.is_visible("Bun has drifted away.")
}

test "a tab whose own save failed still loses the one that another tab lets go" {
  (tab, other) = (open_album(), open_album())
  tab.click("Press into album: Moss")
  other.set_storage_full(true)
  unsaved = each("Return to pond: Moss", "Press into album: Bun")
  other.click(unsaved)
  other.set_storage_full(false)
  tab.click("Let go: Moss")
  say_yes(tab)
  expect listed(other) == all_but_moss and not residents(other).has("Moss")
  wait(6s)
  expect listed(tab) == all_but_moss
  other.reload()
  other.click("Album")
  expect listed(other) == all_but_moss and not residents(other).has("Moss")
}

test "a tab whose own save failed, and that hasn't heard, can't bring it back even for a moment" {
  tab = open_album()
  tab.click("Press into album: Moss")
  tab.set_storage_full(true)
  tab.click("Press into album: Bun")
  var theirs = Colony()
  theirs.press(0)
  expect theirs.let_go(0, founders.first_album().creatures[0])
  tab.store(:local, "colony", json.encode(theirs), is_heard: false)
  tab.click("Return to pond: Moss")
  expect listed(tab) == all_but_moss and residents(tab) == ["Pinch", "Skiff", "Stilts", "Pip"]
  expect tab.is_visible("Moss has drifted away.")
}

test "a refusal to save doesn't stop the tab from following others" {
  (tab, other) = (open_album(), open_album())
  tab.click("Press into album: Moss")
  other.set_storage_full(true)
  other.click("Let go: Moss")
  say_yes(other)
  other.set_storage_full(false)
  tab.click("Let go: Moss")
  say_yes(tab)
  wait(6s)
  expect listed(other) == all_but_moss
}

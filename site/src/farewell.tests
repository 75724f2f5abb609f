import json
import test_tabs { BrowserTab, css, role, wait }
import ./browsing {
  all_but_moss, ask_about, breed, fold_in_half, let_go, listed, open_album, open_pond,
  open_pond_with, pick, residents, say_yes, set_afloat, where_is,
}
import ./colony { Colony }
import ./founders
import ./helpers { halved }

with test_tabs

fn is_asking(tab: BrowserTab) -> Bool { tab.count(css(".farewell")) > 0 }

test "only a pressed creature has the button" {
  tab = open_album()
  buttons = css("tbody button", text: "Let go")
  expect tab.count(buttons) == 0
  tab.click("Press into album: Moss")
  expect tab.count(buttons) == 1
  expect tab.texts(css("tbody tr:last-child button")) == ["Unfold", "Return to pond", "Let go"]
  tab.click("Return to pond: Moss")
  expect tab.count(buttons) == 0
}

test "the question names and shows the creature, and Keep has the focus" {
  tab = open_album()
  tab.click("Press into album: Skiff")
  ask_about(tab, "Moss")
  expect tab.texts(css(".farewell h2")) == ["Let Moss go for good?"]
  expect tab.texts(css(".farewell footer button")) == ["Let go", "Keep"] and tab.is_focused("Keep")
  expect tab.attribute(css(".farewell .shadow"), "d")
    == tab.attribute(css("tbody tr:last-child .shadow"), "d")
}

test "Keep and Escape go back to the album with nothing changed" {
  tab = open_album()
  tab.click("Press into album: Moss")
  before = tab.stored(:local, "colony")
  for key in [none, some("escape"), some("enter")] {
    tab.click("Let go: Moss")
    expect is_asking(tab)
    if key is some(pressed) { tab.press(pressed) } else { tab.click("Keep") }
    expect not is_asking(tab) and tab.is_focused("Let go: Moss")
    expect listed(tab) == all_but_moss + ["Moss"] and tab.stored(:local, "colony") == before
  }

  tab.click("Return to pond: Moss")
  expect residents(tab).has("Moss")
}

test "one that's let go leaves the list, the count and the search, for good" {
  tab = open_album()
  let_go(tab, "Moss")
  expect tab.is_visible("Moss has drifted away.") and not is_asking(tab)
  expect listed(tab) == all_but_moss and tab.is_visible("1–5 of 5")
  expect tab.has_text(css(".about"), "The pond has 5 of its 10 places filled.")
  tab.type("Search", "Moss")
  wait(1s)
  expect listed(tab).is_empty()
  tab.reload()
  tab.click("Album")
  expect listed(tab) == all_but_moss and not residents(tab).has("Moss")
}

test "the search stays, and a twin of the one that's let go can still return" {
  tab = open_pond()
  for name in ["Wren", "Wren Two"] { set_afloat(tab, name) }

  for target in ["Album", "Press into album: Wren", "Press into album: Wren Two"] {
    tab.click(target)
  }

  tab.type("Search", "Wren")
  wait(1s)
  tab.click("Let go: Wren")
  say_yes(tab)
  expect tab.value("Search") == "Wren" and listed(tab) == ["Wren Two"]
  tab.click("Return to pond: Wren Two")
  expect residents(tab)[6..] == ["Wren Two"]
}

test "the album keeps its order, and the others keep their scores" {
  tab = open_album()
  tab.click("Hop")
  let_go(tab, "Bun")
  expect listed(tab) == ["Pinch", "Moss", "Skiff", "Pip", "Stilts"]
  expect tab.texts(css("tbody td:nth-child(3)")) == ["13", "23", "28", "35", "56"]
}

test "letting go of the only one on the last page shows the page before" {
  var saved = Colony()
  for number in 0..20 {
    saved.press(saved.welcome(halved("Dud {number}")) else panic("it was refused"))
  }

  tab = open_pond()
  tab.store(:local, "colony", json.encode(saved))
  tab.click("Album")
  tab.click("Next page")
  let_go(tab, "Moss")
  expect listed(tab).size == 25
}

test "the question closes if another tab returns the creature, and doesn't come back" {
  (tab, other) = (open_album(), open_album())
  ask_about(tab, "Skiff")
  other.click("Return to pond: Skiff")
  expect not is_asking(tab) and listed(tab).size == 6
  expect residents(tab).has("Skiff") and residents(other).has("Skiff")
  other.click("Press into album: Skiff")
  expect not is_asking(tab)
}

test "the question closes if another tab lets that creature go, and stays for any other" {
  (tab, other) = (open_album(), open_album())
  ask_about(tab, "Skiff")
  let_go(other, "Bun")
  expect tab.texts(css(".farewell h2")) == ["Let Skiff go for good?"]
  other.click("Let go: Skiff")
  say_yes(other)
  expect not is_asking(tab) and listed(tab) == ["Pip", "Stilts", "Pinch", "Moss"]
}

test "a yes doesn't count if the creature has returned, or its id is now someone else's" {
  tab = open_pond_with([halved("Wren")])
  tab.click("Album")
  ask_about(tab, "Wren")
  var theirs = Colony()
  newcomer = each("Wren", "Lark")
  _ = theirs.welcome(halved(newcomer))
  if newcomer == "Lark" { theirs.press(6) }
  is_heard = each(true, false)
  tab.store(:local, "colony", json.encode(theirs), is_heard: is_heard)
  if not is_heard { say_yes(tab) }
  expect not is_asking(tab) and not tab.is_visible("Wren has drifted away.")
  expect listed(tab)[0] == newcomer and tab.stored(:local, "colony") == json.encode(theirs)
}

test "the second half of a double click isn't a yes" {
  tab = open_album()

  // At this size, the answer appears just where the album's button was.
  tab.resize(410, 530)
  tab.click("Press into album: Pip")
  button = tab.bounding_box("Let go: Pip")
  tab.double_click("Let go: Pip")
  expect is_asking(tab) and listed(tab).size == 6
  yes = tab.bounding_box(css(".farewell .danger"))
  expect yes.x < button.x + button.width / 2.0 < yes.x + yes.width
  expect yes.y < button.y + button.height / 2.0 < yes.y + yes.height
}

test "the keyboard still works in the album after letting go" {
  tab = open_album()
  ask_about(tab, "Bun")
  tab.press("shift+tab")
  tab.press("enter")
  expect not listed(tab).has("Bun") and tab.count(css(".panel:focus-within")) == 1
  tab.press("escape")
  expect tab.count(role(:dialog)) == 0
}

test "another tab's unfolding and craft sheet close, and its album follows" {
  (tab, other) = (open_album(), open_album())
  tab.click("Press into album: Skiff")
  other.click("Unfold Skiff")
  if each(true, false) { other.click("Fold it for real") }
  dialogs = other.count(css("dialog"))
  let_go(tab, "Bun")
  expect other.count(css("dialog")) == dialogs > 1
  tab.click("Let go: Skiff")
  say_yes(tab)
  expect other.texts(css("dialog h2")) == ["Family album"]
  expect listed(other) == ["Pip", "Stilts", "Pinch", "Moss"]

  // Nothing is left open to hold the pond still.
  other.click("Close")
  place = where_is(other, "Moss")
  wait(8s)
  expect where_is(other, "Moss") != place
}

test "the Undo for pressing it goes with it, and another's stays" {
  tab = open_pond()
  for name in ["Bun", "Moss"] {
    pick(tab, name)
    tab.click("Press into album")
  }

  expect tab.is_visible("Moss is pressed in the album.")
  other = if each(true, false) { tab } else { open_pond() }
  other.click("Album")
  other.click("Let go: Moss")
  say_yes(other)
  wait(1s)
  expect not tab.is_visible("Moss is pressed in the album.")
  tab.click("Undo")
  expect residents(tab) == ["Pinch", "Skiff", "Stilts", "Pip", "Bun"]
}

test "a tab that hasn't heard can't bring it back, whatever it saves" {
  tab = open_pond()
  pick(tab, "Moss")
  for target in ["Press into album", "Album"] { tab.click(target) }
  var theirs = Colony()
  theirs.press(0)
  expect theirs.let_go(0, founders.first_album().creatures[0])
  tab.store(:local, "colony", json.encode(theirs), is_heard: false)
  target = each("Undo", "Return to pond: Moss", "Press into album: Bun")
  tab.click(target)
  expect tab.is_visible("Moss has drifted away.") == (target != "Press into album: Bun")
  expect listed(tab) == all_but_moss and not residents(tab).has("Moss")
  tab.reload()
  tab.click("Album")
  expect listed(tab) == all_but_moss
}

fn pips_heritage(tab: BrowserTab) -> List<Text> {
  tab.texts(css(":is(.lineage, .folds, .source, .ancestors li)")) + List.filled_by(
    7,
    at => tab.attribute(css(".steps li:nth-child({at + 1}) .count"), "style")
      else panic("it has no color"),
  )
}

test "a parent that has gone keeps its credit, and can't be unfolded" {
  (tab, other) = (open_album(), open_pond())
  other.click("Unfold")
  before = pips_heritage(other)
  let_go(tab, "Pinch")
  expect pips_heritage(other) == before and before.has("from Pinch")
  expect other.texts(css(".parent"))
    == ["3 folds from Pinch, who has drifted away", "3 folds from Stilts"]
  expect other.texts(css(".parents button b")) == ["Stilts"]
  expect other.texts(css(".ancestors button")) == ["Stilts"]
  tab.type("Search", "Pinch")
  wait(1s)
  expect listed(tab) == ["Pip"]
}

test "an empty album says so, stays empty, and takes a new founder" {
  tab = open_album()
  for name in all_but_moss { let_go(tab, name) }
  search = each("", "Moss")
  tab.type("Search", search)
  wait(1s)
  let_go(tab, "Moss")
  expect tab.texts(css(".about")) == ["The pond has 0 of its 10 places filled. The album is empty."]
  expect tab.is_visible("Nobody is left. Fold your own to start a new family.") == (search == "")
  tab.reload()
  expect tab.is_visible("The pond and the album are empty. Fold your own to start a new family.")
  set_afloat(tab, "Wren")
  tab.click("Album")
  expect listed(tab) == ["Wren"] and residents(tab) == ["Wren"]
}

test "its name is free again, and whoever takes it starts afresh" {
  tab = open_album()
  tab.click("Press into album: Bun")
  tab.click("Close")
  fold_in_half(tab, "bun")
  expect tab.is_visible("There's already a Bun.")
  for target in ["Close", "Album", "Let go: Bun"] { tab.click(target) }
  say_yes(tab)
  for target in ["Close", "Fold your own"] { tab.click(target) }
  tab.type("Name", "Bun")
  tab.click("Set afloat")
  expect tab.texts(css("aside article :is(h2, .folds, .score, .need span)"))
    == ["Bun", "Generation 1 · 1 fold", "9", "88", "0", "Crisp", "Hungry"]
  tab.click("Album")
  expect listed(tab) == ["Bun", "Pip", "Stilts", "Skiff", "Pinch", "Moss"]
}

test "a newcomer gets none of its namesake's children, creases or ribbons" {
  tab = open_pond()
  breed(tab, "Moss", "Stilts", "Wren")
  tab.click("Album")
  for name in ["Pinch", "Wren"] { let_go(tab, name) }
  tab.click("Close")
  expect tab.texts(css(".won"))[0] == "Firstborn won by Wren"
  for name in ["Pinch", "Wren"] { set_afloat(tab, name) }

  expect tab.texts(css(".won"))[0] == "Firstborn won by Wren the 1st"
  pick(tab, "Pip")
  tab.click("Unfold")
  expect tab.texts(css(".parent b")) == ["Pinch the 1st", "Stilts"]
  expect tab.texts(css(".ancestors span")) == ["Pinch the 1st", "Pip itself"]
  expect tab.texts(css(".source"))[0] == "from Pinch the 1st"
  tab.click("Fold it for real")
  expect tab.texts(css(".cutout .lineage")) == ["Child of Pinch the 1st and Stilts"]
}

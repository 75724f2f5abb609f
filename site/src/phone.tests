// The page fits a phone, however wide a name is, and answers to a finger.
import json
import test_tabs { BrowserTab, css, open_tab, role, wait }
import ./browsing {
  all_but_moss, ask_about, breed, listed, open_phone, open_pond, pick, place_in, say_yes,
  set_afloat, status_of, surface, where_is,
}
import ./colony { Colony }
import ./condition { Condition }
import ./crafting { longest_sheet }
import ./creature { Creature, Gene }
import ./helpers { fold_at, halved }
import ./ruler { Side }
import ./vector { Vector }
import ./water

with test_tabs

const screen_width = 360

// Each screen

test "the pond and each of its dialogs fit a phone" {
  tab = open_tab("/")
  tab.resize(360, 740)
  expect not tab.overflows_horizontally(css("html"))
  for opener in ["Unfold", "Pair", "Fold your own", "Album"] {
    tab.click(opener)
    expect not tab.overflows_horizontally(role(:dialog))
    tab.click("Close")
  }
}

test "the album and the question fit a phone, with the widest name" {
  name = "W".repeat(20)
  tab = open_pond()
  tab.resize(360, 740)
  set_afloat(tab, name)
  tab.click("Album")
  ask_about(tab, name)
  for part in ["html", ".panel", ".panel table", ".farewell"] {
    expect not tab.overflows_horizontally(css(part))
  }

  for part in [
    "[aria-label^='Let go:']",
    ".farewell h2",
    ".farewell .danger",
    ".farewell footer :last-child",
  ] {
    box = tab.bounding_box(css(part))
    expect box.x >= 0.0
      and box.x + box.width <= 360.0
      and box.y >= 0.0
      and box.y + box.height <= 740.0
  }

  tab.click("Keep")
  tab.click("Let go: {name}")
  say_yes(tab)
  expect listed(tab) == all_but_moss + ["Moss"]
}

test "the longest sheet fits a phone at each size, and no number covers another" {
  tab = longest_sheet()
  tab.resize(360, 740)
  for side in Side.all {
    tab.click("{side.centimeters} cm")
    for box in ["html", "dialog:has(.craft)", ".craft .pages"] {
      expect not tab.overflows_horizontally(css(box))
    }

    for box in tab.bounding_boxes(css(".craft :is(.plan, .picture, p, small, button, li)")) {
      expect box.x >= 0.0 and box.x + box.width <= 360.0
    }

    numbers = tab.bounding_boxes(css(".plan .number"))
    expect numbers.size >= 12
    for at, number in numbers {
      expect not numbers[..at].any(other => other.overlaps(number))
    }
  }
}

test "the largest square shrinks to fit a window of any width" {
  tab = longest_sheet()
  tab.click("18 cm")
  for width in [320, 600, 900, 1400] {
    tab.resize(width, 740)
    expect not tab.overflows_horizontally(css(".craft .pages"))
    expect not tab.overflows_horizontally(css("dialog:has(.craft)"))
  }
}

// Wide names

fn is_on_screen(tab: BrowserTab, selector: Str) -> Bool {
  tab.bounding_boxes(css(selector))
    .all(box => box.x >= 0.0 and box.x + box.width <= F64(screen_width))
}

fn unfold_child_of(name: Str) -> BrowserTab {
  tab = open_phone(screen_width, 740, browser: name)
  set_afloat(tab, name)
  wait(6s)
  breed(tab, name, "Pinch", "Kid")
  wait(6s)
  tab.click("Unfold")
  tab
}

test "a wide name leaves an unfolding its crease pattern, and a message its buttons" {
  set_time_limit(3m)
  usual = unfold_child_of("Wren").bounding_box(css(".pattern")).width
  for name in ["W".repeat(20), "MADAME WOBBLEBOTTOM", "Wollemi Wompwomp W24"] {
    tab = unfold_child_of(name)
    expect tab.bounding_box(css(".pattern")).width == usual > 140.0
    expect tab.texts(css(".ancestors button")).has(name) and is_on_screen(tab, ".ancestors button")
    expect not tab.overflows_horizontally(css("html, dialog, .ancestors, .ancestors button"))
    tab.click("Close")
    pick(tab, name)
    tab.click("Press into album")
    wait(1s)
    expect tab.texts(css(".toast[data-kind=info] button")) == ["Undo", "×"]
      and is_on_screen(tab, ".toast button")
    tab.close()
  }
}

// A founder, its child and its grandchild, who are each called `stem` and a letter. The child has a
// ribbon, and the founder has been let go, so a namesake gives it a number too.
fn family_named(stem: Str) -> Colony {
  var colony = Colony()
  founder = halved("{stem}A")
  _ = colony.welcome(founder)
  for (letter, parent) in [("B", 6), ("C", 7)] {
    elders = colony.album.creatures
    genes = [parent, 1].map(id => elders[id].genes[0].handed_down(id))
      + elders[parent].genes
        .filter(gene => gene.origin == :own)
        .map(gene => gene.handed_down(parent))
      + [Gene { fold: fold_at(:over, 0, -2, :down), origin: :own }]
    _ = colony.welcome(Creature { ..founder, name: "{stem}{letter}", parents: [parent, 1], genes })
  }

  colony.press(6)
  expect colony.let_go(6, founder)
  colony.press(2)
  _ = colony.welcome(founder)
  colony
}

// Checks what's showing, and gives the width of each picture in it.
fn inspect(tab: BrowserTab) -> List<F64> {
  // The row of partners scrolls whatever they're called, and a resident's button cuts its name
  // short.
  for part in [
    "html",
    "dialog",
    "p, h2, h3, li, article, table, .toast",
    "button:not(.partners *)",
  ] {
    if tab.count(css(part)) > 0 { expect not tab.overflows_horizontally(css(part)) }
  }

  expect is_on_screen(tab, "button:not(.partners *, thead *)")
  tab.bounding_boxes(css("svg")).map(box => box.width.round())
}

// Goes to each place where a name is written.
fn tour(stem: Str) -> List<List<F64>> {
  (founder, child, grandchild) = ("{stem}A", "{stem}B", "{stem}C")
  tab = open_phone(screen_width, 740, browser: stem)
  tab.store(:local, "colony", json.encode(family_named(stem)))
  tab.store(
    :local,
    "conditions",
    json.encode(List.filled_by(10, id => (id, Condition { fullness: 80.0 }))),
  )
  pick(tab, grandchild)
  var found: List<List<F64>> = [inspect(tab)]
  (close, dismiss) = ("escape", css(".toast button", text: "×"))
  stops: List<List<Text>> = [
    ["Unfold"],
    ["Fold it for real"],
    [close, close, "Pair", "With {child}"],
    [close, "Fold your own"],
    [close, "Press into album"],
    [dismiss, "Album"],
    ["Let go: {grandchild}"],
    [css(".farewell .danger")],
    [dismiss, "Unfold {founder}"],
  ]
  for steps in stops {
    for target in steps {
      if target == close { tab.press("escape") } else { tab.click(target) }
    }

    if tab.count(css("form input")) > 0 { tab.type("Name", child) }
    wait(1s)
    found.push(inspect(tab))
  }

  tab.close()
  found
}

test "no name makes any screen scroll sideways, shrinks a picture or hides a button" {
  set_time_limit(5m)
  usual = tour("Wren")
  for stem in ["W".repeat(19), "MADAME WOBBLEBOTTOM", "@".repeat(19), "Ǆ".repeat(19)] {
    expect tour(stem) == usual
  }
}

test "the widest name stays on the pond, at either side" {
  tab = open_phone(screen_width, 740)
  set_afloat(tab, "W".repeat(20))
  tab.hover(css(".pet:has(text) .patch:last-of-type"))
  tab.pointer_down()
  pond = tab.bounding_box(surface)
  for x in [0.0, 105.0, 250.0, 710.0, 875.0, 960.0] {
    tab.point_at(surface, x, 300.0)
    label = tab.bounding_box(css(".pet text"))
    expect label.x >= pond.x and label.x + label.width <= pond.x + pond.width
  }
}

// Swipes, taps and drags

// How far down the screen the top of the pond is.
fn pond_top(tab: BrowserTab) -> F64 { tab.bounding_box(surface).y }

test "on a phone held sideways, a swipe on the water scrolls the page and drops no crumbs" {
  tab = open_phone(844, 390, has_touch: true)
  tab.finger_down(surface, 800.0, 300.0)
  before = pond_top(tab)
  tab.finger_move(surface, 800.0, 60.0)
  tab.finger_up()
  expect pond_top(tab) < before - 50.0 and tab.count(css(".crumb")) == 0
  expect tab.bounding_box(surface).height <= 390.0
}

const phones = [(844, 390), (667, 375), (932, 430), (568, 320), (360, 740)]

// Open water, the bank, the stone and a lily pad.
const empty_places = [(800.0, 330.0), (930.0, 600.0), (128.0, 520.0), (720.0, 480.0)]

test "on any phone, the pond fits, a swipe from anywhere on it scrolls, and only a tap drops crumbs" {
  set_time_limit(3m)
  (width, height) = each(phones)
  tab = open_phone(width, height, has_touch: true)
  box = tab.bounding_box(surface)
  expect box.height <= F64(height) and box.width <= F64(width)
  expect (box.width / box.height - water.width / water.height).abs() < 0.01
  for (x, y) in empty_places {
    for (across, down) in [(0.0, -200.0), (-120.0, 0.0)] {
      tab.scroll_by(css("body"), 0.0, -2000.0)
      tab.finger_down(surface, x, y)
      before = pond_top(tab)
      tab.finger_move(surface, x + across, y + down)
      tab.finger_up()
      expect if down == 0.0 { pond_top(tab) == before } else { pond_top(tab) < before - 30.0 }
      expect tab.count(css(".crumb")) == 0
    }
  }

  tab.finger_down(surface, 800.0, 330.0)
  tab.finger_up()
  expect tab.count(css(".crumb")) == 3
  expect place_in(tab, "g:has(> .crumb):first-of-type").distance_to(Vector { x: 800.0, y: 330.0 })
    < 45.0
}

test "on any phone, swipes reach Feed, and a drag on a creature carries it without scrolling" {
  set_time_limit(3m)
  (width, height) = each(phones)
  tab = open_phone(width, height, has_touch: true)
  tab.finger_down(surface, where_is(tab, "Bun").x, where_is(tab, "Bun").y)
  before = pond_top(tab)
  tab.finger_move(surface, 130.0, 520.0)
  tab.finger_up()
  expect status_of(tab, "Bun") == "Drying" and pond_top(tab) == before
  expect tab.count(css(".crumb")) == 0

  // Each swipe starts low on the screen, on whatever is there.
  page = css("body")
  for _ in 0..5 {
    feed = tab.bounding_box("Feed")
    if feed.y + feed.height <= F64(height) { break }
    (x, top) = (0.8 * F64(width), tab.bounding_box(page).y)
    tab.finger_down(page, x, F64(height) - 20.0 - top)
    tab.finger_move(page, x, 40.0 - top)
    tab.finger_up()
  }

  feed = tab.bounding_box("Feed")
  expect 0.0 <= feed.y <= F64(height) - feed.height
}

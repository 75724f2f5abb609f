// However wide a name is, the page fits a phone.
import json
import test_tabs { BrowserTab, css, wait }
import ./browsing { breed, open_phone, pick, set_afloat }
import ./colony { Colony }
import ./condition { Condition }
import ./creature { Creature, Gene }
import ./helpers { fold_at, halved }

with test_tabs

const screen_width = 360

fn is_on_screen(tab: BrowserTab, selector: Str) -> Bool {
  tab.bounding_boxes(css(selector))
    .all(box => box.x >= 0.0 and box.x + box.width <= F64(screen_width))
}

fn unfold_child_of(name: Str) -> BrowserTab {
  tab = open_phone(screen_width, 740, browser: name)
  set_afloat(tab, name)
  wait(6s)
  breed(tab, name, "Pinch", "Kid")
  wait(6s)
  tab.click("Unfold")
  tab
}

test "a wide name leaves an unfolding its crease pattern, and a message its buttons" {
  set_time_limit(3m)
  usual = unfold_child_of("Wren").bounding_box(css(".pattern")).width
  for name in ["W".repeat(20), "MADAME WOBBLEBOTTOM", "Wollemi Wompwomp W24"] {
    tab = unfold_child_of(name)
    expect tab.bounding_box(css(".pattern")).width == usual > 140.0
    expect tab.texts(css(".ancestors button")).has(name) and is_on_screen(tab, ".ancestors button")
    expect not tab.overflows_horizontally(css("html, dialog, .ancestors, .ancestors button"))
    tab.click("Close")
    pick(tab, name)
    tab.click("Press into album")
    wait(1s)
    expect tab.texts(css(".toast[data-kind=info] button")) == ["Undo", "×"]
      and is_on_screen(tab, ".toast button")
    tab.close()
  }
}

// A founder, its child and its grandchild, who are each called `stem` and a letter. The child has a
// ribbon, and the founder has been let go, so a namesake gives it a number too.
fn family_named(stem: Str) -> Colony {
  var colony = Colony()
  founder = halved("{stem}A")
  _ = colony.welcome(founder)
  for (letter, parent) in [("B", 6), ("C", 7)] {
    elders = colony.album.creatures
    genes = [parent, 1].map(id => elders[id].genes[0].handed_down(id))
      + elders[parent].genes
        .filter(gene => gene.origin == :own)
        .map(gene => gene.handed_down(parent))
      + [Gene { fold: fold_at(:over, 0, -2, :down), origin: :own }]
    _ = colony.welcome(Creature { ..founder, name: "{stem}{letter}", parents: [parent, 1], genes })
  }

  colony.press(6)
  expect colony.let_go(6, founder)
  colony.press(2)
  _ = colony.welcome(founder)
  colony
}

// Checks what's showing, and gives the width of each picture in it.
fn inspect(tab: BrowserTab) -> List<F64> {
  // The row of partners scrolls whatever they're called, and a resident's button cuts its name
  // short.
  for part in [
    "html",
    "dialog",
    "p, h2, h3, li, article, table, .toast",
    "button:not(.partners *)",
  ] {
    if tab.count(css(part)) > 0 { expect not tab.overflows_horizontally(css(part)) }
  }

  expect is_on_screen(tab, "button:not(.partners *, thead *)")
  tab.bounding_boxes(css("svg")).map(box => box.width.round())
}

// Goes to each place where a name is written.
fn tour(stem: Str) -> List<List<F64>> {
  (founder, child, grandchild) = ("{stem}A", "{stem}B", "{stem}C")
  tab = open_phone(screen_width, 740, browser: stem)
  tab.store(:local, "colony", json.encode(family_named(stem)))
  tab.store(
    :local,
    "conditions",
    json.encode(List.filled_by(10, id => (id, Condition { fullness: 80.0 }))),
  )
  pick(tab, grandchild)
  var found: List<List<F64>> = [inspect(tab)]
  (close, dismiss) = ("escape", css(".toast button", text: "×"))
  stops: List<List<Text>> = [
    ["Unfold"],
    ["Fold it for real"],
    [close, close, "Pair", "With {child}"],
    [close, "Fold your own"],
    [close, "Press into album"],
    [dismiss, "Album"],
    ["Let go: {grandchild}"],
    [css(".farewell .danger")],
    [dismiss, "Unfold {founder}"],
  ]
  for steps in stops {
    for target in steps {
      if target == close { tab.press("escape") } else { tab.click(target) }
    }

    if tab.count(css("form input")) > 0 { tab.type("Name", child) }
    wait(1s)
    found.push(inspect(tab))
  }

  tab.close()
  found
}

test "no name makes any screen scroll sideways, shrinks a picture or hides a button" {
  set_time_limit(5m)
  usual = tour("Wren")
  for stem in ["W".repeat(19), "MADAME WOBBLEBOTTOM", "@".repeat(19), "Ǆ".repeat(19)] {
    expect tour(stem) == usual
  }
}

test "the widest name stays on the pond, at either side" {
  tab = open_phone(screen_width, 740)
  set_afloat(tab, "W".repeat(20))
  tab.hover(css(".pet:has(text) .patch:last-of-type"))
  tab.pointer_down()
  pond = tab.bounding_box(css(".life"))
  for x in [0.0, 105.0, 250.0, 710.0, 875.0, 960.0] {
    tab.point_at(css(".life"), x, 300.0)
    label = tab.bounding_box(css(".pet text"))
    expect label.x >= pond.x and label.x + label.width <= pond.x + pond.width
  }
}

import test_tabs { BrowserTab, css, role, wait }
import ./browsing { breed, open_album, open_pond, pick, residents, where_is }
import ./crafting {
  chosen_size, longest_sheet, open_sheet, pips_sheet, quartered, rolled_childs_sheet, sheet_for,
  turned_down,
}

with test_tabs

fn captions(tab: BrowserTab) -> List<Text> { tab.texts(css(".diagrams .says")) }

test "Pip's sheet has a caption for each step, and ends with its size" {
  tab = pips_sheet()
  expect chosen_size(tab) == ["15 cm"]
  expect captions(tab) == [
    "Fold down. 1 layer, 93 mm.",
    "Fold up. 2 layers, 93 mm.",
    "Top flap down. 1 layer, 66 mm.",
    "Fold down and right. 4 layers, 28 mm.",
    "Fold down and left. 4 layers, 28 mm.",
    "Step 6 is skipped: misses the paper.",
    "Top flap up. 1 layer, 13 mm.",
    "159 mm wide, 93 mm tall.",
  ]
  expect tab.texts(css(".diagrams .numeral")) == ["1", "2", "3", "4", "5", "7"]
  expect tab.texts(css(".diagrams .whose"))
    == List.filled(3, Text("from Pinch")) + List.filled(2, Text("from Stilts")) + ["new in Pip"]
}

test "a fold that came through a parent says so, as the list does" {
  tab = open_pond()
  breed(tab, "Pip", "Moss", "Wren")
  open_sheet(tab)
  expect tab.texts(css(".diagrams .whose"))[0] == "from Pinch, through Pip"
}

test "every measurement follows the size, which is remembered" {
  tab = pips_sheet()
  tab.click("18 cm")
  expect captions(tab) == [
    "Fold down. 1 layer, 111 mm.",
    "Fold up. 2 layers, 111 mm.",
    "Top flap down. 1 layer, 80 mm.",
    "Fold down and right. 4 layers, 34 mm.",
    "Fold down and left. 4 layers, 34 mm.",
    "Step 6 is skipped: misses the paper.",
    "Top flap up. 1 layer, 16 mm.",
    "191 mm wide, 111 mm tall.",
  ]
  tab.reload()
  pick(tab, "Moss")
  open_sheet(tab)
  expect chosen_size(tab) == ["18 cm"] and captions(tab)[0] == "Fold up. 1 layer, 127 mm."
}

test "two tabs share the size" {
  (one, other) = (pips_sheet(), pips_sheet())
  one.click("12 cm")
  expect chosen_size(other) == ["12 cm"]
  other.click("18 cm")
  expect chosen_size(one) == ["18 cm"] and captions(one) == captions(other)
}

test "a pressed creature has a sheet too, and stays pressed" {
  tab = open_album()
  tab.click("Press into album: Moss")
  tab.click("Unfold Moss")
  tab.click("Fold it for real")
  tab.click("12 cm")
  expect captions(tab)[..8] == [
    "Fold up. 1 layer, 85 mm.",
    "Top flap down. 1 layer, 74 mm.",
    "Top flap down. 1 layer, 85 mm.",
    "Fold behind, down and right. 4 layers, 38 mm.",
    "Fold behind, down and left. 4 layers, 38 mm.",
    "Fold behind, right. 2 layers, 5 mm.",
    "Fold behind, left. 2 layers, 5 mm.",
    "Top flap up. 1 layer, 53 mm.",
  ]
  for _ in 0..2 { tab.click("Close") }
  expect tab.is_visible("Return to pond: Moss") and not residents(tab).has("Moss")
}

test "a second fold across the first creases both layers" {
  expect captions(sheet_for(quartered(:over)))[..2]
    == ["Fold up. 1 layer, 106 mm.", "Fold right. 2 layers, 106 mm."]
}

test "a top flap and the whole stack make different creatures" {
  expect captions(sheet_for(turned_down(:flap)))[1..]
    == ["Top flap down. 1 layer, 80 mm.", "212 mm wide, 159 mm tall."]
  expect captions(sheet_for(turned_down(:over)))[1..]
    == ["Fold down. 2 layers, 80 mm.", "212 mm wide, 80 mm tall."]
}

test "a step that's too thick keeps its number, and says why it's skipped" {
  tab = rolled_childs_sheet()
  expect captions(tab)
    == List.filled(6, Text("Fold up. 1 layer, 13 mm.")) + [
      "Step 7 is skipped: crosses more than 6 layers.",
      "Fold down. 1 layer, 53 mm.",
      "212 mm wide, 80 mm tall.",
    ]
  expect tab.texts(css(".diagrams .numeral")) == ["1", "2", "3", "4", "5", "6", "8"]
}

test "closing the sheet returns to the unfolding, where it was left" {
  tab = open_pond()
  tab.click("Unfold")
  for way in ["Close", "escape"] {
    wait(2s)
    tab.click("Fold it for real")
    left_at = tab.texts(css(".caption"))
    wait(5s)
    if way == "Close" { tab.click(way) } else { tab.press(way) }
    expect tab.count(role(:dialog)) == 1 and tab.is_visible("Unfolding Pip")
    expect tab.texts(css(".caption")) == left_at and tab.is_focused("Fold it for real")
  }
}

// All that's saved apart from the size, and where each creature is in the water.
fn state_of(tab: BrowserTab) -> List<Text?> {
  tab.stored_keys(:local).filter(key => key != "craft-size").map(key => tab.stored(:local, key))
    + residents(tab).map(name => some("{where_is(tab, name).x} {where_is(tab, name).y}"))
}

test "the pond stands still, and nothing in it changes" {
  tab = open_pond()
  breed(tab, "Pip", "Moss", "Wren")
  wait(3s)
  tab.click("Unfold")
  before = state_of(tab)
  expect before.size == 3 + 7
  tab.click("Fold it for real")
  for button in ["12 cm", "18 cm", "Close"] {
    tab.click(button)
    wait(20s)
    expect state_of(tab) == before
  }
}

// test/printing.py checks how it's split into pages.
test "in print it has every diagram and the finished creature, and no pond or buttons" {
  tab = longest_sheet()
  tab.resize(360, 740)
  tab.click("18 cm")
  unwanted = ["button", ".pet", "header", ".unfolding", ".title"].map(it => css(it))
  expect unwanted.all(it => tab.is_visible(it))
  tab.set_printing(true)
  expect not unwanted.any(it => tab.is_visible(it))
  expect tab.bounding_boxes(css(".picture")).size == 13 and tab.is_visible(css(".finished .eye"))

  // There are 96 pixels to the inch.
  for (target, millimeters) in [(".edge", 180), (".ruler", 50)] {
    expect (tab.bounding_box(css(target)).width * 25.4 / 96.0).round() == F64(millimeters)
  }
}

test "neither the album nor a toast is printed with a sheet, and printing changes nothing" {
  tab = open_pond()
  tab.click("Press into album")
  for button in ["Album", "Unfold Pip", "Fold it for real"] { tab.click(button) }
  expect tab.is_visible(css(".toast")) and tab.bounding_boxes(css("dialog")).size == 3
  before = state_of(tab)
  tab.set_printing(true)
  expect not tab.is_visible(css(".toast")) and tab.bounding_boxes(css("dialog")).size == 1
  expect not tab.is_visible(css("button")) and tab.is_visible(css(".plan"))
  tab.set_printing(false)
  expect state_of(tab) == before and tab.is_visible("Print")
}

import test_tabs { BrowserTab, css }
import ./breeding
import ./browsing { open_pond, pick }
import ./founders { first_album }

with test_tabs

// The picture at `place` has just the patches that this creature's folds make, in its colors.
fn expect_picture(tab: BrowserTab, place: Str, of: Creature) {
  patches = Figure(of.paper().scraps, of.face, of.back).patches
  expect tab.count(css("{place} .patch")) == patches.size
  for patch in patches {
    expect tab.count(css("{place} .patch[d='{patch.path}'][fill='{patch.color}ff']")) == 1
  }
}

test "each creature looks like itself in the water, the roster and the card" {
  tab = open_pond()
  for member in first_album().creatures {
    pick(tab, member.name)
    for place in [
      ".pet[data-name={member.name}]",
      ".roster [aria-label={member.name}]",
      "aside .frame",
    ] {
      expect_picture(tab, place, member)
    }
  }
}

test "an open creature shows its own parents" {
  tab = open_pond()
  tab.click("Unfold")
  expect_picture(tab, ".parents [aria-label='Unfold Pinch']", first_album().creatures[1])
  expect_picture(tab, ".parents [aria-label='Unfold Stilts']", first_album().creatures[4])
}

test "a litter shows each child as it will be" {
  tab = open_pond()
  tab.click("Pair")
  tab.click("With Stilts")
  children = breeding.litter(first_album(), 5, 4)
  for at, child in children { expect_picture(tab, "[aria-label='Child {at + 1}']", child) }
  tab.click("Child 3")
  tab.click("Set afloat")
  expect_picture(tab, ".pet[data-name=Tuck]", children[2])
}

import test_tabs { BrowserTab, css }
import ./crafting { pips_sheet, quartered, rolled_childs_sheet, sheet_for }
import ./helpers { fold_at }

with test_tabs

test "the square has the creature's name, parents and colors" {
  tab = pips_sheet()
  expect tab.texts(css(".cutout :is(.name, .lineage, .colors span)"))
    == ["Pip", "Child of Pinch and Stilts", "Face: tangerine", "Back: pale violet"]
  expect sheet_for(quartered(:over)).texts(css(".cutout .lineage")) == ["Folded by hand"]
}

test "its key is the unfolding's, without the links" {
  tab = pips_sheet()
  expect tab.texts(css(".cutout .ancestors li > :not(i)"))
    == ["Pinch", "3 steps", "Stilts", "2 steps, 1 skipped", "Pip itself", "1 step"]
  expect tab.count(css(".cutout button")) == 0
  for row in 1..=3 {
    expect tab.attribute(css(".cutout .ancestors li:nth-child({row}) i"), "style")
      == tab.attribute(css(".unfolding .ancestors li:nth-child({row}) i"), "style")
  }
}

const dashed = "[stroke-dasharray='0.6 0.4']"
const dash_dot = "[stroke-dasharray='0.54 0.18 0.1 0.18']"

test "each crease has its ancestor's color, and the dashes that the legend gives its bend" {
  tab = pips_sheet()
  (red, violet, orange) = (Dye.poppy.ink, Dye.violet.ink, Dye.tangerine.ink)
  for (step, ink, dashes, path) in [
    (2, red, dash_dot, "M-10 -6L10 -6"),
    (1, red, dashed, "M-14 -2L14 -2"),
    (2, red, dashed, "M-14 2L14 2"),
    (3, red, dash_dot, "M-10 6L10 6"),
    (7, orange, dashed, "M-2 14L2 14"),
  ] {
    expect tab.count(css(".plan [data-step='{step}'][stroke='{ink}'][d='{path}']{dashes}")) == 1
  }

  for step in [4, 5] {
    for dashes in [dashed, dash_dot] {
      expect tab.count(css(".plan [data-step='{step}'][stroke='{violet}']{dashes}")) == 2
    }
  }

  expect tab.count(css(".creases > *")) == 5 + 2 * 4
  expect tab.texts(css(".legend li:has({dashed})"))[0].starts_with("Valley")
  expect tab.texts(css(".legend li:has({dash_dot})"))[0].starts_with("Mountain")
}

fn numbers(tab: BrowserTab) -> Set<Text> { Set.of(tab.texts(css(".plan .number"))) }

test "each made step has its number, and a skipped one leaves no mark" {
  expect numbers(pips_sheet()) == Set.of<Text>(["1", "2", "3", "4", "5", "7"])
  tab = rolled_childs_sheet()
  expect numbers(tab) == Set.of<Text>(["1", "2", "3", "4", "5", "6", "8"])
  expect tab.count(css(".plan [data-step='7']")) == 0
}

// The middle of something on the square, in quarters of its side from the upper left.
fn quarters(tab: BrowserTab, target: Str) -> (Int, Int) {
  (edge, box) = (tab.bounding_box(css(".edge")), tab.bounding_box(css(target)))
  (x, y) = (box.x + box.width / 2.0 - edge.x, box.y + box.height / 2.0 - edge.y)
  (
    (4.0 * x / edge.width).round().to_int_clamped(),
    (4.0 * y / edge.height).round().to_int_clamped(),
  )
}

test "the square is turned with its top corner to the upper left, and isn't mirrored" {
  tab = sheet_for([fold_at(:over, 0, -4, :down), fold_at(:behind, 4, 0, :left)])
  expect quarters(tab, ".plan .top") == (0, 0)

  // The first fold turns in the top corner, and the second the right one.
  expect quarters(tab, ".plan [data-step='1']") == (1, 1)
  expect quarters(tab, ".plan [data-step='2']") == (3, 1)
  expect quarters(tab, ".plan .number:nth-of-type(2)") == (1, 1)
  expect quarters(tab, ".plan .number:nth-of-type(3)") == (3, 1)
}

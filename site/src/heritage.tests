import test_tabs { BrowserTab, css }
import ./browsing { open_pond, open_pond_with }
import ./founders { first_album }
import ./helpers { NearFold, fold_at, folds_of, halved, tight_roll }
import ./styles { style_of }

with test_tabs

const style_sheet: [u8] = embed "heritage.css"

// The browser gives a style's color in decimal.
fn rgb(color: Dye) -> Text {
  parts = [1, 3, 5].map(at => color.ink[at..at + 2].parse_digits(16) else panic("that isn't hex"))
  "rgb({parts.map(part => "{part}").join(", ")})"
}

// Each row of the key has a name and a swatch.
fn expect_key(tab: BrowserTab, rows: [(Str, Dye)]) {
  expect tab.texts(css(".ancestors li > :nth-child(2)")) == rows.map(row => Text(row.0))
  for at, (_, color) in rows {
    expect tab.attribute(css(".ancestors li:nth-child({at + 1}) i"), "style")
      == "background-color: {rgb(color)};"
  }
}

// A step's color is on its ring, and on its creases in the pattern unless it was skipped.
fn expect_steps(tab: BrowserTab, colors: [Dye]) {
  expect tab.count(css(".steps li")) == colors.size
  for at, color in colors {
    expect tab.attribute(css(".steps li:nth-child({at + 1}) .count"), "style")
      == "border-color: {rgb(color)};"
    if tab.count(css(".steps li:nth-child({at + 1}).skipped")) == 0 {
      expect tab.attribute(css(".pattern [data-step='{at + 1}']"), "stroke") == color.ink
    }
  }
}

test "the key, the rings and the creases agree on each ancestor's color" {
  tab = open_pond()
  tab.click("Unfold")
  expect_key(tab, [("Pinch", :poppy), ("Stilts", :violet), ("Pip itself", :tangerine)])
  expect_steps(tab, [:poppy, :poppy, :poppy, :violet, :violet, :violet, :tangerine])
}

test "of two ancestors with the same paper, the older keeps its color, even if it comes last" {
  elders = first_album().creatures
  rosy = Creature.by_hand("Rosy", :poppy, [elders[0].genes[0].fold])

  // Pip's third fold is Pinch's, and Pinch is poppy too. Lagoon is opposite poppy on the wheel.
  genes: List<Gene> = [rosy.genes[0].handed_down(6), elders[5].genes[2].handed_down(5)]
  tab = open_pond_with([rosy, Creature { ..rosy, name: "Kid", parents: [6, 5], genes }])
  tab.click("Unfold")
  expect tab.texts(css(".source")) == ["from Rosy", "from Pinch, through Pip"]
  expect_key(tab, [("Pinch", :poppy), ("Rosy", :lagoon)])
  expect_steps(tab, [:lagoon, :poppy])

  tab.click(css(".ancestors button", text: "Pinch"))
  expect tab.is_visible("Unfolding Pinch")
  expect_key(tab, [("Pinch itself", :poppy)])
}

test "the key credits no crease to an ancestor whose only fold is skipped" {
  ray = halved("Ray")
  moss = first_album().creatures[0].genes.map(gene => gene.handed_down(0))
  genes: List<Gene> = [moss[0], ray.genes[0].handed_down(6), moss[1]]
  tab = open_pond_with([ray, Creature { ..ray, name: "Kid", parents: [0, 6], genes }])
  tab.click("Unfold")
  expect tab.texts(css(".ancestors small")) == ["2 steps", "no crease, 1 skipped"]
  expect_key(tab, [("Moss", :moss), ("Ray", :jade)])
}

type Few = List<NearFold> where 1 <= it.size <= 3

test "the key counts the creases that are drawn in each color, and the rest as skipped" (
  middle: Few,
  own: Few,
  is_thick: Bool,
) {
  set_time_limit(3m)

  // After the roll, folds are often too thick. Otherwise Ray has one fold twice, and the second
  // misses.
  start = if is_thick { tight_roll() } else { List.filled(2, fold_at(:over, 0, 0, :up)) }
  ray = Creature.by_hand("Ray", :jade, start)
  sam = Creature.by_hand("Sam", :honey, folds_of(middle))
  genes = ray.genes.map(gene => gene.handed_down(6))
    + sam.genes.map(gene => gene.handed_down(7))
    + folds_of(own).map(it => Gene { fold: it, origin: :own })
  tab = open_pond_with([
    ray,
    sam,
    Creature { ..ray, name: "Kid", face: :poppy, parents: [6, 7], genes },
  ])
  tab.click("Unfold")
  rows = [(Dye.jade, start.size), (Dye.honey, middle.size), (Dye.poppy, own.size)].map(
    ((color, folds)) => {
      drawn = tab.count(css(".pattern .crease[stroke='{color.ink}']"))
      (if drawn == 0 { "no crease" } else { drawn.with_noun("step", "steps") })
        + if drawn < folds { ", {folds - drawn} skipped" } else { "" }
    }
  )
  expect tab.texts(css(".ancestors small")) == rows
}

test "a skipped step is struck through and has a dotted ring, and no other step is" {
  tab = open_pond()
  tab.click("Unfold")
  for step in 1..=7 {
    words = style_of(tab, style_sheet, ".steps li:nth-child({step}) .instruction")
    ring = style_of(tab, style_sheet, ".steps li:nth-child({step}) .count")
    expect (words.get("text-decoration") == "line-through") == (step == 6)
    expect (ring.get("border-style") == "dotted") == (step == 6)
  }
}

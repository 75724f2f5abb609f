import test_tabs { BrowserTab, css, role, wait }
import ./browsing { breed, open_pond, open_pond_with, where_is }
import ./dye { Dye }
import ./founders
import ./helpers { fold_at, tight_roll }
import ./styles { style_of }

with test_tabs

const style_sheet: [u8] = embed "unfolding.css"

const square = "M0 -16L16 0L0 16L-16 0Z"

fn unfold_pip() -> BrowserTab {
  tab = open_pond()
  tab.click("Unfold")
  tab
}

fn caption_of(tab: BrowserTab) -> Text { tab.texts(css(".caption")).join("") }

test "a creature opens by itself into one square, and can be folded up again" {
  tab = unfold_pip()
  expect caption_of(tab) == "Step 7 of 7: Top flap up" and tab.count(css(".table .eye")) == 2
  wait(9s)
  expect caption_of(tab) == "The original square" and tab.is_disabled("Open one step")
  expect tab.attribute(css(".table .piece"), "d") == square
  expect tab.count(css(".table .crease")) == 6 and tab.count(css(".table .eye")) == 0
  tab.click("Fold up")
  wait(8s)
  expect tab.count(css(".table .eye")) == 2 and tab.is_disabled("Fold one step")
}

test "the steps say what came from each parent, and which was skipped" {
  tab = unfold_pip()
  expect tab.texts(css(".parents span")) == ["3 folds from Pinch", "3 folds from Stilts"]
  expect tab.texts(css(".source"))
    == List.filled(3, Text("from Pinch")) + List.filled(3, Text("from Stilts")) + ["new in Pip"]
  expect tab.texts(css(".skipped .count")) == ["6"]
  expect tab.texts(css(".skipped em")) == ["Skipped: misses the paper"]
  expect tab.texts(css(".ancestors small")) == ["3 steps", "2 steps, 1 skipped", "1 step"]
}

// Its step 7 crosses seven layers, step 8 misses, and step 9 is made.
fn unfold_a_thick_child() -> BrowserTab {
  roll = Creature.by_hand("Roll", :jade, tight_roll())
  trim = Creature.by_hand("Trim", :honey, [
    fold_at(:over, 0, 0, :left),
    fold_at(:over, 0, 5, :up),
    fold_at(:over, 0, -6, :down),
  ])
  genes = roll.genes.map(gene => gene.handed_down(6)) + trim.genes.map(gene => gene.handed_down(7))
  tab = open_pond_with([roll, trim, Creature { ..roll, name: "Wad", parents: [6, 7], genes }])
  tab.click("Unfold")
  tab
}

test "the list marks a fold that's too thick, as it does one that misses" {
  tab = unfold_a_thick_child()
  expect tab.texts(css(".parents span")) == ["6 folds from Roll", "3 folds from Trim"]
  expect tab.texts(css(".skipped .count")) == ["7", "8"]
  expect tab.texts(css(".skipped .instruction")) == ["Fold left", "Fold up"]
  expect tab.texts(css(".steps em"))
    == ["Skipped: crosses more than 6 layers", "Skipped: misses the paper"]
  for step in 1..=9 {
    expect tab.count(css(".pattern [data-step='{step}']")) == if step is 7 | 8 { 0 } else { 1 }
  }
}

test "either kind of skipped fold is drawn as a dashed line, where it would have gone" {
  tab = unfold_a_thick_child()
  for (step, said, line) in [
    (7, "Skipped, as it crosses more than 6 layers", "M0 60l0 -120"),
    (8, "Skipped, as it misses the paper", "M-60 10l120 0"),
  ] {
    tab.type("Steps folded", "{step}")
    expect caption_of(tab) == "Step {step} of 9: {said}"
    expect tab.attribute(css(".skipped-line"), "d") == line and tab.count(css(".flap .piece")) == 0
  }

  for step in [6, 9] {
    tab.type("Steps folded", "{step}")
    expect tab.count(css(".skipped-line")) == 0 and tab.count(css(".flap .piece")) > 0
  }
}

test "a skipped fold's line has a stroke to show it, and dashes" {
  tab = unfold_pip()
  tab.type("Steps folded", "6")
  line = style_of(tab, style_sheet, ".table .skipped-line")
  expect line.get("stroke") == "#a23b2a" and line.get("stroke-width") == "0.2"
  expect line.get("stroke-dasharray") == "0.7 0.5"
}

test "each crease has its author's color, and a skipped step has no crease" {
  tab = unfold_pip()
  (red, violet, orange) = ("#d92d2d", "#a04fe0", "#ea7a10")
  for (step, ink) in [(1, red), (2, red), (3, red), (4, violet), (5, violet), (7, orange)] {
    expect tab.attribute(css(".pattern [data-step='{step}']"), "stroke") == ink
  }

  expect tab.count(css(".pattern .crease")) == 6
  tab.type("Steps folded", "0")
  for (ink, count) in [(red, 3), (violet, 2), (orange, 1)] {
    expect tab.count(css(".table .crease[stroke='{ink}']")) == count
  }
}

test "every stage is drawn as those folds leave it, with each crease in its author's color" {
  tab = unfold_pip()
  pip = founders.first_album().creatures[5]
  inks = [Dye.poppy, :poppy, :poppy, :violet, :violet, :violet, :tangerine]
  for steps_left in 0..=7 {
    tab.type("Steps folded", "{steps_left}")
    so_far = paper.folded(pip.genes[..steps_left].map(gene => gene.fold))
    paths = figure.facets(so_far.scraps).map(facet => facet.path())
    expect tab.count(css(".table .piece")) == paths.size
    for path in paths {
      expect tab.count(css(".table .piece[d='{path}']")) == paths.count(other => other == path)
    }

    shown = stage.Stage(pip.paper(), steps_left)
    creases = (shown.resting + shown.moved)
      .flat_map(piece => piece.creases)
      .map(crease => ".table .crease[d='{crease.path}'][stroke='{inks[crease.step].ink}']")
    expect tab.count(css(".table .crease")) == creases.size
    for crease in creases {
      expect tab.count(css(crease)) == creases.count(other => other == crease)
    }
  }
}

test "stepping by hand stops it playing, and quick presses add up" {
  tab = unfold_pip()
  tab.click("Open one step")
  wait(3s)
  expect caption_of(tab) == "Step 6 of 7: Skipped, as it misses the paper"
  expect tab.count(css(".skipped-line")) == 1
  for _ in 0..3 { tab.click("Open one step") }
  tab.click("Fold one step")
  wait(3s)
  expect caption_of(tab) == "Step 4 of 7: Fold down and right"
    and tab.count(css(".skipped-line")) == 0
}

test "a step in the list leads to that stage" {
  tab = unfold_pip()
  tab.click(css(".steps li:first-child button"))
  wait(3s)
  expect tab.texts(css("[aria-current=step] .count")) == ["1"]
  expect tab.attribute(css(".flap .piece"), "d") == "M14 -2L0 12L-14 -2Z"
  expect tab.attribute(css(".pattern .current"), "data-step") == "1"
}

test "it can be paused partway through a fold" {
  tab = unfold_pip()
  wait(4s)
  tab.click("Pause")
  (paused_at, flap) = (caption_of(tab), tab.attribute(css(".flap"), "transform"))
  wait(3s)
  expect caption_of(tab) == paused_at and tab.attribute(css(".flap"), "transform") == flap
  expect tab.is_visible("Open all")
}

test "a parent can be opened from its child" {
  tab = unfold_pip()
  wait(3s)
  tab.click("Unfold Pinch")
  expect tab.is_visible("Unfolding Pinch") and caption_of(tab) == "Step 6 of 6: Fold behind, down"
  expect tab.is_visible("Pinch was folded by hand, so every crease is its own.")
}

test "the pond waits while a creature is open" {
  tab = unfold_pip()
  place = where_is(tab, "Moss")
  wait(10s)
  expect where_is(tab, "Moss") == place
  tab.press("escape")
  wait(2s)
  expect tab.count(role(:dialog)) == 0
  expect where_is(tab, "Moss") != place
}

fn piece(tab: BrowserTab, which: Str, attribute: Str) -> Text? {
  tab.attribute(css(".flap .layer:{which}-child .piece"), attribute)
}

test "a stack turns over as it swings, so that its bottom layer lands on top" {
  tab = unfold_pip()
  outer = "M0 -12L14 2L-14 2Z"
  tab.type("Steps folded", "1.1")
  expect piece(tab, "first", "d") == outer
  expect piece(tab, "first", "fill") == "{Dye.tangerine.face_color(0)}ff"
  tab.type("Steps folded", "2")
  expect tab.attribute(css(".flap"), "transform") == "matrix(1 0 0 1 0 0)"
  expect piece(tab, "last", "d") == outer
  expect piece(tab, "last", "fill") == "{Dye.violet.back_color(0)}ff"
}

test "only a fold behind is drawn under the rest" {
  tab = unfold_pip()
  expect tab.count(css(".flap:first-child")) == 0
  tab.click("Unfold Pinch")
  expect tab.count(css(".flap:first-child")) == 1
}

test "a grandparent's creases keep its color, and not that of the parent between" {
  tab = open_pond()
  breed(tab, "Pip", "Moss", "Wren")
  tab.click("Unfold")
  expect tab.texts(css(".source"))[0] == "from Pinch, through Pip"
  expect tab.attribute(css(".pattern [data-step='1']"), "stroke") == Dye.poppy.ink
}

test "with reduced motion it doesn't play by itself, and goes to a step at once" {
  tab = open_pond()
  tab.set_reduced_motion(true)
  tab.click("Unfold")
  wait(3s)
  expect caption_of(tab) == "Step 7 of 7: Top flap up"
  tab.click(css(".steps li:nth-child(2) button"))
  expect caption_of(tab) == "Step 2 of 7: Fold up"
}

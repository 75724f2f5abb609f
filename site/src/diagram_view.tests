import test_tabs { BrowserTab, css }
import ./browsing { open_pond, pick }
import ./crafting { open_sheet, pips_sheet, rolled_childs_sheet, sheet_for, turned_down }
import ./dye { Dye }
import ./founders { first_album }
import ./helpers { fold_at }

with test_tabs

fn count_in(tab: BrowserTab, step: Int, target: Str) -> Int {
  tab.count(css(".diagrams [data-step='{step}'] {target}"))
}

test "each made step has a diagram, which draws the distance in its caption" {
  tab = pips_sheet()
  expect tab.texts(css(".diagrams .measure"))
    == ["93 mm", "93 mm", "66 mm", "28 mm", "28 mm", "13 mm", "159 mm", "93 mm"]
  tab.click("18 cm")
  expect tab.texts(css(".diagrams .measure"))
    == ["111 mm", "111 mm", "80 mm", "34 mm", "34 mm", "16 mm", "191 mm", "111 mm"]
  rolled = rolled_childs_sheet()
  for step in 1..=8 {
    expect count_in(rolled, step, ".picture") == if step == 7 { 0 } else { 1 }
  }

  expect rolled.count(css(".passed *")) == 1
}

test "a fold behind has a dash-dot line and a hollow arrow, and any other is dashed" {
  tab = open_pond()
  pick(tab, "Moss")
  open_sheet(tab)
  for step in 1..=8 {
    is_behind = step is 4..=7
    dashes = if is_behind { "0.54 0.18 0.1 0.18" } else { "0.6 0.4" }
    expect count_in(tab, step, ".fold-line") > 0
    expect count_in(tab, step, ".fold-line:not([stroke-dasharray='{dashes}'])") == 0
    expect count_in(tab, step, ".head") == 1
    expect count_in(tab, step, ".head.hollow") == if is_behind { 1 } else { 0 }
  }
}

const face = "[fill='{Dye.jade.face_color(0)}ff']"
const back = "[fill='{Dye.jade.back_color(0)}ff']"

test "a top flap's diagram can't be mistaken for the whole stack's" {
  flap = sheet_for(turned_down(:flap))
  expect count_in(flap, 2, ".moving .leaf") == 1 and count_in(flap, 2, ".moving {back}") == 1
  expect flap.texts(css(".diagrams [data-step='2'] .tip"))
    == ["Lift only the hatched flap, and leave the paper under it flat."]
  hatched = flap.attribute(css("[data-step='2'] .hatched"), "d")
  expect hatched == flap.attribute(css("[data-step='2'] .moving .leaf"), "d")

  stack = sheet_for(turned_down(:over))
  expect count_in(stack, 2, ".moving {face}:first-child + {back}:last-child") == 1
  expect stack.count(css(".diagrams .tip")) == 0
  expect stack.attribute(css("[data-step='2'] .hatched"), "d") != hatched
}

// A selector for just these leaves, in this order and in Pip's colors.
fn in_order(leaves: [Leaf], by: Lens) -> Text {
  each_one = leaves.map(leaf => {
    color = if leaf.layer % 2 == 0 { Dye.tangerine.face_color(0) } else { Dye.violet.back_color(0) }
    ".leaf[d='{by.polygon(leaf.corners)}'][fill='{color}ff']"
  })

  "{each_one[0]}:first-child{each_one[1..].map(it => " + {it}").join("")}:last-child"
}

test "each of Pip's diagrams draws its layers in order, with its lines and hidden edges" {
  tab = pips_sheet()
  pip = first_album().creatures[5].paper()
  for at in 0..7 {
    plan = Diagram(craft.move_at(pip, at) else continue)
    by = plan.layout().whole
    expect count_in(tab, at + 1, ".staying > {in_order(plan.staying, by)}") == 1
    expect count_in(tab, at + 1, ".moving > {in_order(plan.moving, by)}") == 1
    for line in plan.lines {
      expect count_in(tab, at + 1, ".fold-line[d='{by.line(line)}']") == 1
    }

    for edge in plan.hidden {
      expect count_in(tab, at + 1, ".x-ray[d='{by.line(edge)}']") == 1
    }
  }
}

test "a small fold is drawn twice, on the whole paper and in a close-up that has the arrow" {
  tab = rolled_childs_sheet()
  for step in 1..=6 {
    expect count_in(tab, step, ".close-up .fold-line") == 1
      and count_in(tab, step, ".fold-line") == 2
    expect count_in(tab, step, ".arrow") == 1
  }

  expect count_in(tab, 8, ".close-up") == 0
  window = tab.bounding_box(css("[data-step='1'] .window"))
  rule = tab.bounding_box(css("[data-step='1'] .rule"))
  expect rule.overlaps(window) and rule.height > window.height / 5.0
}

test "a measure that falls past the end of the line is joined to it" {
  expect pips_sheet().count(css(".hairline")) == 0

  // The second fold hangs a leg down to (-8, 8), and the third's line starts at (-4, -4).
  folds = [
    fold_at(:over, 0, 0, :up), fold_at(:over, -4, 0, :down_right), fold_at(:over, 0, -2, :up),
  ]
  by = Diagram(craft.move_at(paper.folded(folds), 2) else panic("it's skipped")).layout().whole
  expect sheet_for(folds).attribute(css("[data-step='3'] .hairline"), "d")
    == through([-4.0, -8.0].map(x => by.show(Vector { x, y: -4.0 })))
}

test "the finished creature has the pond's layers, and its eyes" {
  tab = pips_sheet()
  scraps = first_album().creatures[5].paper().scraps
  shape = Figure(scraps, :tangerine, :violet)
  finish = Finish(figure.facets(scraps), shape)
  expect tab.count(css(".finished {in_order(finish.leaves, finish.lens)}")) == 1
  eyes = tab.attribute(css(".pet[data-name=Pip] .face"), "transform")
  expect tab.attribute(css(".finished .face"), "transform") == eyes
  expect tab.count(css(".finished .eye")) == 2
}

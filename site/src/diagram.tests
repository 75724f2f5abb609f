import ./crafting { turned_down }
import ./fold { Fold }
import ./founders { first_album }
import ./helpers { NearFold, fold_at, folds_of }
import ./paper { Paper }
import ./svg { Place }

fn diagram_at(whole: Paper, at: Size) -> Diagram {
  Diagram(craft.move_at(whole, at) else panic("it's skipped"))
}

fn last_diagram(folds: [Fold]) -> Diagram { diagram_at(paper.folded(folds), folds.size - 1) }

// These are where they lie on the table.
const as_is = Lens { focus: Vector {}, middle: Vector {}, scale: 1.0 }
fn shapes(leaves: [Leaf]) -> List<Text> { leaves.map(leaf => as_is.polygon(leaf.corners)) }
fn paths(lines: [Run]) -> List<Text> { lines.map(line => line.path()) }

test "a fold of the whole stack picks out every layer" {
  plan = last_diagram(turned_down(:over))
  expect shapes(plan.moving) == List.filled(2, Text("M0 -16L12 -4L-12 -4Z"))
  expect shapes(plan.staying) == List.filled(2, Text("M12 -4L16 0L-16 0L-12 -4Z"))
  expect paths(plan.lines) == ["M-12 -4L12 -4"] and not plan.leaves_paper_under
  expect [plan.tip, plan.foot, plan.landing].map(it => it.spelled()) == ["0 -16", "0 -4", "0 8"]
}

test "a top flap is drawn askew, to show the layer that lies exactly under it" {
  plan = last_diagram(turned_down(:flap))
  expect shapes(plan.moving) == ["M-2.04 -16L12 -4L-12 -4Z"]
  expect shapes(plan.staying) == ["M0 -16L16 0L-16 0Z", "M12 -4L16 0L-16 0L-12 -4Z"]
  expect plan.leaves_paper_under and plan.hidden.is_empty()
}

test "a flap that covers a smaller layer shows that layer's edges through it" {
  plan = diagram_at(first_album().creatures[5].paper(), 2)
  expect shapes(plan.moving) == ["M0 -12L10 -2L-10 -2Z"] and plan.leaves_paper_under
  expect paths(plan.hidden) == ["M0 -8L-6 -2", "M0 -8L6 -2"]
}

test "the line is only where it creases paper" {
  // The flap is narrower than the paper that it lies on.
  expect paths(last_diagram([fold_at(:over, 0, 2, :up), fold_at(:flap, 0, -1, :down)]).lines)
    == ["M-6 -2L6 -2"]

  // This line crosses Pip's two legs and its tail, and the gaps between them.
  pip = first_album().creatures[5].genes.map(gene => gene.fold)
  expect paths(last_diagram(pip[..5] + [fold_at(:over, 0, 2, :up)]).lines)
    == ["M-12 4L-8 4", "M-4 4L4 4", "M8 4L12 4"]
}

test "the arrow of a fold on the paper's axis bows to the side that it always has" {
  pip = first_album().creatures[5].paper()
  expect [0, 1, 2, 6].map(at => diagram_at(pip, at).crest.spelled())
    == ["5.6 -2", "5.6 2", "-4 -2", "-0.8 6"]
}

fn is_near(one: F64, other: F64) -> Bool { (one - other).abs() < 0.001 }

fn area_of(leaf: Leaf) -> F64 {
  var doubled = 0.0
  for at, from in leaf.corners {
    to = leaf.corners[(at + 1) % leaf.corners.size]
    doubled += from.x * to.y - to.x * from.y
  }

  doubled / 2.0
}

test "a diagram has all the paper, and picks out just what moves" (near: List<NearFold>) {
  whole = paper.folded(folds_of(near))
  for at in 0..whole.steps.size {
    move = craft.move_at(whole, at) else continue
    plan = Diagram(move)
    for (leaves, scraps) in [(plan.moving, move.moving()), (plan.staying, move.staying())] {
      expect Set.of(leaves.map(it => it.layer)) == Set.of(scraps.map(it => it.layer))
      for leaf in leaves {
        expect is_near(area_of(leaf), F64(scraps.count(it => it.layer == leaf.layer)))
      }
    }

    // The measure stands at right angles on the line, and is as long as the caption says.
    way = Vector.unit(plan.toward)
    reach = (F64(move.distance().doubled_square) / 2.0).sqrt()
    expect is_near(way.dot(plan.foot - place(plan.lines[0].from())), 0.0)
    expect is_near((plan.tip + way * reach).distance_to(plan.foot), 0.0)
    expect plan.moving.any(leaf => leaf.corners.any(it => is_near(way.dot(plan.foot - it), reach)))
    expect plan.moving.all(leaf => leaf.corners.all(it => way.dot(plan.foot - it) < reach + 0.001))
  }
}

fn is_in_picture(at: Vector) -> Bool { 0.0 <= at.x <= size.x and 0.0 <= at.y <= size.y }

fn expect_in_picture(measure: Measure) {
  expect is_in_picture(measure.from) and is_in_picture(measure.to)
  expect is_in_picture(measure.label - label_size / 2.0)
  expect is_in_picture(measure.label + label_size / 2.0)
}

test "nothing is cut off" (near: List<NearFold>) {
  whole = paper.folded(folds_of(near))
  for at in 0..whole.steps.size {
    plan = Diagram(craft.move_at(whole, at) else continue)
    layout = plan.layout()
    right = if layout.close_up is none { size.x } else { close_up_middle.x - close_up_radius }
    for leaf in plan.staying + plan.moving {
      expect leaf.corners
        .map(it => layout.whole.show(it))
        .all(it => is_in_picture(it) and it.x < right)
    }

    by = layout.arrow_lens()
    expect_in_picture(plan.measure(by))
    arrow = plan.arrow(by)
    for tenth in 0..=10 {
      along = F64(tenth) / 10.0
      (early, late) = (arrow.from.toward(arrow.pull, along), arrow.pull.toward(arrow.to, along))
      expect is_in_picture(early.toward(late, along))
    }
  }

  finish = Finish(figure.facets(whole.scraps), Figure(whole.scraps, :moss, :moss))
  expect finish.leaves.all(leaf => leaf.corners.all(it => is_in_picture(finish.lens.show(it))))
  for measure in [finish.width, finish.height] { expect_in_picture(measure) }
}

test "Moss's two tiny folds get a close-up, and its others don't need one" {
  moss = first_album().creatures[0].paper()
  expect List.filled_by(8, at => diagram_at(moss, at).layout().close_up?.has_arrow)
    == [none, none, none, none, none, true, true, none]
}

test "a short line gets a close-up, and the arrow stays on the whole if it's long" {
  // All but the bottom corner is lifted.
  layout = last_diagram([fold_at(:over, 0, 7, :down)]).layout()
  expect layout.close_up?.has_arrow == false and layout.arrow_lens() == layout.whole
}

test "every fold is drawn large enough to follow" (near: List<NearFold>) {
  whole = paper.folded(folds_of(near))
  for at in 0..whole.steps.size {
    plan = Diagram(craft.move_at(whole, at) else continue)
    layout = plan.layout()
    measure = plan.measure(layout.arrow_lens())
    expect measure.from.distance_to(measure.to) >= 7.0
    closest = max(layout.whole.scale, layout.close_up?.lens.scale else 0.0)
    expect longest(plan.lines).length() * closest >= 4.0
  }
}

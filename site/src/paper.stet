// Folding a sheet step by step, and unfolding it again.
import ./fold { Fold, bends_only_if_parted, can_lift, is_bent_by }
import ./grid { Line }
import ./sheet { Scrap, Seam, is_bent, is_joined, is_whole, place_of, scrap_count, seams, square }

part proofs/paper

// A fold can bend this many layers at once, and no more.
pub const max_layers = 6

pub type Outcome = made | missed | too_thick

// What became of one fold. `surface` is the layer that it laid paper against.
pub data Step { fold: Fold, outcome: Outcome, surface: Int, creases: List<Seam> }

// Whether this step moved the paper that it left on this layer.
pub fn Step.has_moved(self, layer: Int) -> Bool {
  @outcome == :made and @fold.is_beyond(layer, @surface)
}

pub type Paper {
  pub readonly scraps: List<Scrap>,
  pub readonly steps: List<Step>,
  // The scraps as they lay before each step, and after the last. Only the proofs keep these.
  stages: ProofOnly<List<List<Scrap>>>,
}
  // Folding never adds or loses paper.
  claim is_whole(@scraps)
  // It never tears the paper either.
  claim every seam in seams { is_joined(seam, @scraps) }
  // Every crease belongs to exactly one step, and no step has a crease where the paper is flat.
  claim every seam in seams {
    @steps.count(step => step.creases.has(seam)) == if is_bent(seam, @scraps) { 1 } else { 0 }
  }
  // A step leaves a crease just when its fold is made.
  claim every step in @steps { (step.outcome == :made) == not step.creases.is_empty() }
  // The paper began as the square, and opening each step leads back to the stage before it.
  claim @stages.size == @steps.size + 1 and @stages[0] == square and @stages[@steps.size] == @scraps
  claim every stage in @stages { stage.size == scrap_count }
  // A crease stays bent the way that its step bent it, whatever is folded afterward.
  claim are_bent_as_made(@steps, @stages, @scraps)
  claim every at, step in @steps {
    every i, closed in @stages[at + 1] {
      step.fold.carries(closed, @stages[at][i], step.has_moved(closed.layer), step.surface)
    }
  }

pub fn Paper.new() -> Paper {
  claim result.steps.is_empty()

  // The proofs start from what the build has checked about the square.
  proof sheet.square_is_sound()
  Paper { scraps: square, steps: [], stages: proof_only([square]) }
}

pub fn folded(folds: [Fold]) -> Paper {
  claim result.steps.map(step => step.fold) == folds

  var paper = Paper()
  for next in folds { _ = paper.fold(next) }
  paper
}

// Makes the fold if it can be made, and records a step either way.
pub fn Paper.fold(edit self, next: Fold) -> Step {
  spec crossed = parted_by(next.lifts(old @scraps))
  claim @steps == old @steps + [result] and result.fold == next
  claim @stages == old @stages + [@scraps]

  // A fold is skipped just when it misses the paper or crosses too many layers, and its step says
  // which. The paper is then left as it was.
  claim (result.outcome == :missed) == is_all_on_one_side(old @scraps, next.line)
  claim (result.outcome == :missed) == crossed.is_empty()
  claim (result.outcome == :too_thick) == any seam in crossed {
    crossed.count(other => place_of(other, old @scraps) == place_of(seam, old @scraps)) > 6
  }

  claim if result.outcome == :made {
    result.creases == crossed and every i, scrap in @scraps {
      next.carries((old @scraps)[i], scrap, next.lifts(old @scraps)[i], result.surface)
    }
  } else {
    result.creases.is_empty() and @scraps == old @scraps
  }

  is_lifted = next.lifts(@scraps)
  parted = parted_by(is_lifted)
  proof parts_nothing_only_from_one_side(is_lifted, @scraps, next.line)
  surface = next.surface(@scraps)
  outcome = judge(parted, @scraps)
  spec before = @scraps
  if outcome == :made { next.make(edit @scraps, is_lifted, surface) }
  step = Step { fold: next, outcome, surface, creases: if outcome == :made { parted } else { [] } }
  prove every i, closed in @scraps {
    step.fold.carries(closed, before[i], step.has_moved(closed.layer), step.surface)
  }

  proof bends_stay(@steps, @stages, step, before, @scraps, is_lifted)
  @steps.push(step)
  @stages = proof_only(@stages + [@scraps])
  step
}

pub spec fn are_bent_as_made(steps: [Step], stages: [List<Scrap>], now: [Scrap]) -> Bool {
  opaque

  stages.size == steps.size + 1 and every at, step in steps {
    every seam in step.creases {
      seams.has(seam) and is_bent_by(step.fold, seam, stages[at], now)
    }
  }
}

// The paper may touch the line, but doesn't reach across it.
pub spec fn is_all_on_one_side(scraps: [Scrap], line: Line) -> Bool {
  opaque

  (every scrap in scraps {
    every corner in scrap.tile.corners() { line.side_of(corner) <= 0 }
  })
    or every scrap in scraps {
      every corner in scrap.tile.corners() { line.side_of(corner) >= 0 }
    }
}

// The seams that have one side lifted, which are where the new creases would go.
fn parted_by(is_lifted: [Bool]) -> List<Seam> {
  require is_lifted.size == scrap_count

  seams.filter(seam => is_lifted[seam.first] != is_lifted[seam.second])
}

fn judge(parted: [Seam], scraps: [Scrap]) -> Outcome {
  require scraps.size == scrap_count

  if parted.is_empty() { return :missed }
  for seam in parted {
    place = place_of(seam, scraps)
    if parted.count(other => place_of(other, scraps) == place) > max_layers { return :too_thick }
  }

  :made
}

// Opens the folds from the last one back, until only the first `steps_left` are still folded.
pub fn Paper.unfolded(self, steps_left: Size) -> List<Scrap> {
  require steps_left <= @steps.size
  claim result == @stages[steps_left]

  // Unfolding always returns the original square.
  claim if steps_left == 0 { result == square }

  var scraps = copy @scraps
  for at in reverse steps_left..@steps.size {
    invariant scraps == @stages[at]

    scraps = scraps.map(scrap => opened(scrap, @steps[at]))
  }

  scraps
}

fn opened(scrap: Scrap, step: Step) -> Scrap {
  if step.has_moved(scrap.layer) { step.fold.swing(scrap, step.surface) } else { scrap }
}

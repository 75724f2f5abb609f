// Folding a sheet, and unfolding it again.
import json { Json }
import ./flap
import ./grid { Line, Point }
import ./sheet { Scrap, Seam, scrap_count, seams, square }

// A fold can bend this many layers at once, and no more.
pub const max_layers = 6

// `over` and `behind` fold the whole stack, and `flap` folds over just the top flap.
pub type Style = over | behind | flap
pub Style is Json

pub data Fold { style: Style, line: Line }
pub Fold is Json

pub fn Fold.mirrored(self) -> Fold { Fold { style: @style, line: @line.mirrored() } }

pub type Outcome = made | missed | too_thick

// What became of one fold. `surface` is the outermost layer that there was before it, on the side
// where it laid the paper down, and `creases` is empty if it was skipped.
pub data Step { fold: Fold, outcome: Outcome, surface: Int, creases: List<Seam> }

// Whether this step moved the paper that it left on this layer.
pub fn Step.has_moved(self, layer: Int) -> Bool {
  @outcome == :made and if @fold.style == :behind { layer < @surface } else { layer > @surface }
}

pub type Paper { pub readonly scraps: List<Scrap>, pub readonly steps: List<Step> }

pub fn Paper.new() -> Paper { Paper { scraps: square, steps: [] } }

pub fn folded(folds: [Fold]) -> Paper {
  var paper = Paper()
  for fold in folds { paper.fold(fold) }
  paper
}

// Makes the fold if it can be made, and records a step either way.
pub fn Paper.fold(edit self, fold: Fold) {
  is_lifted = lifted_by(fold, @scraps)
  creases = seams.filter(seam => is_lifted[seam.first] != is_lifted[seam.second])
  surface = outermost_layer(@scraps, fold.style)
  outcome = judge(creases, @scraps)
  if outcome != :made {
    @steps.push(Step { fold, outcome, surface, creases: [] })
    return
  }

  for i, edit scrap in @scraps {
    if is_lifted[i] { scrap = turned_over(scrap, fold, surface) }
  }

  @steps.push(Step { fold, outcome, surface, creases })
}

// Opens the folds from the last one back, until only the first `steps_left` are still folded.
pub fn Paper.unfolded(self, steps_left: Size) -> List<Scrap> {
  require steps_left <= @steps.size

  var scraps = copy @scraps
  for at in reverse steps_left..@steps.size {
    step = @steps[at]
    for edit scrap in scraps {
      if step.has_moved(scrap.layer) { scrap = turned_over(scrap, step.fold, step.surface) }
    }
  }

  scraps
}

// For each scrap, whether the fold would pick it up.
fn lifted_by(fold: Fold, scraps: [Scrap]) -> List<Bool> {
  if fold.style != :flap { return scraps.map(scrap => scrap.tile.is_behind(fold.line)) }
  layers = flap.layers(scraps, fold.line)
  scraps.map(scrap => scrap.tile.is_behind(fold.line) and layers.has(scrap.layer))
}

fn judge(creases: [Seam], scraps: [Scrap]) -> Outcome {
  if creases.is_empty() { return :missed }
  places = creases.map(seam => place_of(seam, scraps))
  if places.any(place => places.count(other => other == place) > max_layers) { return :too_thick }
  :made
}

// Where the ends of a seam lie on the table.
pub fn place_of(seam: Seam, scraps: [Scrap]) -> (Point, Point) {
  scraps[seam.first].tile.ends_of(seam.edge)
}

fn outermost_layer(scraps: [Scrap], style: Style) -> Int {
  layers = scraps.map(scrap => scrap.layer)
  (if style == :behind { layers.min() } else { layers.max() }) else panic("there's no paper")
}

// Swings a scrap half a turn about a hinge that lies just outside the layer `surface`. So the scrap
// that was nearest to that surface lands first, and doing this twice puts a scrap back.
fn turned_over(scrap: Scrap, fold: Fold, surface: Int) -> Scrap {
  first_free = if fold.style == :behind { surface - 1 } else { surface + 1 }
  Scrap { tile: scrap.tile.reflected(fold.line), layer: first_free + (surface - scrap.layer) }
}

// The words for folds, and for what became of them.
import ./craft { Move }
import ./fold { Fold }
import ./outline { Outline }
import ./paper { Outcome, max_layers }
import ./ruler { Length, Side }

pub fn instruction(step: Fold) -> Text {
  way = step.line.toward.words
  match step.style {
    :over => "Fold {way}"
    :behind => "Fold behind, {way}"
    :flap => "Top flap {way}"
  }
}

// Why a fold was skipped, or none if it wasn't.
pub fn trouble(outcome: Outcome) -> Text? {
  match outcome {
    :made => none
    :missed => "misses the paper"
    :too_thick => "crosses more than {max_layers} layers"
  }
}

pub fn measurement(length: Length, side: Side) -> Text { "{length.millimeters(side)} mm" }

pub fn caption(move: Move, side: Side) -> Text {
  layers = move.layers().with_noun("layer", "layers")
  "{instruction(move.fold)}. {layers}, {measurement(move.distance(), side)}."
}

pub fn extent(shape: Outline, side: Side) -> Text {
  (width, height) = (Length.of_units(shape.width()), Length.of_units(shape.height()))
  "{measurement(width, side)} wide, {measurement(height, side)} tall."
}

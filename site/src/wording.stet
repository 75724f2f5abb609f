// The words for folds, and for what became of them.
import ./fold { Fold }
import ./paper { Outcome, max_layers }

pub fn instruction(step: Fold) -> Text {
  way = step.line.toward.words
  match step.style {
    :over => "Fold {way}"
    :behind => "Fold behind, {way}"
    :flap => "Top flap {way}"
  }
}

// Why a fold was skipped, or none if it wasn't.
pub fn trouble(outcome: Outcome) -> Text? {
  match outcome {
    :made => none
    :missed => "misses the paper"
    :too_thick => "crosses more than {max_layers} layers"
  }
}

import ./grid { Heading, Line, Offset }
import ./fold { Fold, Style }

pub fn fold_at(style: Style, column: Offset, row: Offset, toward: Heading) -> Fold {
  Fold { style, line: Line { column, row, toward } }
}

// A generated fold that's near the middle of the table, so that it usually meets the paper.
pub data NearFold { style: Style, column: Near, row: Near, toward: Heading }
pub type Near = Int where -3 <= it <= 3

pub fn folds_of(near: [NearFold]) -> List<Fold> {
  near[..min(near.size, 12)].map(it => fold_at(it.style, it.column, it.row, it.toward))
}

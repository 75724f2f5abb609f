import ./creature { Creature }
import ./dye { Dye }
import ./grid { Heading, Line, Offset }
import ./fold { Fold, Style }

pub fn fold_at(style: Style, column: Offset, row: Offset, toward: Heading) -> Fold {
  Fold { style, line: Line { column, row, toward } }
}

// A founder that's folded in half.
pub fn halved(name: Str, color: Dye = :jade) -> Creature {
  Creature.by_hand(name, color, [fold_at(:over, 0, 0, :up)])
}

// A generated fold that's near the middle of the table, so that it usually meets the paper.
pub data NearFold { style: Style, column: Near, row: Near, toward: Heading }
pub type Near = Int where -3 <= it <= 3

pub fn folds_of(near: [NearFold]) -> List<Fold> {
  near[..min(near.size, 12)].map(it => fold_at(it.style, it.column, it.row, it.toward))
}

// Each of these rolls the paper up once more, which leaves seven layers down the middle.
pub fn tight_roll() -> List<Fold> { [7, 6, 5, 4, 3, 2].map(row => fold_at(:over, 0, row, :up)) }

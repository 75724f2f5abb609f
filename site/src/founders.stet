// The family that lives in a new pond.
import ./album { Album }
import ./condition { Condition }
import ./creature { Creature, Gene, Id }
import ./fold { Fold, Style }
import ./grid { Heading, Line, Offset }

pub const first_family_size = 6

// A fold straight across the body.
fn across(style: Style, row: Offset, toward: Heading) -> List<Fold> {
  [Fold { style, line: Line { column: 0, row, toward } }]
}

// A fold on the left, and then its twin on the right.
fn each_side(style: Style, column: Offset, row: Offset, toward: Heading) -> List<Fold> {
  left = Fold { style, line: Line { column, row, toward } }
  [left, left.mirrored()]
}

// They share a body plan, which helps their children to come out well. Three folds pleat the body,
// the next make the limbs, and the last trims the nose or the tail.
fn founders() -> List<Creature> {
  moss = across(:over, 0, :up)
    + across(:flap, -1, :down)
    + across(:flap, 0, :down)
    + each_side(:behind, -3, 0, :down_right)
    + each_side(:behind, -5, 2, :right)
    + across(:flap, 3, :up)
  pinch = across(:over, -1, :down)
    + across(:over, 1, :up)
    + across(:flap, -1, :down)
    + each_side(:flap, -3, 2, :up_right)
    + across(:behind, -3, :down)
  skiff = across(:behind, 0, :down)
    + across(:flap, 2, :up)
    + across(:behind, 0, :down)
    + each_side(:behind, -5, -1, :down_right)
    + each_side(:flap, -5, 1, :up)
    + across(:behind, -5, :down)
  bun = across(:behind, 1, :up)
    + across(:flap, -1, :down)
    + across(:flap, 0, :down)
    + each_side(:flap, -4, -1, :down_right)
    + each_side(:over, -5, 2, :down_right)
    + across(:flap, 5, :up)
  stilts = across(:over, 0, :down)
    + across(:behind, 1, :up)
    + across(:flap, 0, :up)
    + across(:flap, -2, :down)
    + each_side(:over, -2, -3, :down_right)
    + across(:behind, -4, :down)
  [
    Creature.by_hand("Moss", :moss, moss),
    Creature.by_hand("Pinch", :poppy, pinch),
    Creature.by_hand("Skiff", :cornflower, skiff),
    Creature.by_hand("Bun", :honey, bun),
    Creature.by_hand("Stilts", :violet, stilts),
  ]
}

// The album begins with one child, so that there's a mixed sheet to unfold straight away.
pub fn first_album() -> Album {
  var family = Album()
  for founder in founders() { _ = family.add(founder) }
  _ = family.add(first_child(family.creatures))
  family
}

fn first_child(elders: [Creature]) -> Creature {
  (pinch, stilts) = (1, 4)
  body = elders[pinch].genes[..3].map(gene => gene.handed_down(pinch))
  legs = elders[stilts].genes[4..].map(gene => gene.handed_down(stilts))
  tail = across(:flap, 3, :up).map(it => Gene { fold: it, origin: :own })
  Creature {
    name: "Pip",
    face: :tangerine,
    back: :violet,
    parents: [pinch, stilts],
    genes: body + legs + tail,
  }
}

// Most are ready to pair, but Skiff is hungry and Bun is soggy, so that there's some care to give.
pub fn first_conditions() -> Map<Id, Condition> {
  levels = [(10.0, 85.0), (25.0, 80.0), (5.0, 15.0), (80.0, 75.0), (0.0, 80.0), (15.0, 75.0)]
  var conditions = Map<Id, Condition>()
  for id, (wetness, fullness) in levels { conditions[id] = Condition { wetness, fullness } }
  conditions
}

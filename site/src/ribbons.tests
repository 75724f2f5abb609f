import ./breeding
import ./creature { Creature, Gene }
import ./fold { Fold }
import ./helpers { fold_at, halved }

fn with_newcomer(take family: Album, newcomer: Creature) -> (Album, List<Ribbon>) {
  id = family.add(newcomer) else panic("it was refused")
  (family, deserved(family, id))
}

test "neither the first family nor a creature that's folded by hand wins anything" {
  family = founders.first_album()
  expect family.creatures.size == founders.first_family_size
  for id in 0..6 { expect deserved(family, id).is_empty() }
  expect with_newcomer(family, Creature.by_hand("Raft", :jade, [fold_at(:over, 0, 7, :up)])).1
    .is_empty()
}

test "a child wins for its own shape, and for a fold that the player made" {
  raft = Creature.by_hand("Raft", :jade, [fold_at(:flap, 0, -2, :down)])
  (family, _) = with_newcomer(founders.first_album(), raft)

  // Moss's first fold and Raft's make the pleat that scores 100 for float and 85 for catch.
  genes: List<Gene> = [family.creatures[0].genes[0].handed_down(0), raft.genes[0].handed_down(6)]
  child = Creature { ..raft, parents: [0, 6], genes }
  expect with_newcomer(family, child).1 == [:firstborn, :paper_boat, :crumb_net, :heirloom]
}

// Pairs the youngest with each of a few others, and keeps a child that wins something new, or else
// the most balanced one.
test "a patient breeder can win every other ribbon from the first family" {
  set_time_limit(2m)
  var family = founders.first_album()
  var won = Set<Ribbon>()
  while won.size < 7 and family.creatures.size < 60 {
    youngest = family.creatures.size - 1
    children = [0, 2, 4, youngest - 2].flat_map(other => breeding.litter(family, youngest, other))
    best = children.max_by(child => promise(family, child, won)) else panic("there are no children")
    (grown, ribbons) = with_newcomer(family, best)
    family = grown
    for ribbon in ribbons { won.add(ribbon) }
  }

  expect Ribbon.all.filter(ribbon => not won.has(ribbon)) == [:heirloom]
}

fn promise(family: Album, child: Creature, won: Set<Ribbon>) -> (Int, Int) {
  shape = traits.measure(child.paper().scraps)
  new_ribbons = with_newcomer(family, child).1.count(ribbon => not won.has(ribbon))
  (new_ribbons, Talent.all.map(talent => shape.score(talent)).min() else 0)
}

// Each part names a parent, and the place of a fold in that parent's list.
fn child_from(family: Album, parts: [(Id, Int)]) -> Creature {
  genes = parts.map(((parent, at)) => family.creatures[parent].genes[at].handed_down(parent))
  first = parts[0].0
  second = parts.first_where(it => it.0 != first)?.0 else panic("it has one parent")
  Creature { name: "Kid", face: :moss, back: :jade, parents: [first, second], genes }
}

test "Heirloom needs a crease that the player made, and not just a fold in the list" {
  (moss, ray) = (0, 6)
  (family, _) = with_newcomer(founders.first_album(), halved("Ray"))

  // Moss's first fold is the same as Ray's, so whichever comes second misses.
  expect not with_newcomer(family, child_from(family, [(moss, 0), (ray, 0), (moss, 1)])).1
    .has(:heirloom)
  expect with_newcomer(family, child_from(family, [(ray, 0), (moss, 1)])).1.has(:heirloom)
}

// Adds a founder for each fold, and breeds them all into one list. Gives the album before the last
// child joins it, and that child.
fn one_author_each(folds: [Fold]) -> (Album, Creature) {
  var family = founders.first_album()
  var line = Creature.by_hand("Kid", :jade, folds[..1])
  for next in folds[1..] {
    mother = family.add(line) else panic("it was refused")
    father = family.add(Creature.by_hand("Kid", :jade, [next])) else panic("it was refused")
    line = child_from(family, List.filled_by(line.genes.size, at => (mother, at)) + [(father, 0)])
  }

  (family, line)
}

test "Patchwork needs creases by five creatures, and not just their folds in the list" {
  for (rows, wins) in [([7, 6, 6, 5, 4], false), ([7, 6, 5, 4, 3], true)] {
    (family, child) = one_author_each(rows.map(row => fold_at(:over, 0, row, :up)))
    expect with_newcomer(family, child).1.has(:patchwork) == wins
  }
}

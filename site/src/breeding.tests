import ./fold { Fold, Style }
import ./founders { first_album }
import ./grid { Heading }
import ./helpers { NearFold, fold_at, folds_of }
import ./stage

type Founder = Int where 0 <= it <= 5

fn is_symmetrical(child: Creature) -> Bool { traits.measure(child.paper().scraps).lean == 0 }

test "a pair has the same litter whichever of them asks" (first: Founder, second: Founder) {
  if first == second { return }
  expect litter(first_album(), first, second) == litter(first_album(), second, first)
}

// The parents whose folds have left no line on the opened square.
fn unseen_parents(child: Creature) -> List<Id> {
  givers = stage.crease_pattern(child.paper()).filter_map(it => child.genes[it.step].parent())
  child.parents.filter(parent => not givers.has(parent))
}

test "each of the first family's children has a crease from both parents" {
  for second in 0..6 {
    for first in 0..second {
      expect litter(first_album(), first, second).all(child => unseen_parents(child).is_empty())
    }
  }
}

// Folds the paper in half along a line through its middle, and so leaves many later folds nothing
// to cross.
data Halving { style: Style, toward: Axis }
type Axis = Heading where not it.is_diagonal()
type Halvings = List<Halving> where 1 <= it.size <= 3

// Tries every start, stretch and end.
fn good_mixes(elders: [Creature], mother: Id, father: Id) -> Set<Genes> {
  (mothers, fathers) = (elders[mother].genes, elders[father].genes)
  var found = Set<Genes>()
  for start in 1..=mothers.size {
    for rest in start..=mothers.size {
      for to in 1..=fathers.size {
        for from in 0..to {
          genes = mothers[..start].map(gene => gene.handed_down(mother))
            + fathers[from..to].map(gene => gene.handed_down(father))
            + mothers[rest..].map(gene => gene.handed_down(mother))
          mix = Creature { ..elders[mother], parents: [mother, father], genes }
          if unseen_parents(mix).is_empty() { found.add(genes) }
        }
      }
    }
  }

  found
}

fn litter_of(lists: [List<Fold>]) -> (Album, List<Creature>) {
  var family = Album()
  for folds in lists { _ = family.add(Creature.by_hand("Elder", :moss, folds)) }
  (family, litter(family, 0, 1))
}

test "a child lacks a parent's crease only if too few mixes have both, and then it comes last" (
  first: Halvings,
  second: Halvings,
) {
  set_time_limit(2m)
  (family, born) =
    litter_of([first, second].map(list => list.map(it => fold_at(it.style, 0, 0, it.toward))))
  expect Set.of(born.map(child => child.genes)).size == 3
  good = born.count(child => unseen_parents(child).is_empty())
  expect born[..good].all(child => unseen_parents(child).is_empty())
  if good < 3 {
    expect good >= good_mixes(family.creatures, 0, 1).size + good_mixes(family.creatures, 1, 0).size
  }
}

test "mixes that chance would never try are found, before any child that lacks a crease" {
  half = fold_at(:over, 0, 0, :up)

  // Each one's second fold misses once the other has begun, but their first folds cross.
  crossing: List<List<Fold>> = [
    [half, fold_at(:over, 5, 0, :left)],
    [fold_at(:over, 0, 0, :left), fold_at(:over, 0, 5, :up)],
  ]
  expect litter_of(crossing).1.map(child => unseen_parents(child).size) == [0, 0, 0]

  // `half` only meets the paper once both of the other's folds are made.
  rolled: List<Fold> = [fold_at(:over, 0, 0, :down), fold_at(:over, 0, 2, :up)]
  born = litter_of([[half], rolled]).1
  expect born.map(child => unseen_parents(child).size) == [0, 1, 1]
  expect born[0].genes.map(gene => gene.fold) == rolled + [half]
}

test "the first family's children differ from each other, and most are symmetrical" {
  family = first_album()
  var children = List<Creature>()
  for second in 0..6 {
    for first in 0..second {
      born = litter(family, first, second)
      expect Set.of(born.map(child => traits.measure(child.paper().scraps))).size == 3
      children.extend(born)
    }
  }

  expect children.count(is_symmetrical) > children.size * 2 / 3
  expect children.count(child => child.folds_from(none) > 0) > children.size / 4
}

test "a child has its father's color on its back, and usually its mother's on its face" {
  elders = first_album().creatures
  var rng = random.new(1)
  children = List.filled_by(100, _ => breed(elders, 0, 1, edit rng))
  expect children.all(
    child => child.parents == [0, 1] and child.back == :poppy and child.face != :poppy
  )
  expect 55 <= children.count(child => child.face == :moss) <= 85
}

test "a pair's litter changes when someone joins the album" {
  var family = first_album()
  before = litter(family, 0, 1)
  expect family.add(Creature { ..family.creatures[2], name: "Twin" }) == 6
  expect litter(family, 0, 1) != before
}

test "the first family's litters have limbs, and skip at most a third of their folds" {
  for second in 0..6 {
    for first in 0..second {
      for child in litter(first_album(), first, second) {
        expect traits.measure(child.paper().scraps).nooks >= 16
        expect 3 * child.paper().steps.count(step => step.outcome != :made) <= child.genes.size
      }
    }
  }
}

test "a mix doesn't part a fold from its twin" (seed: u8) {
  // Each of these has its twins side by side, and no other fold that's off the middle.
  (moss, stilts) = (first_album().creatures[0], first_album().creatures[4])
  var rng = random.new(seed)
  for (mother, father) in [(moss, stilts), (stilts, moss)] {
    folds = random_mix(mother.genes, father.genes, edit rng).map(gene => gene.fold)
    expect folds.all(it => folds.has(it.mirrored()))
  }
}

test "any two lists can be mixed, however short or long" (
  mothers: List<NearFold>,
  fathers: List<NearFold>,
  seed: u8,
) {
  if mothers.is_empty() or fathers.is_empty() { return }
  elders = [mothers, fathers].map(near => Creature.by_hand("Elder", :moss, folds_of(near)))
  var rng = random.new(seed)
  child = breed(elders, 0, 1, edit rng)
  expect is_descended(child, elders)
  expect child.folds_from(0) > 0 and child.folds_from(1) > 0

  // The father's folds come in one stretch, and each parent's stay in their order.
  givers = child.genes.filter_map(gene => gene.parent())
  from = givers.find(1) else panic("it has none of his")
  expect givers[from..from + child.folds_from(1)].all(giver => giver == 1)
  for id, elder in elders {
    taken = child.genes.filter(gene => gene.parent() == id)
    expect is_in_order_of(taken, elder.genes.map(gene => gene.handed_down(id)))
  }
}

fn is_in_order_of(taken: [Gene], all: [Gene]) -> Bool {
  first = taken.first() else return true
  at = all.find(first) else return false
  is_in_order_of(taken[1..], all[at + 1..])
}

test "a line can be bred for forty generations" {
  var family = first_album()
  for round in 0..40 {
    youngest = family.creatures.size - 1
    expect family.add(litter(family, youngest, youngest - 1 - round % 5)[round % 3]) == youngest + 1
  }

  expect family.generations().last() == 42

  expect family.creatures.all(member => unseen_parents(member).is_empty())

  // It hasn't dwindled into wads of one color.
  latest = family.creatures[36..]
  expect latest.count(it => traits.measure(it.paper().scraps).nooks > 0) >= 8
  expect Set.of(latest.map(it => it.face)).size >= 4
}

// Mixes the folding lists of two parents.
//
// Parents that are called `first` and `second` can be swapped, and it makes no difference. A mother
// and a father can't: a mix is a start of her list, a stretch of his and then an end of hers.
import random { Rng }
import ./album { Album, is_descended, takes_after }
import ./creature { Creature, Gene, Genes, Id, has_crease_from, max_genes }
import ./dye { Dye }
import ./mutation
import ./traits { Traits }

pub const litter_size = 3

// How many children a search draws, at most, to find a litter that's worth choosing from, and how
// many to find one whose shapes at least differ.
const choosy_draws = 40
const max_draws = 200

const least_nooks = 16

// The dice go by the order of the two ids, so a couple has the lower one first, whoever asked.
data Couple { first: Id, second: Id } where first < second

// Each couple rolls its own dice. No two have the same number, since `first` is less than the gap
// from one sum's square to the next. Any other numbering would change every litter.
fn Couple.number(self) -> Int { (@first + @second).pow(2) + @first }

// The same pair has the same litter until the album grows, so backing out and asking again doesn't
// roll the dice afresh. The children have no names yet.
pub fn litter(family: Album, first: Id, second: Id) -> List<Creature> {
  require first < family.creatures.size and second < family.creatures.size and first != second
  claim result.size == litter_size
  claim every child in result { is_child_of(child, family.creatures, first, second) }
  claim every child in result { has_family_colors(child, family.creatures) }
  claim result.all_distinct(child => child.genes)

  // A child that lacks a parent's crease comes last, and never in place of a mix that has both.
  claim every at, child in result {
    if not shows_both(child.genes, first, second) {
      (every later in at..result.size { not shows_both(result[later].genes, first, second) })
        and has_every_good_mix(result, family.creatures, first, second)
        and has_every_good_mix(result, family.creatures, second, first)
    }
  }

  elders = family.creatures
  couple = Couple { first: min(first, second), second: max(first, second) }
  var rng = random.stream(elders.size, couple.number())
  var shapes = Shapes(elders, couple)
  var children = draw_favorites(elders, couple, edit shapes, edit rng)
  if children.size == litter_size { return children }

  // Chance can overlook the few mixes that have a crease from each parent, so all are tried.
  add_good_mixes(edit children, elders, mother: couple.first, father: couple.second, edit rng)
  add_good_mixes(edit children, elders, mother: couple.second, father: couple.first, edit rng)
  if children.size == litter_size { return children }

  fill_with_others(edit children, elders, couple, edit shapes, edit rng)
  children
}

// Draws children at random, and keeps the favored ones that have a crease from each parent. There
// may be too few for a litter.
fn draw_favorites(
  elders: [Creature],
  couple: Couple,
  edit shapes: Shapes,
  edit rng: Rng,
) -> List<Creature> {
  require couple.second < elders.size
  claim result.size <= litter_size and are_siblings(result, elders, couple.first, couple.second)
  claim every child in result { shows_both(child.genes, couple.first, couple.second) }

  var children = List<Creature>()
  for draw in 1..=max_draws {
    child = breed_either_way(elders, couple, edit rng)
    if is_new(child.genes, children)
        and shows_both(child.genes, couple.first, couple.second)
        and shapes.favor(child, is_choosy: draw <= choosy_draws) {
      children.push(child)
      if children.size == litter_size { return children }
    }
  }

  children
}

// Adds the mixes that have a crease from each parent, until the litter is full.
fn add_good_mixes(
  edit children: List<Creature>,
  elders: [Creature],
  mother: Id,
  father: Id,
  edit rng: Rng,
) {
  require mother < elders.size and father < elders.size and mother != father
  proved require children.size <= litter_size and are_siblings(children, elders, mother, father)
  claim children.size <= litter_size and are_siblings(children, elders, mother, father)
  claim every child in old children { children.has(child) }
  claim every child in children {
    (old children).has(child) or shows_both(child.genes, mother, father)
  }

  claim children.size >= old children.size
  claim children.size == litter_size or has_every_good_mix(children, elders, mother, father)

  (mothers, fathers) = (legacy(elders, mother), legacy(elders, father))
  mixes = every_mix(mothers, fathers)
  for at, genes in mixes {
    invariant every mix in mixes[..at] {
      if shows_both(mix, mother, father) {
        any child in children { child.genes == mix }
      }
    }

    if children.size == litter_size { return }
    if is_new(genes, children) and shows_both(genes, mother, father) {
      children.push(child_of(elders, mother, father, genes, edit rng))
    }
  }
}

// Fills the room that's left with children that may lack a parent's crease, and puts those last.
// Any two lists have many mutations, so enough soon differ.
fn fill_with_others(
  edit children: List<Creature>,
  elders: [Creature],
  couple: Couple,
  edit shapes: Shapes,
  edit rng: Rng,
) {
  require couple.second < elders.size
  proved require children.size <= litter_size
  proved require are_siblings(children, elders, couple.first, couple.second)
  claim children.size == litter_size and are_siblings(children, elders, couple.first, couple.second)
  claim every child in old children { children.has(child) }
  claim every at, child in children {
    shows_both(child.genes, couple.first, couple.second) or every later in at..children.size {
      not shows_both(children[later].genes, couple.first, couple.second)
    }
  }

  var draw = 0
  while children.size < litter_size {
    invariant children.size <= litter_size
    invariant are_siblings(children, elders, couple.first, couple.second)
    invariant every child in old children { children.has(child) }

    child = breed_either_way(elders, couple, edit rng)
    draw += 1
    if is_new(child.genes, children)
        and (draw > max_draws or shapes.favor(child, is_choosy: draw <= choosy_draws)) {
      children.push(child)
    }
  }

  children.sort_by(child => not shows_both(child.genes, couple.first, couple.second))
}

spec fn are_siblings(children: [Creature], elders: [Creature], first: Id, second: Id) -> Bool {
  children.all_distinct(child => child.genes) and every child in children {
    is_child_of(child, elders, first, second) and has_family_colors(child, elders)
  }
}

fn is_new(genes: [Gene], siblings: [Creature]) -> Bool {
  siblings.all(sibling => sibling.genes != genes)
}

// The parents' shapes, and those of the children that have been favored so far.
type Shapes { parents: List<Traits>, favored: List<Traits> = [] }

fn Shapes.new(elders: [Creature], couple: Couple) -> Shapes {
  ids = [couple.first, couple.second]
  Shapes { parents: ids.map(parent => traits.measure(elders[parent].paper().scraps)) }
}

// Returns whether a child is worth showing, and if so notes its shape. That has to be unlike its
// siblings'. A choosy search also wants most of its folds to work, something like limbs, and a
// shape unlike its parents'. Without this, a line soon dwindles into wads of paper.
fn Shapes.favor(edit self, child: Creature, is_choosy: Bool) -> Bool {
  folded = child.paper()
  shape = traits.measure(folded.scraps)
  skipped = folded.steps.count(step => step.outcome != :made)
  stands_out =
    3 * skipped <= folded.steps.size and shape.nooks >= least_nooks and not @parents.has(shape)
  if @favored.has(shape) or (is_choosy and not stands_out) { return false }
  @favored.push(shape)
  true
}

// The album will take this child, and it has at least one fold from each of these parents.
pub spec fn is_child_of(child: Creature, elders: [Creature], first: Id, second: Id) -> Bool {
  is_descended(child, elders)
    and (child.parents == [first, second] or child.parents == [second, first])
    and takes_after(child.genes, first)
    and takes_after(child.genes, second)
}

// Whether this list leaves a crease from each of these parents.
pub fn shows_both(genes: Genes, first: Id, second: Id) -> Bool {
  claim result == (has_crease_from(genes, first) and has_crease_from(genes, second))
  claim if result { takes_after(genes, first) and takes_after(genes, second) }

  creased = creature.made(genes)
  takes_after(creased, first) and takes_after(creased, second)
}

// Each mix of the mother's list with the father's that leaves a crease from both is here.
pub spec fn has_every_good_mix(
  children: [Creature],
  elders: [Creature],
  mother: Id,
  father: Id,
) -> Bool {
  mothers = elders[mother].genes.map(gene => gene.handed_down(mother))
  fathers = elders[father].genes.map(gene => gene.handed_down(father))
  every mix: Genes {
    if is_mix(mix, mothers, fathers) and shows_both(mix, mother, father) {
      any child in children { child.genes == mix }
    }
  }
}

// A child names its mother and then its father. His color is on the child's back, and never on its
// face.
pub spec fn has_family_colors(child: Creature, elders: [Creature]) -> Bool {
  child.parents is [_, father]
    and father < elders.size
    and child.back == elders[father].face
    and child.face != child.back
}

// Tosses a coin for which is the mother.
fn breed_either_way(elders: [Creature], couple: Couple, edit rng: Rng) -> Creature {
  require couple.second < elders.size
  claim is_child_of(result, elders, couple.first, couple.second)
  claim has_family_colors(result, elders)

  Couple { first, second } = couple
  (mother, father) = if rng.chance(0.5) { (first, second) } else { (second, first) }
  breed(elders, mother, father, edit rng)
}

fn breed(elders: [Creature], mother: Id, father: Id, edit rng: Rng) -> Creature {
  require mother < elders.size and father < elders.size and mother != father
  claim is_child_of(result, elders, mother, father) and has_family_colors(result, elders)

  mixed = random_mix(legacy(elders, mother), legacy(elders, father), edit rng)
  mutated = mutation.mutate(mixed, edit rng)
  is_kept = rng.chance(0.6) and takes_after(mutated, mother) and takes_after(mutated, father)
  child_of(elders, mother, father, if is_kept { mutated } else { mixed }, edit rng)
}

// A parent's list, as its children get it.
fn legacy(elders: [Creature], parent: Id) -> List<Gene> {
  elders[parent].genes.map(gene => gene.handed_down(parent))
}

fn child_of(elders: [Creature], mother: Id, father: Id, genes: Genes, edit rng: Rng) -> Creature {
  require mother < elders.size and father < elders.size and mother != father
  proved require takes_after(genes, mother) and takes_after(genes, father)
  proved require every gene in genes {
    gene.origin == :own or legacy(elders, mother).has(gene) or legacy(elders, father).has(gene)
  }

  claim result.genes == genes
  claim is_child_of(result, elders, mother, father) and has_family_colors(result, elders)

  Creature {
    name: "",
    face: face_for(elders[mother].face, elders[father].face, edit rng),
    back: elders[father].face,
    parents: [mother, father],
    genes,
  }
}

// The back of a child's paper is its father's color, and the face is usually its mother's. If those
// are the same it gets a new one, or else the whole pond would end up in a single color.
fn face_for(mothers: Dye, fathers: Dye, edit rng: Rng) -> Dye {
  if mothers != fathers and rng.chance(0.7) { return mothers }
  others = Dye.all.filter(color => color != mothers and color != fathers)
  others[rng.below(others.size)]
}

// Takes the start of the mother's list, then a stretch of the father's, and then whatever the
// mother has beyond that. The cuts avoid parting a fold from its twin.
fn random_mix(mothers: [Gene], fathers: [Gene], edit rng: Rng) -> Genes {
  require not mothers.is_empty() and not fathers.is_empty()
  claim every gene in result { mothers.has(gene) or fathers.has(gene) }
  claim result.has(mothers[0])
  claim any gene in result { fathers.has(gene) }
  claim is_mix(result, mothers, fathers)

  longest_start = min(min(mothers.size, fathers.size), max_genes - 2)
  start_size = mutation.cut_after(mothers, rng.between(1, longest_start))
  from = mutation.cut_before(fathers, min(start_size, fathers.size - 1))
  to = mutation.cut_after(fathers, rng.between(from + 1, fathers.size))
  rest = mutation.cut_after(mothers, min(max(to, start_size), mothers.size))
  mix_at(mothers, fathers, start_size, from, to, rest)
}

fn mix_at(
  mothers: [Gene],
  fathers: [Gene],
  start: Size,
  from: Size,
  to: Size,
  rest: Size,
) -> Genes {
  require 1 <= start <= rest <= mothers.size and from < to <= fathers.size
  claim result == first_twelve(mothers[..start] + fathers[from..to] + mothers[rest..])

  genes = mothers[..start] + fathers[from..to] + mothers[rest..]
  genes[..min(genes.size, max_genes)]
}

// Every way to cut the two lists, even those that `random_mix` never takes.
fn every_mix(mothers: [Gene], fathers: [Gene]) -> List<Genes> {
  claim every genes in result {
    every gene in genes { mothers.has(gene) or fathers.has(gene) }
  }

  claim every genes: Genes {
    if is_mix(genes, mothers, fathers) { result.has(genes) }
  }

  stretches = ordered_pairs(0, fathers.size).filter(((from, to)) => from < to)
  ends = ordered_pairs(1, mothers.size)
  var found = List<Genes>()
  for at, (start, rest) in ends {
    invariant every (kept, resumed) in ends[..at] {
      every (from, to) in stretches {
        any genes in found {
          genes == first_twelve(mothers[..kept] + fathers[from..to] + mothers[resumed..])
        }
      }
    }

    for (from, to) in stretches { found.push(mix_at(mothers, fathers, start, from, to, rest)) }
  }

  found
}

fn ordered_pairs(low: Size, high: Size) -> List<(Size, Size)> {
  claim every (a, b) in result { low <= a <= b <= high }
  claim every a in low..=high {
    every b in a..=high { result.has((a, b)) }
  }

  var found = List<(Size, Size)>()
  for a in low..=high {
    invariant every earlier in low..a {
      every b in earlier..=high { found.has((earlier, b)) }
    }

    found.extend(List.filled_by(high - a + 1, gap => (a, a + gap)))
  }

  found
}

// A start of one list, a stretch of the other and an end of the first, cut short at twelve folds.
spec fn is_mix(genes: [Gene], mothers: [Gene], fathers: [Gene]) -> Bool {
  any start in 1..=mothers.size {
    any rest in start..=mothers.size {
      any to in 1..=fathers.size {
        any from in 0..to {
          genes == first_twelve(mothers[..start] + fathers[from..to] + mothers[rest..])
        }
      }
    }
  }
}

spec fn first_twelve(genes: [Gene]) -> [Gene] { genes[..min(genes.size, 12)] }

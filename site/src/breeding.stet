// Mixes the folding lists of two parents.
import random { Rng }
import ./album { Album, is_descended, takes_after }
import ./creature { Creature, Gene, Genes, Id, max_genes }
import ./dye { Dye }
import ./mutation
import ./traits { Traits }

pub const litter_size = 3

// How many children are tried, at most, to find a litter that's worth choosing from.
const max_tries = 40

const least_nooks = 16

// The same pair has the same litter until the album grows, so backing out and asking again doesn't
// roll the dice afresh. The children have no names yet.
pub fn litter(family: Album, first: Id, second: Id) -> List<Creature> {
  require first < family.creatures.size and second < family.creatures.size and first != second
  claim result.size == litter_size
  claim every child in result { is_child_of(child, family.creatures, first, second) }
  claim every child in result { has_family_colors(child, family.creatures) }
  claim result.all_distinct(child => child.genes)

  // A child that lacks a parent's crease comes last, and only when no mix that has both is left
  // out.
  claim every at, child in result {
    if not shows_both(child, first, second) {
      (every later in at..result.size { not shows_both(result[later], first, second) })
        and has_every_good_mix(result, family.creatures, first, second)
        and has_every_good_mix(result, family.creatures, second, first)
    }
  }

  var rng = random.stream(family.creatures.size, (first + second).pow(2) + min(first, second))
  var seen = [first, second].map(parent => traits.measure(family.creatures[parent].paper().scraps))
  var children = List<Creature>()
  var tries = 0
  while children.size < litter_size {
    (mother, father) = if rng.chance(0.5) {
      (min(first, second), max(first, second))
    } else {
      (max(first, second), min(first, second))
    }

    child = breed(family.creatures, mother, father, edit rng)
    tries += 1
    if tries > max_tries or stands_out(child, edit seen) { children.push(child) }
  }

  children
}

// A child is worth showing if most of its folds work, it has something like limbs, and its shape is
// unlike its parents' and its siblings'. Without this, a line soon dwindles into wads of paper.
fn stands_out(child: Creature, edit seen: List<Traits>) -> Bool {
  folded = child.paper()
  shape = traits.measure(folded.scraps)
  skipped = folded.steps.count(step => step.outcome != :made)
  if 3 * skipped > folded.steps.size or shape.nooks < least_nooks or seen.has(shape) {
    return false
  }

  seen.push(shape)
  true
}

// The album will take this child, and it has at least one fold from each of these parents.
pub spec fn is_child_of(child: Creature, elders: [Creature], first: Id, second: Id) -> Bool {
  is_descended(child, elders)
    and (child.parents == [first, second] or child.parents == [second, first])
    and takes_after(child.genes, first)
    and takes_after(child.genes, second)
}

pub spec fn shows_both(child: Creature, first: Id, second: Id) -> Bool {
  child.has_crease_from(first) and child.has_crease_from(second)
}

// Each way to splice the father's list into the mother's that leaves a crease from both is here.
pub spec fn has_every_good_mix(
  children: [Creature],
  elders: [Creature],
  mother: Id,
  father: Id,
) -> Bool {
  mothers = elders[mother].genes.map(gene => gene.handed_down(mother))
  fathers = elders[father].genes.map(gene => gene.handed_down(father))
  every mix: Creature {
    if is_spliced(mix.genes, mothers, fathers) and shows_both(mix, mother, father) {
      any child in children { child.genes == mix.genes }
    }
  }
}

// The second parent is the father. His color is on the child's back, and never on its face.
pub spec fn has_family_colors(child: Creature, elders: [Creature]) -> Bool {
  child.parents is [_, father]
    and father < elders.size
    and child.back == elders[father].face
    and child.face != child.back
}

fn breed(elders: [Creature], mother: Id, father: Id, edit rng: Rng) -> Creature {
  require mother < elders.size and father < elders.size and mother != father
  claim is_child_of(result, elders, mother, father) and has_family_colors(result, elders)

  mixed = splice(
    elders[mother].genes.map(gene => gene.handed_down(mother)),
    elders[father].genes.map(gene => gene.handed_down(father)),
    edit rng,
  )
  mutated = mutation.mutate(mixed, edit rng)
  is_kept = rng.chance(0.6) and takes_after(mutated, mother) and takes_after(mutated, father)
  Creature {
    name: "",
    face: face_for(elders[mother].face, elders[father].face, edit rng),
    back: elders[father].face,
    parents: [mother, father],
    genes: if is_kept { mutated } else { mixed },
  }
}

// The back of a child's paper is its father's color, and the face is usually its mother's. If those
// are the same it gets a new one, or else the whole pond would end up in a single color.
fn face_for(mothers: Dye, fathers: Dye, edit rng: Rng) -> Dye {
  if mothers != fathers and rng.chance(0.7) { return mothers }
  others = Dye.all.filter(color => color != mothers and color != fathers)
  others[rng.below(others.size)]
}

// Takes the start of the mother's list, then a stretch of the father's, and then whatever the
// mother has beyond that. The cuts avoid parting a fold from its twin.
fn splice(mothers: [Gene], fathers: [Gene], edit rng: Rng) -> Genes {
  require not mothers.is_empty() and not fathers.is_empty()
  claim every gene in result { mothers.has(gene) or fathers.has(gene) }
  claim result.has(mothers[0])
  claim any gene in result { fathers.has(gene) }
  claim is_spliced(result, mothers, fathers)

  longest_start = min(min(mothers.size, fathers.size), max_genes - 2)
  start_size = mutation.cut_after(mothers, rng.between(1, longest_start))
  from = mutation.cut_before(fathers, min(start_size, fathers.size - 1))
  to = mutation.cut_after(fathers, rng.between(from + 1, fathers.size))
  rest = mutation.cut_after(mothers, min(max(to, start_size), mothers.size))
  genes = mothers[..start_size] + fathers[from..to] + mothers[rest..]
  prove genes[..min(genes.size, max_genes)]
    == first_twelve(mothers[..start_size] + fathers[from..to] + mothers[rest..])
  genes[..min(genes.size, max_genes)]
}

// A start of one list, a stretch of the other and an end of the first, cut short at twelve folds.
spec fn is_spliced(genes: [Gene], mothers: [Gene], fathers: [Gene]) -> Bool {
  any start in 1..=mothers.size {
    any rest in start..=mothers.size {
      any to in 1..=fathers.size {
        any from in 0..to {
          genes == first_twelve(mothers[..start] + fathers[from..to] + mothers[rest..])
        }
      }
    }
  }
}

spec fn first_twelve(genes: [Gene]) -> [Gene] { genes[..min(genes.size, 12)] }

// Every creature that there has ever been, so that any fold can be traced to the one who made it.
import json { Json }
import ./creature { Creature, Gene, Id }
import ./dye { Dye, dye_count }

pub type Album { pub readonly creatures: List<Creature> = [] }
  // allow(slow-guard): the inner loops are over a creature's genes, and it has at most 12.
  claim every id, member in @creatures { is_descended(member, @creatures[..id]) }

pub Album is Json

// The creature has no parents or two, who came before it. It has a fold from each, and each
// inherited fold really is one of theirs.
pub fn is_descended(child: Creature, elders: [Creature]) -> Bool {
  (child.parents.is_empty() or is_couple(child.parents))
    and child.parents.all(parent => parent < elders.size and takes_after(child.genes, parent))
    and child.genes.all(gene => is_traced(gene, child.parents, elders))
}

fn is_couple(parents: [Id]) -> Bool { parents.size == 2 and parents[0] != parents[1] }

pub fn takes_after(genes: [Gene], parent: Id) -> Bool { genes.any(gene => gene.parent() == parent) }

fn is_traced(gene: Gene, parents: [Id], elders: [Creature]) -> Bool {
  parent = gene.parent() else return true
  parents.has(parent)
    and parent < elders.size
    and elders[parent].genes.any(theirs => theirs.handed_down(parent) == gene)
}

pub fn Album.new() -> Album { Album {} }

// Gives none if the newcomer's folds can't be traced to its parents here.
pub fn Album.add(edit self, newcomer: Creature) -> Id? {
  claim if is_descended(newcomer, old @creatures) {
    @creatures == old @creatures + [newcomer] and result == old @creatures.size
  } else {
    @creatures == old @creatures and result is none
  }

  if not is_descended(newcomer, @creatures) { return none }
  @creatures.push(newcomer)
  @creatures.size - 1
}

// Each creature's generation, by its id. One that was folded by hand is of the first.
pub fn Album.generations(self) -> List<Int> {
  claim result.size == @creatures.size
  claim every id, member in @creatures {
    result[id]
      == if member.parents.is_empty() {
        1
      } else {
        1 + max(result[member.parents[0]], result[member.parents[1]])
      }
  }

  var found = List<Int>()
  for member in @creatures {
    found.push(1 + (member.parents.map(parent => found[parent]).max() else 0))
  }

  found
}

// Those who introduced this creature's folds, in the order in which its list first uses them.
pub fn Album.authors(self, id: Id) -> List<Id> {
  require id < @creatures.size
  claim every gene in @creatures[id].genes { result.has(gene.author(id)) }
  claim every author in result { @has_fold_by(id, author) }
  claim result.all_distinct(author => author)

  var found = List<Id>()
  for gene in @creatures[id].genes {
    if not found.has(gene.author(id)) { found.push(gene.author(id)) }
  }

  found
}

pub spec fn Album.has_fold_by(self, id: Id, author: Id) -> Bool {
  any gene in @creatures[id].genes { gene.author(id) == author }
}

// Those of its authors who have a fold that's made, and so a crease in its paper.
pub fn Album.crease_authors(self, id: Id) -> List<Id> {
  require id < @creatures.size
  claim every author: Id { result.has(author) == @has_crease_by(id, author) }
  claim result.all_distinct(author => author)

  creased = creature.made(@creatures[id].genes)

  // Without this step, the proof needs a long search.
  prove every gene in creased { @has_crease_by(id, gene.author(id)) }
  @authors(id).filter(author => creased.any(gene => gene.author(id) == author))
}

pub spec fn Album.has_crease_by(self, id: Id, author: Id) -> Bool {
  any at, step in @creatures[id].paper().steps {
    @creatures[id].genes[at].author(id) == author and not step.creases.is_empty()
  }
}

// The color of each author's creases in this creature. An author gets the color of its own paper,
// unless an older one has that already.
pub fn Album.inks(self, id: Id) -> Map<Id, Dye> {
  require id < @creatures.size
  claim every author: Id { result.has(author) == @has_fold_by(id, author) }
  claim every author, ink in result {
    ink == @creatures[author].face or any elder, _ in result {
      elder < author and @creatures[elder].face == @creatures[author].face
    }
  }

  // A color never stands for two creatures.
  claim every author, ink in result {
    every other, others_ink in result { author == other or ink != others_ink }
  }

  authors = @authors(id).sorted()
  inks = without_repeats(authors.map(author => @creatures[author].face))
  var by_author = Map<Id, Dye>()
  for at, author in authors {
    invariant every known, ink in by_author {
      any earlier in 0..at { authors[earlier] == known and inks[earlier] == ink }
    }

    by_author[author] = inks[at]
  }

  by_author
}

// The color of each step's creases, which is the one that `inks` gives that fold's author.
pub fn Album.step_inks(self, id: Id) -> List<Dye> {
  require id < @creatures.size
  claim result.size == @creatures[id].genes.size
  claim every at, gene in @creatures[id].genes { @inks(id).get(gene.author(id)) == result[at] }

  inks = @inks(id)
  @creatures[id].genes.map(gene => inks[gene.author(id)])
}

// Replaces each repeat of a color by the unused one that's least like any of the others.
fn without_repeats(wanted: [Dye]) -> List<Dye> {
  require wanted.size <= dye_count
  claim result.size == wanted.size
  claim every later in 0..result.size { not result[..later].has(result[later]) }
  claim every at, color in wanted { result[at] == color or wanted[..at].has(color) }

  var chosen = List<Dye>()
  for at, color in wanted {
    invariant every earlier in 0..at { chosen.has(wanted[earlier]) }

    // A replacement is never a color that a later author wants.
    invariant every earlier, ink in chosen {
      ink == wanted[earlier] or (wanted[..earlier].has(wanted[earlier]) and not wanted.has(ink))
    }

    proof some_dye_is_left(chosen + wanted[at + 1..])
    chosen.push(if chosen.has(color) { replacement(wanted, chosen) } else { color })
  }

  chosen
}

fn replacement(wanted: [Dye], chosen: [Dye]) -> Dye {
  proved require any color in Dye.all { not wanted.has(color) and not chosen.has(color) }
  claim not wanted.has(result) and not chosen.has(result)

  spare = Dye.all.filter(it => not chosen.has(it))
  spare.max_by(it => min(distance_from(it, wanted), distance_from(it, chosen)))
    else panic("every color is in use")
}

proof fn some_dye_is_left(used: [Dye]) {
  require used.size < dye_count
  claim any color in Dye.all { not used.has(color) }

  if every color in Dye.all { used.has(color) } { pigeonhole(Dye.all, color => color, used) }
}

// How far round the color wheel the nearest of the others is.
fn distance_from(color: Dye, others: [Dye]) -> Int {
  claim result >= 0 and (result == 0) == others.has(color)

  gaps = others.map(other => (color.hue - other.hue).abs())
  gaps.map(gap => min(gap, 360 - gap)).min() else 180
}

spec fn Album.is_ancestor(self, elder: Id, of: Id) -> Bool {
  decreases of

  of < @creatures.size and any parent in @creatures[of].parents {
    parent < of and (parent == elder or @is_ancestor(elder, parent))
  }
}

// Nobody is called the child of a creature that gave it nothing, or of one creature twice over.
pub proof fn child_has_a_fold_from_each_parent(album: Album, id: Id) {
  require id < album.creatures.size

  spec child = album.creatures[id]
  claim child.parents.is_empty() or child.parents.size == 2 and child.parents[0] != child.parents[1]
  claim every parent in child.parents {
    parent < id and any gene in child.genes {
      gene.origin is :inherited(giver, _)
        and giver == parent
        and album.creatures[parent].genes.any(theirs => theirs.fold == gene.fold)
    }
  }
}

// A crease is never credited to the wrong creature. Its author is the carrier or an ancestor, who
// has that very fold and didn't inherit it.
pub proof fn author_introduced_it(album: Album, carrier: Id, gene: Gene) {
  require carrier < album.creatures.size and album.creatures[carrier].genes.has(gene)
  decreases carrier
  claim gene.author(carrier) == carrier or album.is_ancestor(gene.author(carrier), carrier)
  claim gene.author(carrier) <= carrier
  claim album.creatures[gene.author(carrier)].genes.has(Gene { fold: gene.fold, origin: :own })

  parent = gene.parent() else return
  if album.creatures[parent].genes.first_where(it => it.handed_down(parent) == gene)
      is some(theirs) {
    author_introduced_it(album, parent, theirs)
  }
}

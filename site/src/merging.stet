// Adds what a tab couldn't save to the colony that another tab has saved meanwhile.
import ./colony { Colony }
import ./creature { Creature, Gene, Id }
import ./names

// An id is a place in the album, so both tabs may have given out the same one. `ids` has the new id
// of each creature that this tab knew, or none for one that's lost. `left_out` has the new ids of
// those that it had put in the pond, but that can't be there now.
pub data Merged { colony: Colony, ids: List<Id?>, left_out: List<Id> }

pub fn Merged.new_id(self, old_id: Id?) -> Id? { @ids[try old_id] }

// `mine` is `base` with this tab's unsaved changes. Letting go is never one of those.
pub fn merge(base: Colony, mine: Colony, theirs: Colony) -> Merged {
  spec album = result.colony.album.creatures
  claim result.ids.size == mine.album.creatures.size

  // One that's kept is the same creature, whose parents and authors go by their new ids.
  claim every id, new_id in result.ids {
    if new_id is some(at) {
      at < album.size and renumbered(mine.album.creatures[id], result.ids[..id]) == album[at]
    }
  }

  // What was saved first stands, and nobody that it has let go comes back.
  claim theirs.album.creatures.size <= album.size
  claim every id, member in theirs.album.creatures { album[id] == member }
  claim every ribbon, winner in theirs.winners { result.colony.winners.get(ribbon) == winner }
  claim result.colony.gone == theirs.gone

  var colony = theirs, ids = List<Id?>()
  for id, member in mine.album.creatures {
    same = renumbered(member, ids) else {
      ids.push(none)
      continue
    }

    if id < base.album.creatures.size {
      // The other tab may have started a new pond.
      ids.push(if colony.album.creatures.get(id) == same { some(id) } else { none })
    } else {
      ids.push(if has_namesake(same, colony) { none } else { colony.enroll(same) })
    }
  }

  for id in base.residents {
    if not mine.residents.has(id) and ids.get(id) is some(some(pressed)) { colony.press(pressed) }
  }

  // One for whom there's no place stays in the album.
  var left_out = List<Id>()
  for id in mine.residents {
    if not base.residents.has(id) and ids[id] is some(arrival) {
      if not colony.recall(arrival) { left_out.push(arrival) }
    }
  }

  Merged { colony, ids, left_out }
}

fn has_namesake(newcomer: Creature, colony: Colony) -> Bool {
  names.objection(newcomer.name, colony.listed().map(id => colony.album.creatures[id])) is not none
}

// Gives none if one of its ancestors is lost.
fn renumbered(member: Creature, ids: [Id?]) -> Creature? {
  claim if result is some(same) {
    same.name == member.name
      and same.face == member.face
      and same.back == member.back
      and same.parents.size == member.parents.size
      and same.genes.size == member.genes.size
      and (every at, parent in member.parents { ids[parent] == same.parents[at] })
      and every at, gene in member.genes { is_same_gene(gene, same.genes[at], ids) }
  }

  var parents = List<Id>(), genes = List<Gene>()
  for parent in member.parents { parents.push(try try ids.get(parent)) }
  for gene in member.genes {
    genes.push(match gene.origin {
      :own => gene
      :inherited(parent, author) => Gene {
        ..gene,
        origin: :inherited(try try ids.get(parent), try try ids.get(author)),
      }
    })
  }

  Creature { ..member, parents, genes }
}

spec fn is_same_gene(old_gene: Gene, new_gene: Gene, ids: [Id?]) -> Bool {
  old_gene.fold == new_gene.fold and match (old_gene.origin, new_gene.origin) {
    (:own, :own) => true
    (:inherited(parent, author), :inherited(new_parent, new_author)) =>
      ids[parent] == new_parent and ids[author] == new_author
    else => false
  }
}

// A creature is a colored square and a list of folds, each of which remembers where it came from.
import json { Json }
import ./dye { Dye }
import ./fold { Fold }
import ./paper { Paper }

pub const max_genes = 12
pub const max_name_length = 20

// A creature's place in the album.
pub type Id = Size

// An inherited fold was handed down by `parent`, and was first made by `author`.
pub type Origin = own | inherited(parent: Id, author: Id)
pub Origin is Json

pub data Gene { fold: Fold, origin: Origin }
pub Gene is Json

// The creature that introduced this fold, given the one that carries it.
pub fn Gene.author(self, carrier: Id) -> Id {
  match @origin {
    :own => carrier
    :inherited(_, author) => author
  }
}

pub fn Gene.parent(self) -> Id? {
  match @origin {
    :own => none
    :inherited(parent, _) => parent
  }
}

// This gene as a child of `carrier` gets it.
pub fn Gene.handed_down(self, carrier: Id) -> Gene {
  Gene { fold: @fold, origin: :inherited(carrier, @author(carrier)) }
}

pub type Genes = List<Gene> where 1 <= it.size <= max_genes

// `parents` is empty for a creature that was folded by hand.
pub data Creature { name: Text, face: Dye, back: Dye, parents: List<Id>, genes: Genes }
pub Creature is Json

pub fn Creature.by_hand(name: Str, color: Dye, folds: [Fold]) -> Creature {
  require 1 <= folds.size <= max_genes

  genes = folds.map(it => Gene { fold: it, origin: :own })
  Creature { name, face: color, back: color, parents: [], genes }
}

pub fn Creature.paper(self) -> Paper {
  // Step N is fold N of the list, which is how a crease is matched with its author.
  claim result.steps.size == @genes.size
  claim every at, step in result.steps { step.fold == @genes[at].fold }

  paper.folded(@genes.map(gene => gene.fold))
}

// How many folds it took from this parent, or made up itself if that's none.
pub fn Creature.folds_from(self, parent: Id?) -> Int {
  @genes.count(gene => gene.parent() == parent)
}

// One of the folds that came from this parent leaves a crease in the paper.
pub spec fn has_crease_from(genes: Genes, parent: Id) -> Bool {
  any at, step in paper.folded(genes.map(gene => gene.fold)).steps {
    genes[at].parent() == parent and not step.creases.is_empty()
  }
}

// The genes whose folds are made. The others are inherited just the same, but earn no credit.
pub fn made(genes: Genes) -> List<Gene> {
  spec steps = paper.folded(genes.map(gene => gene.fold)).steps
  claim every gene in result {
    any at, step in steps { genes[at] == gene and not step.creases.is_empty() }
  }

  claim every at, step in steps { step.creases.is_empty() or result.has(genes[at]) }

  var found = List<Gene>()
  for at, step in paper.folded(genes.map(gene => gene.fold)).steps {
    if step.outcome == :made { found.push(genes[at]) }
  }

  found
}

// The parents that have left no crease in its paper.
pub fn Creature.missing_parents(self) -> List<Id> {
  claim every parent: Id {
    result.has(parent) == (@parents.has(parent) and not has_crease_from(@genes, parent))
  }

  creased = made(@genes)
  @parents.filter(parent => not creased.any(gene => gene.parent() == parent))
}

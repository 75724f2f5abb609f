// What a player has: the album, and which of its creatures are living in the pond.
import json { Json }
import ./album { Album }
import ./creature { Creature, Id }
import ./founders

pub const max_residents = 10

pub type Colony { pub readonly album: Album, pub readonly residents: List<Id> }
  claim @residents.size <= max_residents
  claim every id in @residents { id < @album.creatures.size }
  // allow(slow-guard): there are at most ten residents.
  claim every later in 0..@residents.size { not @residents[..later].has(@residents[later]) }

pub Colony is Json

pub fn Colony.new() -> Colony {
  var colony = Colony { album: Album(), residents: [] }
  for founder in founders.first_album().creatures { _ = colony.welcome(founder) }
  colony
}

pub fn Colony.is_full(self) -> Bool { @residents.size >= max_residents }

// Adds a newcomer to the album and the pond. Gives none if there's no room, or if the album can't
// trace its folds.
pub fn Colony.welcome(edit self, newcomer: Creature) -> Id? {
  claim (result is none)
    == (old @is_full() or not album.is_descended(newcomer, old @album.creatures))
  claim if result is some(id) {
    @album.creatures == old @album.creatures + [newcomer] and @residents == old @residents + [id]
  } else {
    self == old self
  }

  if @is_full() { return none }
  id = try @album.add(newcomer)
  @residents.push(id)
  id
}

// What a player has: the album, the creatures that are living in the pond, and their ribbons.
import json { Json }
import ./album { Album }
import ./creature { Creature, Id }
import ./founders
import ./ribbons { Ribbon }

pub const max_residents = 10

pub type Colony {
  pub readonly album: Album,
  pub readonly residents: List<Id>,
  pub readonly winners: Map<Ribbon, Id> = Map(),
  // Those who have been let go. The album keeps their records, so that their descendants' creases
  // still have an author, and their ids are never used again.
  pub readonly gone: Set<Id> = Set(),
}
  claim @residents.size <= max_residents
  claim every id in @residents { id < @album.creatures.size }
  claim every _, id in @winners { id < @album.creatures.size }
  // allow(slow-guard): there are at most ten residents.
  claim every later in 0..@residents.size { not @residents[..later].has(@residents[later]) }
  claim every id in @gone { id < @album.creatures.size }
  // One that has been let go isn't in the pond, and nothing brings it back.
  claim every id in @residents { not @gone.has(id) }
  claim every method {
    every id in old @gone { @gone.has(id) }
  }
  // Nobody is lost in any other way.
  claim every method except [let_go] { @gone == old @gone }

pub Colony is Json

pub fn Colony.new() -> Colony {
  var colony = Colony { album: Album(), residents: [] }
  for founder in founders.first_album().creatures { _ = colony.welcome(founder) }
  colony
}

pub fn Colony.is_full(self) -> Bool {
  claim result == (@residents.size == 10)

  @residents.size >= max_residents
}

// Adds a newcomer to the album and the pond. Gives none if there's no room, or if the album can't
// trace its folds.
pub fn Colony.welcome(edit self, newcomer: Creature) -> Id? {
  claim (result is none)
    == (old @is_full() or not album.is_descended(newcomer, old @album.creatures))
  claim if result is some(id) {
    @album.creatures == old @album.creatures + [newcomer]
      and @residents == old @residents + [id]
      and id == old @album.creatures.size
  } else {
    self == old self
  }

  // A ribbon stays with its winner. One that's still to be won goes to a newcomer who deserves it.
  claim every ribbon, winner in old @winners { @winners.get(ribbon) == winner }
  claim if result is some(id) {
    every ribbon: Ribbon {
      if not (old @winners).has(ribbon) {
        @winners.get(ribbon)
          == if ribbons.deserved(@album, id).has(ribbon) { some(id) } else { none }
      }
    }
  }

  if @is_full() { return none }
  id = try @enroll(newcomer)
  @residents.push(id)
  id
}

// Adds a newcomer to the album alone, with any ribbons that it wins.
pub fn Colony.enroll(edit self, newcomer: Creature) -> Id? {
  id = try @album.add(newcomer)
  award(edit @winners, ribbons.deserved(@album, id), id)
  id
}

fn award(edit winners: Map<Ribbon, Id>, deserved: [Ribbon], id: Id) {
  for ribbon in deserved {
    if not winners.has(ribbon) { winners[ribbon] = id }
  }
}

// Takes a creature out of the pond. It stays in the album, so its descendants' creases keep their
// author.
pub fn Colony.press(edit self, id: Id) {
  claim @album == old @album and @winners == old @winners
  claim every other: Id {
    @residents.has(other) == (other != id and (old @residents).has(other))
  }

  if @residents.find(id) is some(at) { _ = @residents.remove(at) }
}

// Puts a creature from the album back in the pond, and returns whether it's there now.
pub fn Colony.recall(edit self, id: Id) -> Bool {
  claim @album == old @album and @winners == old @winners and result == @residents.has(id)
  claim if id < @album.creatures.size and not @gone.has(id) and not old @is_full() { result }
  claim every other in old @residents { @residents.has(other) }
  claim every other in @residents { other == id or (old @residents).has(other) }

  if @residents.has(id) { return true }
  if @is_full() or not @is_pressed(id) { return false }
  @residents.push(id)
  true
}

pub fn Colony.is_pressed(self, id: Id) -> Bool {
  id < @album.creatures.size and not @residents.has(id) and not @gone.has(id)
}

// `shown` is the creature that the player is asked about. If two tabs save at once, its id may
// become someone else's.
pub fn Colony.can_let_go(self, id: Id, shown: Creature) -> Bool {
  @is_pressed(id) and @album.creatures[id] == shown
}

// Returns whether it has been let go by this call.
pub fn Colony.let_go(edit self, id: Id, shown: Creature) -> Bool {
  claim result
    == (@album.creatures.get(id) == shown and not @residents.has(id) and not (old @gone).has(id))
  claim every other: Id {
    @gone.has(other) == ((old @gone).has(other) or (result and other == id))
  }

  // No crease loses its author, no ribbon is lost, and nobody leaves the pond.
  claim @album == old @album and @winners == old @winners and @residents == old @residents

  if not @can_let_go(id, shown) { return false }
  _ = @gone.add(id)
  true
}

// Those whom the album lists, oldest first.
pub fn Colony.listed(self) -> List<Id> {
  claim every id: Id {
    result.has(id) == (id < @album.creatures.size and not @gone.has(id))
  }

  claim every later in 1..result.size { result[later - 1] < result[later] }

  var found = List<Id>()
  for id in 0..@album.creatures.size {
    if not @gone.has(id) { found.push(id) }
  }

  found
}

// The colony that this tab has, and what the page reads from it.
import storage
import ../colony { Colony }
import ../creature { Creature, Id }
import ../keeping { keeper }
import ../merging
import ../names
import ./aftermath

const key = "colony"

live slot = storage.slot(key, Colony(), on.outside_change: aftermath.check_newcomers())

// What's saved, with any of this tab's changes that are waiting for room on top.
pub live current =
  keeper(@slot, key, merging.merge, it => it.colony, on.merge: aftermath.follow_merge(value))

pub live has_unsaved_changes = @current.has_failed
pub live is_save_unreadable = @slot.is_unreadable

pub live album = @current.value.album
pub live creatures = @current.value.album.creatures
pub live generations = @album.generations()
pub live residents = @current.value.residents
pub live gone = @current.value.gone
pub live listed = @current.value.listed()
pub live winners = @current.value.winners
live written_names = names.with_namesakes_numbered(@creatures, @gone)

pub fn name_of(id: Id) -> Text { @written_names.get(id) else "" }

pub fn lineage(member: Creature) -> Text {
  if member.parents.is_empty() { return "Folded by hand" }
  "Child of {member.parents.map(parent => name_of(parent)).join(" and ")}"
}

// Says so if there's no room for another creature.
pub fn crowding() -> Text? {
  if not @current.value.is_full() { return none }
  "The pond is full. Press someone into the album to make room."
}

// Says why a creature can't return to the pond.
pub fn why_absent(id: Id) -> Text {
  if @gone.has(id) { return "{name_of(id)} has drifted away." }
  "There's no room in the pond for {name_of(id)}."
}

pub fn can_let_go(id: Id, shown: Creature) -> Bool { @current.value.can_let_go(id, shown) }

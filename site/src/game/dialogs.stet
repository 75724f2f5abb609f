// Which dialogs are open, and whom they're about.
import ../creature { Id }
import ../merging { Merged }
import ./family

pub type Dialog = pairing(Id) | album | workbench

pub var current: Dialog? = none

// The partner that the player has picked in the pairing that's open.
pub var partner: Id? = none

// This opens on top of the current dialog, and goes back to it.
pub var unfolding: Id? = none

pub live is_any_open = @current is not none or @unfolding is not none

pub fn open(next: Dialog) { (@current, @partner) = (next, none) }
pub fn close() { @current = none }
pub fn pick_partner(id: Id) { @partner = id }
pub fn unfold(id: Id) { @unfolding = id }
pub fn stop_unfolding() { @unfolding = none }

// Another tab may take away the creature that a dialog is about, or take its id.
task follow_family {
  restart on family.residents, family.creatures, family.listed

  if @current is some(:pairing(id)) and not family.residents.has(id) { close() }
  if @unfolding is some(id) and not family.listed.has(id) { stop_unfolding() }
}

pub fn renumber(merged: Merged) {
  @partner = merged.new_id(@partner)
  @unfolding = merged.new_id(@unfolding)
  if @current is some(:pairing(id)) { @current = merged.new_id(id).map(it => Dialog.pairing(it)) }
}

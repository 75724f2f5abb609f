// Which resident the player has picked.
import ../creature { Id }
import ../merging { Merged }
import ./family

var chosen: Id? = none

// The creature on the card, which is the newest resident until the player picks another.
pub live selected = family.residents.first_where(id => @chosen == id) else family.residents.last()

pub fn select(id: Id) { @chosen = id }
pub fn renumber(merged: Merged) { @chosen = merged.new_id(@chosen) }

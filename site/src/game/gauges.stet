// Saves how damp and how fed each creature is, and settles which account of that stands.
//
// A resident's condition changes in the scene, and the page shows that. `save` writes it to the
// three accounts below, and `load` takes in what other tabs have written. Both go by `known`, which
// reads the three as one.
//
// Wherever two accounts meet, `Condition.updated` decides each gauge, and the one with the later
// care stands. If they've had the same care, `drifted` stands over `cared_for`, the scene's figure
// stands in a save, and the saved one stands in a load.
import storage
import ../condition { Condition, Stamp }
import ../creature { Id }
import ../founders
import ../keeping { as_is, keeper }
import ../merging { Merged }
import ./family
import ./scene

type Account = Map<Id, Condition>

const drifted_key = "conditions"
const cared_for_key = "care"

// Each creature as some window last saw it. These change all the time, so they're kept apart from
// the colony. A pressed creature keeps its own.
live drifted_slot =
  storage.slot(drifted_key, founders.first_conditions(), on.outside_change: load())

live drifted = keeper(@drifted_slot, drifted_key, merge_accounts, as_is, on.merge: load())

// Each creature as the player's last care left it. Any window writes over the whole of `drifted` as
// time passes, but one that nobody touches has no cause to write here.
live cared_for_slot = storage.slot(cared_for_key, Map<Id, Condition>(), on.outside_change: load())
live cared_for = keeper(@cared_for_slot, cared_for_key, merge_accounts, as_is, on.merge: load())

// Until a newcomer is saved, another tab may give its id to someone else. So its condition waits
// here, and the other two accounts don't count for it.
var waiting: Account = Map()

pub fn known(id: Id) -> Condition {
  if @waiting.get(id) is some(state) { return state }
  last_seen = @drifted.value.get(id)
  last_care = @cared_for.value.get(id) else return last_seen else Condition {}
  last_care.updated(last_seen else last_care)
}

// A pond that this one replaced may have left a condition under the newcomer's id.
pub fn start_afresh(id: Id, now: Stamp) { @waiting[id] = Condition.fresh(known(id), now) }

fn load() {
  for id in scene.pond.swimmers.map(it => it.id) {
    news = known(id)
    scene.change_condition(id, it => it = it.updated(news))
  }
}

// A creature is saved as soon as one of its gauges moves or it's cared for, and only then. So a tab
// whose pond is standing still never writes over one that's being played.
pub fn save() {
  var moved: Account = Map(), tended: Account = Map()
  for pet in scene.pond.swimmers {
    if @waiting.has(pet.id) {
      @waiting[pet.id] = pet.condition
      continue
    }

    before = known(pet.id)
    if before.updated(pet.condition) != before { moved[pet.id] = pet.condition }
    if pet.condition.has_care_missing_from(before) { tended[pet.id] = pet.condition }
  }

  if not family.has_unsaved_changes and not @waiting.is_empty() {
    for id, state in replace(edit @waiting, Map()) { tended[id] = state }
  }

  if not tended.is_empty() {
    @cared_for.change(it => condition.update_all(edit it, tended))
  }

  if not moved.is_empty() { @drifted.change(it => condition.update_all(edit it, moved)) }
}

// A window that's still drying a creature may save over care that it hasn't heard of. The one that
// gave the care then saves it again, even if its own pond is standing still. Likewise, a
// newcomer's condition is saved as soon as the newcomer is.
task save_while_still {
  restart on @cared_for.value, @drifted.value, family.has_unsaved_changes

  save()
}

fn merge_accounts(_base: Account, mine: Account, theirs: Account) -> Account {
  var all = mine
  condition.update_all(edit all, theirs)
  all
}

pub fn renumber(merged: Merged) {
  for id, state in replace(edit @waiting, Map()) {
    if merged.ids[id] is some(new_id) { @waiting[new_id] = state }
  }
}

// The page's state, and what a player can do to it.
import storage
import tab
import widgets/toasts
import ./colony { Colony }
import ./condition { Condition }
import ./creature { Creature, Id }
import ./founders
import ./game/dialogs
import ./game/family
import ./game/selection
import ./keeping { as_is, keeper }
import ./merging { Merged }
import ./names
import ./pond { Pond }
import ./ribbons { Ribbon }
import ./swimmer { Status }
import ./traits
import ./vector { Vector }
import ./water

const conditions_key = "conditions"
const care_key = "care"

// These change all the time, so they're kept apart from the colony. A pressed creature keeps its
// own.
live conditions_slot =
  storage.slot(conditions_key, founders.first_conditions(), on.outside_change: load_conditions())

live conditions =
  keeper(@conditions_slot, conditions_key, merge_conditions, as_is, on.merge: load_conditions())

// Each creature as the player's last care left it. Any window writes over the whole of
// `conditions` as time passes, but one that nobody touches has no cause to write here.
live care_slot = storage.slot(care_key, Map<Id, Condition>(), on.outside_change: load_conditions())
live care = keeper(@care_slot, care_key, merge_conditions, as_is, on.merge: load_conditions())

// Until a newcomer is saved, another tab may give its id to someone else. So its condition waits
// here.
var unsaved_conditions = Map<Id, Condition>()

// Those who have been set afloat in this tab.
var newcomers = Map<Id, Creature>()

pub var scene = Pond(Random.below(1_000_000))

// The water follows the list of residents, which another tab may change too.
task stock_pond {
  restart on family.residents, family.creatures, family.listed

  @scene.keep_only(family.residents)
  for id in family.residents {
    shape = traits.measure(family.creatures[id].paper().scraps)
    if @scene.find(id) is none {
      @scene.launch(id, shape, saved_condition(id))
    } else {
      // If two tabs saved at once, this id may now be someone else's.
      @scene.change(id, it => it.traits = shape)
    }
  }
}

// The pond waits while the player is busy with something else.
task run_pond {
  run while tab.visible and not dialogs.is_any_open

  var last_frame = await Window.next_frame()
  loop {
    now = await Window.next_frame()

    // A device that's asleep gives no frames, so a long gap counts as a short one.
    @scene.advance(min(now - last_frame, 250.0) / 1000.0, Clock.now().ms())
    save_conditions()
    last_frame = now
  }
}

pub fn scatter_at(place: Vector) { @scene.scatter(place, 3, 40.0) }
pub fn scatter_everywhere() { @scene.scatter(water.middle, 14, 330.0) }
pub fn feed(id: Id) { @scene.feed(id) }
pub fn send_to_dry(id: Id) { @scene.send_to_dry(id) }

pub fn carry(id: Id, to: Vector) { @scene.change(id, it => it.carry_to(to)) }

pub fn set_down(id: Id) {
  @scene.change(id, it => if it.activity is :held { it.land(2.0) })
}

// Returns whether the newcomer has joined the pond.
pub fn launch(newcomer: Creature) -> Bool {
  id = family.current.change(it => it.welcome(newcomer)) else {
    toasts.show("The pond has changed, and {newcomer.name} can't join it.", kind: :error)
    return false
  }

  // A pond that this one replaced may have left a condition under the same id.
  now = Clock.now().ms()
  @unsaved_conditions[id] = Condition.fresh(saved_condition(id), now)
  @newcomers[id] = newcomer
  for parent in newcomer.parents { @scene.change(parent, it => it.condition.bear_child(now)) }
  save_conditions()
  selection.select(id)
  dialogs.close()
  toasts.show(greeting(id), kind: :success)
  if family.has_unsaved_changes {
    warning = "{newcomer.name} couldn't be saved. Keep this page open until the browser has room."
    toasts.show(warning, kind: :error, duration: 10s)
  }

  true
}

fn greeting(id: Id) -> Text {
  won = Ribbon.all.filter(ribbon => family.winners.get(ribbon) == id).map(ribbon => ribbon.title)
  if won.is_empty() { return "{family.name_of(id)} is afloat." }
  "{family.name_of(id)} is afloat, and wins {won.size.with_noun("ribbon", "ribbons")}: {won.join(", ")}."
}

pub fn press(id: Id) { family.current.change(it => it.press(id)) }

pub action press_with_undo(id: Id) {
  overlap if running

  member = family.creatures[id]
  press(id)

  // The offer is withdrawn if the creature is let go meanwhile, or its id becomes someone else's.
  wants_undo = await race(
    () => await toasts.show_with_button("{family.name_of(id)} is pressed in the album.", "Undo"),
    () => {
      await until family.gone.has(id) or family.creatures.get(id) != member
      false
    },
  )
  if wants_undo { recall(id) }
}

pub fn recall(id: Id) {
  if family.current.change(it => it.recall(id)) {
    selection.select(id)

    // Another tab may have let it go, without this one having heard.
    family.current.catch_up()
  } else {
    toasts.show(family.why_absent(id), kind: :warning)
  }
}

// Other changes can wait for room to be saved, but a reload would bring this creature back.
pub fn let_go(id: Id, shown: Creature) {
  match family.current.change_now_or_never(it => it.let_go(id, shown)) {
    :saved => toasts.show("{shown.name} has drifted away.")
    :no_room =>
      toasts.show("That couldn't be saved, so {shown.name} is still in the album.", kind: :error)
    :refused => {}
  }
}

pub fn status_of(id: Id) -> Status { @scene.find(id)?.status() else :hungry }

fn saved_condition(id: Id) -> Condition {
  if @unsaved_conditions.get(id) is some(state) { return state }
  drifted = @conditions.value.get(id)
  cared_for = @care.value.get(id) else return drifted else Condition {}
  cared_for.updated(drifted else cared_for)
}

fn load_conditions() {
  for id in @scene.swimmers.map(it => it.id) {
    state = saved_condition(id)
    @scene.change(id, it => it.condition = it.condition.updated(state))
  }
}

// A creature is saved as soon as one of its gauges moves or it's cared for, and only then. So a tab
// whose pond is standing still never writes over one that's being played.
fn save_conditions() {
  var changed = Map<Id, Condition>(), cared_for = Map<Id, Condition>()
  for pet in @scene.swimmers {
    if @unsaved_conditions.has(pet.id) {
      @unsaved_conditions[pet.id] = pet.condition
      continue
    }

    known = saved_condition(pet.id)
    if known.updated(pet.condition) != known { changed[pet.id] = pet.condition }
    if pet.condition.has_care_missing_from(known) { cared_for[pet.id] = pet.condition }
  }

  if not family.has_unsaved_changes and not @unsaved_conditions.is_empty() {
    for id, state in replace(edit @unsaved_conditions, Map()) { cared_for[id] = state }
  }

  if not cared_for.is_empty() { @care.change(it => condition.update_all(edit it, cared_for)) }
  if not changed.is_empty() {
    @conditions.change(it => condition.update_all(edit it, changed))
  }
}

// A window that's still drying a creature may save over care that it hasn't heard of. The one that
// gave the care then saves it again, even if its own pond is standing still. Likewise, a
// newcomer's condition is saved as soon as the newcomer is.
task save_while_still {
  restart on @care.value, @conditions.value, family.has_unsaved_changes

  save_conditions()
}

type Conditions = Map<Id, Condition>

fn merge_conditions(_base: Conditions, mine: Conditions, theirs: Conditions) -> Conditions {
  var all = mine
  condition.update_all(edit all, theirs)
  all
}

// This tab's unsaved newcomers now come after another tab's, so all that refers to them by id has
// to follow. The messages stay until they're dismissed, since this tab may be out of sight.
pub fn follow_merge(merged: Merged) {
  ids = merged.ids
  @scene.renumber(ids)
  selection.renumber(merged)
  dialogs.renumber(merged)
  for id, state in replace(edit @unsaved_conditions, Map()) {
    if ids[id] is some(new_id) { @unsaved_conditions[new_id] = state }
  }

  track_newcomers((id, _) => ids[id])
  for id in merged.left_out {
    toasts.show(family.why_absent(id), kind: :warning, duration: 0s)
  }
}

// If two tabs both find room at the same moment, one may save over the other's newcomers.
pub fn check_newcomers() {
  track_newcomers((id, member) => if family.creatures.get(id) == member { some(id) } else { none })
}

// Names any that `find` can't.
fn track_newcomers(find: fn(Id, Creature) -> Id?) {
  var lost = List<Text>()
  for id, member in replace(edit @newcomers, Map()) {
    if find(id, member) is some(new_id) {
      @newcomers[new_id] = family.creatures[new_id]
    } else {
      lost.push(member.name)
    }
  }

  if lost.is_empty() { return }
  who = "{lost.join(" and ")} {if lost.size == 1 { "was" } else { "were" }}"
  toasts.show("{who} lost, because another tab saved first.", kind: :error, duration: 0s)
}

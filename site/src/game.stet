// The page's state, and what a player can do to it.
import widgets/toasts
import ./colony { Colony }
import ./condition { Condition }
import ./creature { Creature, Id }
import ./founders
import ./game/dialogs
import ./game/family
import ./game/gauges
import ./game/scene
import ./game/selection
import ./keeping { as_is, keeper }
import ./merging { Merged }
import ./names
import ./pond { Pond }
import ./ribbons { Ribbon }
import ./swimmer { Status }
import ./traits

// Those who have been set afloat in this tab.
var newcomers = Map<Id, Creature>()

// Returns whether the newcomer has joined the pond.
pub fn launch(newcomer: Creature) -> Bool {
  id = family.current.change(it => it.welcome(newcomer)) else {
    toasts.show("The pond has changed, and {newcomer.name} can't join it.", kind: :error)
    return false
  }

  now = Clock.now().ms()
  gauges.start_afresh(id, now)
  @newcomers[id] = newcomer
  for parent in newcomer.parents { scene.change_condition(parent, it => it.bear_child(now)) }
  gauges.save()
  selection.select(id)
  dialogs.close()
  toasts.show(greeting(id), kind: :success)
  if family.has_unsaved_changes {
    warning = "{newcomer.name} couldn't be saved. Keep this page open until the browser has room."
    toasts.show(warning, kind: :error, duration: 10s)
  }

  true
}

fn greeting(id: Id) -> Text {
  won = Ribbon.all.filter(ribbon => family.winners.get(ribbon) == id).map(ribbon => ribbon.title)
  if won.is_empty() { return "{family.name_of(id)} is afloat." }
  "{family.name_of(id)} is afloat, and wins {won.size.with_noun("ribbon", "ribbons")}: {won.join(", ")}."
}

pub fn press(id: Id) { family.current.change(it => it.press(id)) }

pub action press_with_undo(id: Id) {
  overlap if running

  member = family.creatures[id]
  press(id)

  // The offer is withdrawn if the creature is let go meanwhile, or its id becomes someone else's.
  wants_undo = await race(
    () => await toasts.show_with_button("{family.name_of(id)} is pressed in the album.", "Undo"),
    () => {
      await until family.gone.has(id) or family.creatures.get(id) != member
      false
    },
  )
  if wants_undo { recall(id) }
}

pub fn recall(id: Id) {
  if family.current.change(it => it.recall(id)) {
    selection.select(id)

    // Another tab may have let it go, without this one having heard.
    family.current.catch_up()
  } else {
    toasts.show(family.why_absent(id), kind: :warning)
  }
}

// Other changes can wait for room to be saved, but a reload would bring this creature back.
pub fn let_go(id: Id, shown: Creature) {
  match family.current.change_now_or_never(it => it.let_go(id, shown)) {
    :saved => toasts.show("{shown.name} has drifted away.")
    :no_room =>
      toasts.show("That couldn't be saved, so {shown.name} is still in the album.", kind: :error)
    :refused => {}
  }
}

// This tab's unsaved newcomers now come after another tab's, so all that refers to them by id has
// to follow. The messages stay until they're dismissed, since this tab may be out of sight.
pub fn follow_merge(merged: Merged) {
  scene.renumber(merged)
  gauges.renumber(merged)
  selection.renumber(merged)
  dialogs.renumber(merged)
  track_newcomers((id, _) => merged.ids[id])
  for id in merged.left_out {
    toasts.show(family.why_absent(id), kind: :warning, duration: 0s)
  }
}

// If two tabs both find room at the same moment, one may save over the other's newcomers.
pub fn check_newcomers() {
  track_newcomers((id, member) => if family.creatures.get(id) == member { some(id) } else { none })
}

// Names any that `find` can't.
fn track_newcomers(find: fn(Id, Creature) -> Id?) {
  var lost = List<Text>()
  for id, member in replace(edit @newcomers, Map()) {
    if find(id, member) is some(new_id) {
      @newcomers[new_id] = family.creatures[new_id]
    } else {
      lost.push(member.name)
    }
  }

  if lost.is_empty() { return }
  who = "{lost.join(" and ")} {if lost.size == 1 { "was" } else { "were" }}"
  toasts.show("{who} lost, because another tab saved first.", kind: :error, duration: 0s)
}

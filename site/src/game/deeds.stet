// What a player can do to the colony, and what the page then says.
import widgets/toasts
import ../creature { Creature, Id }
import ../ribbons { Ribbon }
import ./aftermath
import ./dialogs
import ./family
import ./gauges
import ./scene
import ./selection

// Returns whether the newcomer has joined the pond.
pub fn launch(newcomer: Creature) -> Bool {
  id = family.current.change(it => it.welcome(newcomer)) else {
    toasts.show("The pond has changed, and {newcomer.name} can't join it.", kind: :error)
    return false
  }

  now = Clock.now().ms()
  gauges.start_afresh(id, now)
  aftermath.watch_over(id, newcomer)
  for parent in newcomer.parents { scene.change_condition(parent, it => it.bear_child(now)) }
  gauges.save()
  selection.select(id)
  dialogs.close()
  toasts.show(greeting(id), kind: :success)
  if family.has_unsaved_changes {
    warning = "{newcomer.name} couldn't be saved. Keep this page open until the browser has room."
    toasts.show(warning, kind: :error, duration: 10s)
  }

  true
}

fn greeting(id: Id) -> Text {
  name = family.name_of(id)
  won = Ribbon.all.filter(ribbon => family.winners.get(ribbon) == id).map(ribbon => ribbon.title)
  if won.is_empty() { return "{name} is afloat." }
  "{name} is afloat, and wins {won.size.with_noun("ribbon", "ribbons")}: {won.join(", ")}."
}

pub fn press(id: Id) { family.current.change(it => it.press(id)) }

pub action press_with_undo(id: Id) {
  overlap if running

  member = family.creatures[id]
  press(id)

  // The offer is withdrawn if the creature is let go meanwhile, or its id becomes someone else's.
  wants_undo = await race(
    () => await toasts.show_with_button("{family.name_of(id)} is pressed in the album.", "Undo"),
    () => {
      await until family.gone.has(id) or family.creatures.get(id) != member
      false
    },
  )
  if wants_undo { recall(id) }
}

pub fn recall(id: Id) {
  if family.current.change(it => it.recall(id)) {
    selection.select(id)

    // Another tab may have let it go, without this one having heard.
    family.current.catch_up()
  } else {
    toasts.show(family.why_absent(id), kind: :warning)
  }
}

// Other changes can wait for room to be saved, but a reload would bring this creature back.
pub fn let_go(id: Id, shown: Creature) {
  match family.current.change_now_or_never(it => it.let_go(id, shown)) {
    :saved => toasts.show("{shown.name} has drifted away.")
    :no_room =>
      toasts.show("That couldn't be saved, so {shown.name} is still in the album.", kind: :error)
    :refused => {}
  }
}

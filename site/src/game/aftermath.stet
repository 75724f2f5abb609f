// What a tab does once another has saved first, or has saved over it. Its messages stay until
// they're dismissed, since the tab may be out of sight.
import widgets/toasts
import ../creature { Creature, Id }
import ../merging { Merged }
import ./dialogs
import ./family
import ./gauges
import ./scene
import ./selection

// Those who have been set afloat in this tab.
var newcomers = Map<Id, Creature>()

pub fn watch_over(id: Id, newcomer: Creature) { @newcomers[id] = newcomer }

// This tab's unsaved newcomers now come after another tab's, so all that refers to them by id has
// to follow.
pub fn follow_merge(merged: Merged) {
  scene.renumber(merged)
  gauges.renumber(merged)
  selection.renumber(merged)
  dialogs.renumber(merged)
  track_newcomers((id, _) => merged.ids[id])
  for id in merged.left_out {
    toasts.show(family.why_absent(id), kind: :warning, duration: 0s)
  }
}

// If two tabs both find room at the same moment, one may save over the other's newcomers.
pub fn check_newcomers() {
  track_newcomers((id, member) => if family.creatures.get(id) == member { some(id) } else { none })
}

// Names any that `find` can't.
fn track_newcomers(find: fn(Id, Creature) -> Id?) {
  var lost = List<Text>()
  for id, member in replace(edit @newcomers, Map()) {
    if find(id, member) is some(new_id) {
      @newcomers[new_id] = family.creatures[new_id]
    } else {
      lost.push(member.name)
    }
  }

  if lost.is_empty() { return }
  who = "{lost.join(" and ")} {if lost.size == 1 { "was" } else { "were" }}"
  toasts.show("{who} lost, because another tab saved first.", kind: :error, duration: 0s)
}

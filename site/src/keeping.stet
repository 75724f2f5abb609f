// Keeps a value in the browser, and saves it later if there's no room now.
import json { Json }
import storage

// Saves resume within five seconds of there being room.
const time_between_tries = 4s

// If both tabs have changed it, the change that was saved first wins.
pub fn first_saved<T: Equal + Copy + Owned>(base: T, mine: T, theirs: T) -> T {
  if theirs == base { mine } else { theirs }
}

// The `value_in` for a merge whose answer is just the value.
pub fn as_is<T: Copy + Owned>(merged: T) -> T { merged }

pub type Attempt = saved | refused | no_room

// A slot whose save has failed neither tries again nor follows other tabs, and once one of them has
// saved, it refuses every change. So make each change through a keeper.
//
// Give the slot and its keeper one constant as their `key`. A keeper can't make the slot itself,
// since Stet only guards a key against renaming if it sees the key in the call of `storage.slot`.
//
// `merge` is given what was last known to be saved, that with this tab's unsaved changes, and what
// another tab has saved since. `value_in` picks what to save from its answer, and `on.merge` hears
// the whole answer.
pub helper keeper<T: Json + Copy + Owned, Merged: Copy + Owned>(
  slot: storage.slot<T>,
  key: Str,
  merge: fn(T, T, T) -> Merged,
  value_in: fn(Merged) -> T,
  on.merge: Merged,
) {
  // While saves fail, these are what's saved, and its text.
  var base: T? = none
  var base_text: Text? = none

  live other_tabs = storage.watch(key, on.outside_change: catch_up())

  pub live value = slot.value
  pub live has_failed = slot.has_failed

  task keep_trying {
    run while slot.has_failed

    loop {
      await sleep(time_between_tries)
      catch_up()
    }
  }

  pub fn change<R: Owned>(make_change: pure fn(edit T) -> R) -> R {
    if slot.has_failed { return slot.change(make_change) }
    (before, result) = slot.change(it => (copy it, make_change(edit it)))
    if slot.has_failed { (@base, @base_text) = (before, Storage.get(:local, key)) }
    result
  }

  // For a change that can't wait for room, and so is taken back unless it's saved at once.
  // `make_change` returns false to refuse it.
  pub fn change_now_or_never(make_change: pure fn(edit T) -> Bool) -> Attempt {
    catch_up()
    (before, is_made) = change(it => (copy it, make_change(edit it)))
    if not is_made { return :refused }
    if not slot.has_failed { return :saved }
    change(it => it = copy before)
    :no_room
  }

  // If there are unsaved changes, this merges them with any that another tab has saved, and tries
  // to save the result.
  pub fn catch_up() {
    if not slot.has_failed { return }
    text = Storage.get(:local, key)
    if text == @base_text {
      return slot.change(_ => {})
    }

    // A save that's been cleared or damaged has nothing to add.
    last = @base else panic("the slot was changed without its keeper")
    theirs = json.try_decode<T>(text else "") else last
    merged = merge(last, slot.value, theirs)
    (@base, @base_text) = (theirs, text)
    slot.set(value_in(merged))
    on.merge(merged)
  }
}

// How damp and how fed a creature is, after a reload, a pressing, or a visit to another tab.
import test_tabs { BrowserTab, css, open_tab, wait }
import ./browsing { breed, gauges_of, open_pond, pick, residents, status_of }

with test_tabs

// The first is ready, the second is hungry and the third is soggy.
const pets: List<Text> = ["Moss", "Skiff", "Bun"]

type Care = feed | dry | pair | neglect
type Interruption = reload | other_tab | other_window | press_and_return

fn give(tab: BrowserTab, name: Str, care: Care) {
  pick(tab, name)
  match care {
    :feed => if tab.is_enabled("Feed") {
      tab.click("Feed")

      // The crumbs settle for half a second before they're eaten.
      wait(600ms)
    }
    :dry => if tab.is_enabled("Dry out") { tab.click("Dry out") }
    :pair => if tab.is_enabled("Pair") and status_of(tab, "Pip") == "Ready" {
      breed(tab, name, "Pip", "Kid {residents(tab).size}")
    }
    :neglect => {}
  }
}

fn all_gauges(tab: BrowserTab) -> List<List<Text>> { pets.map(name => gauges_of(tab, name)) }

// One tab

test "a meal outlasts a reload that comes straight after it" {
  tab = open_pond()
  pick(tab, "Skiff")
  tab.click("Feed")
  wait(1s)
  tab.reload()
  expect status_of(tab, "Skiff") == "Ready"
}

test "a reload doesn't make old parents hungry again" {
  tab = open_pond()
  tab.reload()
  expect ["Pinch", "Stilts"].map(name => status_of(tab, name)) == ["Ready", "Ready"]
}

test "Undo brings a pressed creature back as damp and as fed as it was" {
  tab = open_pond()
  expect gauges_of(tab, "Bun") == ["80", "75"]
  tab.click("Press into album")
  wait(3s)
  tab.click("Undo")
  expect gauges_of(tab, "Bun") == ["80", "75"]
}

test "time spent out of sight doesn't count" {
  tab = open_tab("/")
  tab.set_frame_rate(10)
  wait(1s)
  tab.hide()
  wait(10m)
  tab.show()
  wait(1s)

  // Pip starts at 15 and 75.
  expect gauges_of(tab, "Pip") == ["15", "74"]
}

test "coming back into sight takes no time" {
  tab = open_pond()
  give(tab, "Bun", :feed)
  tab.hide()
  wait(1m)
  tab.show()
  wait(0s)
  expect gauges_of(tab, "Bun") == ["80", "100"]
}

test "a newcomer doesn't take on a condition that's left over from an earlier pond" {
  tab = open_pond()
  tab.store(
    :local,
    "conditions",
    `[[0, {"fullness": 80}], [1, {"fullness": 80}], [6, {"wetness": 90}]]`,
  )
  breed(tab, "Moss", "Pinch", "Wren")
  expect gauges_of(tab, "Wren") == ["0", "40"]
}

// Several tabs

test "pairing leaves both parents hungry in every tab, and that's what is saved" {
  (tab, other) = (open_pond(), open_pond())
  breed(tab, "Moss", "Pinch", "Wren")
  expected: List<Text> = ["Hungry", "Hungry", "Ready"]
  expect ["Moss", "Pinch", "Stilts"].map(name => status_of(other, name)) == expected

  // Moss had 85, and pays for the child once.
  for each_tab in [tab, other] {
    pick(each_tab, "Moss")
    expect each_tab.attribute(css("[aria-label=Belly]"), "aria-valuenow") == "30"
  }

  tab.close()
  wait(2500ms)
  other.reload()
  expect ["Moss", "Pinch", "Stilts"].map(name => status_of(other, name)) == expected
}

test "a creature that has just had a child in another tab can't have a second on an empty belly" {
  (tab, other) = (open_pond(), open_pond())
  pick(other, "Moss")
  other.click("Pair")
  other.click("With Pip")
  expect other.count(css(".litter")) == 1
  breed(tab, "Moss", "Pinch", "Wren")
  expect other.count(css(".litter")) == 0
  expect other.is_visible("Moss has to be dry and fed before it pairs again.")
}

test "a tab that's out of sight doesn't undo the care that's given in another" {
  (tab, hidden) = (open_pond(), open_pond())
  hidden.hide()
  pick(tab, "Skiff")
  tab.click("Feed")
  wait(3s)
  tab.close()
  wait(5s)
  expect status_of(open_pond(), "Skiff") == "Ready"
}

test "going back to an older tab doesn't undo the care that was given in another" {
  (tab, older) = (open_pond(), open_pond())
  older.hide()
  pick(tab, "Skiff")
  tab.click("Feed")
  pick(tab, "Bun")
  tab.click("Dry out")
  wait(6s)
  tab.close()
  older.show()
  wait(3s)
  older.reload()
  expect ["Skiff", "Bun"].map(name => status_of(older, name)) == ["Ready", "Ready"]
}

test "whatever interrupts the game, everyone is found as they were left" {
  set_time_limit(3m)
  care = each(Care.all)
  interruption = each(Interruption.all)
  pause = each(0s, 1400ms)
  var tab = open_pond(), other = open_pond()
  for at, name in pets {
    if interruption == :other_tab { other.hide() } else { other.show() }
    give(tab, name, care)
    wait(pause)
    left_as = all_gauges(tab)
    match interruption {
      :reload => {
        tab.reload()
        expect all_gauges(tab) == left_as
      }
      :other_tab | :other_window => {
        (tab, other) = (other, tab)
        tab.show()
        expect all_gauges(tab) == left_as
      }
      :press_and_return => {
        pick(tab, name)
        tab.click("Press into album")
        wait(3s)

        // Otherwise it might land on a stray crumb in the other window, whose pond is running.
        other.hide()
        tab.click("Album")
        tab.click("Return to pond: {name}")
        tab.click("Close")
        expect gauges_of(tab, name) == left_as[at]
      }
    }
  }
}

test "care that's given in two windows at once all counts, and time counts only once" {
  (tab, other) = (open_pond(), open_pond())
  give(tab, "Bun", :feed)
  give(other, "Skiff", :feed)
  wait(1s)
  for each_tab in [tab, other] {
    expect ["Bun", "Skiff"].map(name => gauges_of(each_tab, name)[1]) == ["99", "74"]
  }

  // Bun is too full to catch a stray crumb, and digests a point every five seconds.
  give(other, "Bun", :dry)
  wait(21s)
  for each_tab in [tab, other] {
    expect status_of(each_tab, "Bun") == "Ready" and gauges_of(each_tab, "Bun")[1] == "95"
  }
}

test "a tab that was frozen while care was given catches up" {
  tab = open_pond()
  tab.hide()
  tab.store(:local, "conditions", `[[3, {"wetness": 20, "fullness": 99.9}]]`, is_heard: false)
  tab.show()
  wait(1s)
  expect gauges_of(tab, "Bun") == ["20", "99"]
}

// A window that hears late

test "a window that hasn't yet heard of a pairing doesn't give the parents their bellies back" {
  (tab, untouched) = (open_pond(), open_pond())
  wait(1s)
  before = tab.stored(:local, "conditions")
  breed(tab, "Pip", "Moss", "Wren")

  // The other window saves the gauges as it last knew them.
  tab.store(:local, "conditions", before)
  wait(1s)
  for window in [tab, untouched] {
    expect ["Pip", "Moss"].map(name => status_of(window, name)) == ["Hungry", "Hungry"]
  }
}

// A window that hears nothing of the others, since it has a browser to itself.
fn open_deaf_window() -> BrowserTab {
  window = open_tab("/", browser: "deaf")
  window.set_frame_rate(5)
  window
}

fn deliver_saves(from: BrowserTab, to: BrowserTab) {
  for key in from.stored_keys(:local) { to.store(:local, key, from.stored(:local, key)) }
}

// Gives this care to a creature that it makes a difference to, and returns its name.
fn look_after(tab: BrowserTab, care: Care) -> Str {
  name = match care {
    :feed => "Skiff"
    :dry => "Bun"
    else => "Moss"
  }

  give(tab, name, care)
  if care == :dry { wait(2s) }
  name
}

type Afterward = stays | hides | closes

test "whatever an untouched window saves, however late it hears, the player's care stands" {
  set_time_limit(3m)
  (tab, deaf) = (open_pond(), open_deaf_window())
  wait(2s)
  name = look_after(tab, each(Care.feed, :dry, :pair))
  cared_for = gauges_of(tab, name)
  expect gauges_of(deaf, name) != cared_for and not deaf.stored_keys(:local).is_empty()
  afterward = each(Afterward.all)
  witness = open_pond()
  match afterward {
    :stays => {}
    :hides => tab.hide()
    :closes => tab.close()
  }

  deliver_saves(deaf, witness)
  expect gauges_of(witness, name) == cared_for and gauges_of(open_pond(), name) == cared_for
  if afterward != :closes {
    tab.show()
    expect gauges_of(tab, name) == cared_for
  }
}

test "a window that's left drying a creature doesn't undo a meal or a pairing, even that one's" {
  set_time_limit(3m)
  (tab, deaf) = (open_pond(), open_deaf_window())
  (name, care) = each(("Skiff", Care.feed), ("Bun", :feed), ("Moss", :pair))
  dried = each("Bun", "Moss")
  give(deaf, dried, :dry)
  give(tab, name, care)
  wait(2s)
  (belly, damp) = (gauges_of(tab, name)[1], gauges_of(deaf, dried)[0])
  if each(true, false) { tab.hide() }
  deliver_saves(deaf, tab)
  wait(0s)
  tab.close()
  later = open_pond()
  expect gauges_of(later, name)[1] == belly and gauges_of(later, dried)[0] == damp
}

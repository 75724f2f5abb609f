import test_tabs { BrowserTab, wait }
import ./browsing { breed, gauges_of, open_pond, pick, status_of }

with test_tabs

// The first is ready, the second is hungry and the third is soggy.
const pets: List<Text> = ["Moss", "Skiff", "Bun"]

type Care = feed | dry | pair | neglect
type Interruption = reload | other_tab | other_window | press_and_return

fn give(tab: BrowserTab, name: Str, care: Care) {
  pick(tab, name)
  match care {
    :feed => if tab.is_enabled("Feed") {
      tab.click("Feed")

      // The crumbs settle for half a second before they're eaten.
      wait(600ms)
    }
    :dry => if tab.is_enabled("Dry out") { tab.click("Dry out") }
    :pair => if tab.is_enabled("Pair") and status_of(tab, "Pip") == "Ready" {
      breed(tab, name, "Pip", "Kid {browsing.residents(tab).size}")
    }
    :neglect => {}
  }
}

fn all_gauges(tab: BrowserTab) -> List<List<Text>> { pets.map(name => gauges_of(tab, name)) }

test "whatever interrupts the game, everyone is found as they were left" {
  set_time_limit(3m)
  care = each(Care.all)
  interruption = each(Interruption.all)
  pause = each(0s, 1400ms)
  var tab = open_pond(), other = open_pond()
  for at, name in pets {
    if interruption == :other_tab { other.hide() } else { other.show() }
    give(tab, name, care)
    wait(pause)
    left_as = all_gauges(tab)
    match interruption {
      :reload => {
        tab.reload()
        expect all_gauges(tab) == left_as
      }
      :other_tab | :other_window => {
        (tab, other) = (other, tab)
        tab.show()
        expect all_gauges(tab) == left_as
      }
      :press_and_return => {
        pick(tab, name)
        tab.click("Press into album")
        wait(3s)

        // Otherwise it might land on a stray crumb in the other window, whose pond is running.
        other.hide()
        tab.click("Album")
        tab.click("Return to pond: {name}")
        tab.click("Close")
        expect gauges_of(tab, name) == left_as[at]
      }
    }
  }
}

test "care that's given in two windows at once all counts, and time counts only once" {
  (tab, other) = (open_pond(), open_pond())
  give(tab, "Bun", :feed)
  give(other, "Skiff", :feed)
  wait(1s)
  for each_tab in [tab, other] {
    expect ["Bun", "Skiff"].map(name => gauges_of(each_tab, name)[1]) == ["99", "74"]
  }

  // Bun is too full to catch a stray crumb, and digests a point every five seconds.
  give(other, "Bun", :dry)
  wait(21s)
  for each_tab in [tab, other] {
    expect status_of(each_tab, "Bun") == "Ready" and gauges_of(each_tab, "Bun")[1] == "95"
  }
}

test "a tab that was frozen while care was given catches up" {
  tab = open_pond()
  tab.hide()
  tab.store(:local, "conditions", `[[3, {"wetness": 20, "fullness": 99.9}]]`, is_heard: false)
  tab.show()
  wait(1s)
  expect gauges_of(tab, "Bun") == ["20", "99"]
}

test "a newcomer doesn't take on a condition that's left over from an earlier pond" {
  tab = open_pond()
  tab.store(
    :local,
    "conditions",
    `[[0, {"fullness": 80}], [1, {"fullness": 80}], [6, {"wetness": 90}]]`,
  )
  breed(tab, "Moss", "Pinch", "Wren")
  expect gauges_of(tab, "Wren") == ["0", "40"]
}

test "coming back into sight takes no time" {
  tab = open_pond()
  give(tab, "Bun", :feed)
  tab.hide()
  wait(1m)
  tab.show()
  wait(0s)
  expect gauges_of(tab, "Bun") == ["80", "100"]
}

test "a window that hasn't yet heard of a pairing doesn't give the parents their bellies back" {
  (tab, untouched) = (open_pond(), open_pond())
  wait(1s)
  before = tab.stored(:local, "conditions")
  breed(tab, "Pip", "Moss", "Wren")

  // The other window saves the gauges as it last knew them.
  tab.store(:local, "conditions", before)
  wait(1s)
  for window in [tab, untouched] {
    expect ["Pip", "Moss"].map(name => status_of(window, name)) == ["Hungry", "Hungry"]
  }
}

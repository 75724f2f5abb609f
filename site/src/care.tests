import test_tabs { BrowserTab, wait }
import ./browsing { breed, gauges_of, open_pond, pick, status_of }

with test_tabs

table Pet | called: Str {
  fed     | "Moss"
  hungry  | "Skiff"
  soggy   | "Bun"
}

type Care = feed | dry | pair | neglect
type Interruption = reload | other_tab | other_window | press_and_return
type Ticks = Int where 0 <= it <= 15

data Round { pet: Pet, care: Care, ticks: Ticks, interruption: Interruption }

fn give(tab: BrowserTab, name: Str, care: Care) {
  pick(tab, name)
  match care {
    :feed => if tab.is_enabled("Feed") {
      tab.click("Feed")

      // The crumbs settle for half a second before they're eaten.
      wait(600ms)
    }
    :dry => if tab.is_enabled("Dry out") { tab.click("Dry out") }
    :pair => if tab.is_enabled("Pair") and status_of(tab, "Pip") == "Ready" {
      breed(tab, name, "Pip", "Kid {browsing.residents(tab).size}")
    }
    :neglect => {}
  }
}

fn all_gauges(tab: BrowserTab) -> List<List<Text>> {
  Pet.all.map(pet => gauges_of(tab, pet.called))
}

test "whatever interrupts the game, everyone is found as they were left" (
  first: Round,
  second: Round,
  third: Round,
) {
  set_time_limit(3m)
  var tab = open_pond(), other = open_pond()
  for round in [first, second, third] {
    name = round.pet.called
    if round.interruption == :other_tab { other.hide() } else { other.show() }
    give(tab, name, round.care)
    wait(200ms * round.ticks)
    left_as = all_gauges(tab)
    match round.interruption {
      :reload => {
        tab.reload()
        expect all_gauges(tab) == left_as
      }
      :other_tab | :other_window => {
        (tab, other) = (other, tab)
        tab.show()
        expect all_gauges(tab) == left_as
      }
      :press_and_return => {
        pick(tab, name)
        tab.click("Press into album")
        wait(3s)
        tab.click("Album")
        tab.click("Return to pond: {name}")
        tab.click("Close")
        expect gauges_of(tab, name) == left_as[Int(round.pet)]
      }
    }
  }
}

test "care that's given in two windows at once all counts, and time counts only once" {
  (tab, other) = (open_pond(), open_pond())
  give(tab, "Bun", :feed)
  give(other, "Skiff", :feed)
  wait(1s)
  for each_tab in [tab, other] {
    expect ["Bun", "Skiff"].map(name => gauges_of(each_tab, name)[1]) == ["99", "74"]
  }

  // Bun is too full to catch a stray crumb, and digests a point every five seconds.
  give(other, "Bun", :dry)
  wait(21s)
  for each_tab in [tab, other] {
    expect status_of(each_tab, "Bun") == "Ready" and gauges_of(each_tab, "Bun")[1] == "95"
  }
}

test "a tab that was frozen while care was given catches up" {
  tab = open_pond()
  tab.hide()
  tab.store(:local, "conditions", `[[3, {"wetness": 20, "fullness": 99.9}]]`, is_heard: false)
  tab.show()
  wait(1s)
  expect gauges_of(tab, "Bun") == ["20", "99"]
}

test "a newcomer doesn't take on a condition that's left over from an earlier pond" {
  tab = open_pond()
  tab.store(
    :local,
    "conditions",
    `[[0, {"fullness": 80}], [1, {"fullness": 80}], [6, {"wetness": 90}]]`,
  )
  breed(tab, "Moss", "Pinch", "Wren")
  expect gauges_of(tab, "Wren") == ["0", "40"]
}

test "coming back into sight takes no time" {
  tab = open_pond()
  give(tab, "Bun", :feed)
  tab.hide()
  wait(1m)
  tab.show()
  wait(0s)
  expect gauges_of(tab, "Bun") == ["80", "100"]
}

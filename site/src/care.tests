import test_tabs { BrowserTab, wait }
import ./browsing { breed, gauges_of, open_pond, pick, status_of }

with test_tabs

table Pet | called: Str {
  fed     | "Moss"
  hungry  | "Skiff"
  soggy   | "Bun"
}

type Care = feed | dry | pair | neglect
type Interruption = reload | other_tab | other_window | press_and_return
type Ticks = Int where 0 <= it <= 15

data Round { pet: Pet, care: Care, ticks: Ticks, interruption: Interruption }

fn give(tab: BrowserTab, name: Str, care: Care) {
  pick(tab, name)
  match care {
    :feed => if tab.is_enabled("Feed") { tab.click("Feed") }
    :dry => if tab.is_enabled("Dry out") { tab.click("Dry out") }
    :pair => if tab.is_enabled("Pair") and status_of(tab, "Pip") == "Ready" {
      breed(tab, name, "Pip", "Kid {browsing.residents(tab).size}")
    }
    :neglect => {}
  }
}

fn all_gauges(tab: BrowserTab) -> List<List<Text>> {
  Pet.all.map(pet => gauges_of(tab, pet.called))
}

test "whatever interrupts the game, everyone is found as they were left" (
  first: Round,
  second: Round,
  third: Round,
) {
  set_time_limit(3m)
  var tab = open_pond(), other = open_pond()
  for round in [first, second, third] {
    name = round.pet.called
    if round.interruption == :other_tab { other.hide() } else { other.show() }
    give(tab, name, round.care)
    wait(200ms * round.ticks)
    left_as = all_gauges(tab)
    match round.interruption {
      :reload => {
        tab.reload()
        expect all_gauges(tab) == left_as
      }
      :other_tab | :other_window => {
        (tab, other) = (other, tab)
        tab.show()
        expect all_gauges(tab) == left_as
      }
      :press_and_return => {
        pick(tab, name)
        tab.click("Press into album")
        wait(3s)
        tab.click("Album")
        tab.click("Return to pond: {name}")
        tab.click("Close")
        expect gauges_of(tab, name) == left_as[Int(round.pet)]
      }
    }
  }
}

// What the page tests do and read, in a player's terms.
import json
import test_tabs { BrowserTab, css, open_blank_tab, open_tab, wait }
import ./colony { Colony }
import ./creature { Creature }
import ./vector { Vector }

// A low frame rate keeps the tests that wait for the pond quick.
pub fn open_pond() -> BrowserTab {
  tab = open_tab("/")
  tab.set_frame_rate(5)
  tab
}

// Each browser starts with a new pond.
pub fn open_phone(
  width: Int,
  height: Int,
  has_touch: Bool = false,
  browser: Str = "tab",
) -> BrowserTab {
  tab = open_blank_tab(browser: browser)
  if has_touch { tab.add_touch_screen() }
  tab.resize(width, height)
  tab.set_frame_rate(5)
  tab.visit("/")
  tab
}

pub fn open_album() -> BrowserTab {
  tab = open_pond()
  tab.click("Album")
  tab
}

// The newcomers follow the first family, so their ids start at 6. The last one is on the card.
pub fn open_pond_with(newcomers: [Creature]) -> BrowserTab {
  var saved = Colony()
  for newcomer in newcomers { _ = saved.welcome(newcomer) else panic("it was refused") }
  tab = open_pond()
  tab.store(:local, "colony", json.encode(saved))
  tab.reload()
  tab
}

pub fn residents(tab: BrowserTab) -> List<Text> { tab.texts(css(".roster b")) }

pub fn status_of(tab: BrowserTab, name: Str) -> Text {
  tab.texts(css(".roster [aria-label='{name}'] .word")).join("")
}

pub fn pick(tab: BrowserTab, name: Str) { tab.click(css(".roster [aria-label='{name}']")) }

// The water, whose points are the pond's own.
pub const surface = css(".life")

// Its transform is "translate(X Y)".
pub fn place_in(tab: BrowserTab, selector: Str) -> Vector {
  transform = tab.attribute(css(selector), "transform") else panic("it has no transform")
  (inside, _) = transform["translate(".size..].cut(')')
  numbers = inside.words().list().map(word => word.to_float() else panic("that isn't a number"))
  Vector { x: numbers[0], y: numbers[1] }
}

pub fn where_is(tab: BrowserTab, name: Str) -> Vector { place_in(tab, ".pet[data-name={name}]") }

// Feeds and pairs two residents, and keeps their first child unless `kept` names another.
pub fn breed(tab: BrowserTab, first: Str, second: Str, child: Str, kept: Int = 1) {
  for parent in [second, first] {
    pick(tab, parent)
    if status_of(tab, parent) == "Hungry" {
      tab.click("Feed")
      wait(1s)
    }
  }

  tab.click("Pair")
  tab.click("With {second}")
  tab.click("Child {kept}")
  tab.type("Name", child)
  tab.click("Set afloat")
}

// What the card's two gauges say of this resident: how damp it is, and then how full.
pub fn gauges_of(tab: BrowserTab, name: Str) -> List<Text> {
  pick(tab, name)
  ["Damp", "Belly"].map(
    need => tab.attribute(css("[aria-label={need}]"), "aria-valuenow") else panic("it has no value")
  )
}

// The names in the open album's list.
pub fn listed(tab: BrowserTab) -> List<Text> { tab.texts(css("tbody b")) }

// What it lists in a new pond, once Moss has gone.
pub const all_but_moss: List<Text> = ["Pip", "Stilts", "Bun", "Skiff", "Pinch"]

// Presses a resident in the open album, and brings up the question.
pub fn ask_about(tab: BrowserTab, name: Str) {
  tab.click("Press into album: {name}")
  tab.click("Let go: {name}")
}

pub fn say_yes(tab: BrowserTab) { tab.click(css(".farewell button", text: "Let go")) }

pub fn let_go(tab: BrowserTab, name: Str) {
  ask_about(tab, name)
  say_yes(tab)
}

// These two need the mat's sliders to be open.
pub fn preview_fold(tab: BrowserTab, column: Int, row: Int, direction: Str) {
  tab.type("Across", "{column}")
  tab.type("Down", "{row}")
  tab.type("Direction", direction)
}

pub fn make_fold(tab: BrowserTab, column: Int, row: Int, direction: Str) {
  preview_fold(tab, column, row, direction)
  tab.click("Make this fold")
}

// Folds the square in half on the mat, and gives it a name.
pub fn fold_in_half(tab: BrowserTab, name: Str) {
  for target in ["Fold your own", "Over", "Place a fold without dragging"] { tab.click(target) }
  make_fold(tab, 0, 0, "Fold up")
  tab.type("Name", name)
}

// Puts a halved square in the pond.
pub fn set_afloat(tab: BrowserTab, name: Str) {
  fold_in_half(tab, name)
  tab.click("Set afloat")
}

pub fn says(tab: BrowserTab, words: Str) -> Bool { tab.count(css(".toast", showing: words)) > 0 }

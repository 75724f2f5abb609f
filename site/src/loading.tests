// Opening a save that's old or damaged.
import json
import test_tabs { css }
import ./browsing { breed, gauges_of, open_pond, pick, residents }
import ./colony { Colony }
import ./crafting { chosen_size }

with test_tabs

// Each line has a key and its text, as the page saved them in January 2027. Moss and Pinch had
// Wren, Pinch was let go, a halved square took its name, and Skiff was fed.
const old_save: [u8] = embed "old_save.txt"

test "a pond that an earlier build saved loads as it was" {
  tab = open_pond()
  for line in old_save.utf8_lossy().lines() {
    (key, text) = line.cut(' ')
    tab.store(:local, key, text.map(it => Text(it)), is_heard: false)
  }

  tab.reload()
  expect residents(tab) == ["Moss", "Skiff", "Bun", "Stilts", "Pip", "Wren", "Pinch"]
  expect residents(tab).map(name => gauges_of(tab, name).join(" "))
    == ["10 29", "5 74", "80 74", "0 79", "15 74", "0 59", "0 39"]
  pick(tab, "Wren")
  expect tab.texts(css("aside :is(.lineage, .score, .won)"))
    == ["Child of Pinch the 1st and Moss", "47", "38", "48", "Firstborn won by Wren"]
  tab.click("Fold your own")
  expect tab.value("Name") == "Ray" and tab.attribute("jade", "aria-pressed") == "true"
  expect tab.texts(css(".tally")) == ["1 of 12 folds"]
  for target in ["Close", "Unfold", "Fold it for real"] { tab.click(target) }
  expect chosen_size(tab) == ["18 cm"]
}

test "a damaged save gives a new pond, and says so" {
  tab = open_pond()
  breed(tab, "Moss", "Pinch", "Wren")
  good = tab.stored(:local, "colony") else panic("nothing was saved")
  tab.store(:local, "colony", good.replace(`"residents":[0,`, `"residents":[99,`))
  tab.reload()
  expect tab.is_visible("The saved pond couldn't be read, so this one will replace it.")
  expect residents(tab).size == 6
}

test "a save with a stray parent, or a winner who isn't in the album, counts as damaged" {
  good = json.encode(Colony())
  for (part, damaged, is_refused) in [
    (`"parents":[1,4]`, `"parents":[1,4,0]`, true),
    (`"parents":[1,4]`, `"parents":[1,4,4]`, true),
    (`"winners":[]`, `"winners":[["firstborn",6]]`, true),
    (`"winners":[]`, `"winners":[["firstborn",5]]`, false),
  ] {
    tab = open_pond()
    tab.store(:local, "colony", good.replace(part, damaged))
    tab.reload()
    expect tab.is_visible("The saved pond couldn't be read, so this one will replace it.")
      == is_refused
    expect tab.texts(css(".lineage")) == ["Child of Pinch and Stilts"]
    tab.close()
  }
}

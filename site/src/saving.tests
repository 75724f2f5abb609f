// What happens when the browser has no room, and other tabs save meanwhile.
import test_tabs { BrowserTab, css, wait }
import ./browsing { breed, fold_in_half, listed, open_pond, pick, residents }

with test_tabs

fn set_afloat(tab: BrowserTab, name: Str) {
  fold_in_half(tab, name)
  tab.click("Set afloat")
}

fn press(tab: BrowserTab, name: Str) {
  pick(tab, name)
  tab.click("Press into album")
}

fn album_of(tab: BrowserTab) -> List<Text> {
  tab.click("Album")
  rows = tab.texts(css("tbody .heading :is(b, small)")).chunks(2).map(row => row.join(": "))
  tab.click("Close")
  rows
}

fn says(tab: BrowserTab, words: Str) -> Bool { tab.count(css(".toast", showing: words)) > 0 }

test "a tab saves again once there's room, though another has saved meanwhile" {
  (a, b) = (open_pond(), open_pond())
  press(a, "Moss")
  b.set_storage_full(true)
  set_afloat(b, "Wren")
  expect b.is_visible("Your changes couldn't be saved on this device.")
  b.set_storage_full(false)
  press(a, "Bun")
  wait(6s)
  set_afloat(b, "Lark")
  for tab in [a, b, open_pond()] {
    expect residents(tab) == ["Pinch", "Skiff", "Stilts", "Pip", "Wren", "Lark"]
    expect album_of(tab).size == 8
  }

  for target in ["Album", "Let go: Moss", css(".farewell .danger")] { b.click(target) }
  expect says(b, "Moss has drifted away.") and listed(b).size == 7
}

test "each newcomer that can't be saved gets a warning, and is saved once there's room" {
  tab = open_pond()
  tab.set_storage_full(true)
  set_afloat(tab, "Wren")
  wait(15s)
  tab.click(css("button", text: "Dismiss"))
  expect not tab.has_text(css("body"), "couldn't be saved")
  set_afloat(tab, "Lark")
  expect says(tab, "Lark couldn't be saved")
  tab.set_storage_full(false)
  wait(5s)
  tab.reload()
  expect residents(tab)[6..] == ["Wren", "Lark"]
}

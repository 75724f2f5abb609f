import test_tabs { css, wait }
import ./browsing { open_pond, pick, residents, status_of }

with test_tabs

test "the card shows the chosen creature's family and talents" {
  tab = open_pond()
  expect residents(tab) == ["Moss", "Pinch", "Skiff", "Bun", "Stilts", "Pip"]
  expect tab.texts(css("aside header p")) == ["Child of Pinch and Stilts", "Generation 2 · 7 folds"]

  // Skiff covers 232 tiles, with 92 more in its nooks.
  pick(tab, "Skiff")
  expect tab.texts(css("aside header p")) == ["Folded by hand", "Generation 1 · 8 folds"]
  expect tab.texts(css("aside .score")) == ["28", "76", "61"]
  expect tab.texts(css("aside .talent small")) == [
    "3.6 layers at the back",
    "spreads over 45% of its square",
    "nooks 39% the size of its body",
  ]
}

test "a soggy creature dries out on the stone, and hops back in" {
  tab = open_pond()
  pick(tab, "Bun")
  expect status_of(tab, "Bun") == "Soggy" and tab.count(css(".drip")) == 1
  expect tab.attribute(css("[aria-label=Damp]"), "aria-valuenow") == "80"
  tab.click("Dry out")
  expect status_of(tab, "Bun") == "Drying" and tab.is_disabled("Dry out")
  wait(6s)
  expect status_of(tab, "Bun") == "Ready" and tab.count(css(".drip")) == 0
  expect tab.texts(css(".need span")) == ["Crisp", "Fed"]
}

test "one helping feeds a hungry creature, and a full one takes no more" {
  tab = open_pond()
  pick(tab, "Skiff")
  expect status_of(tab, "Skiff") == "Hungry"
  expect tab.attribute(css("[aria-label=Belly]"), "aria-valuenow") == "15"
  tab.click("Feed")
  wait(1s)
  expect status_of(tab, "Skiff") == "Ready"
  tab.click("Feed")
  wait(1s)
  expect tab.is_disabled("Feed")
}

test "clicking a creature in the water selects it, and drops no crumbs" {
  tab = open_pond()
  tab.click(css(".pet[data-name=Moss]"))
  expect tab.texts(css("aside article h2")) == ["Moss"] and tab.count(css(".crumb")) == 0
}

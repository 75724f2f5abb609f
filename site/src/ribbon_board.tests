import test_tabs { css }
import ./browsing { breed, open_pond }

test "a ribbon is announced, and stays with its first winner" with test_tabs {
  tab = open_pond()
  expect tab.is_visible("0 of 8 won") and tab.count(css(".won")) == 0

  // This child scores 100 for hop, and too little otherwise for any other ribbon.
  breed(tab, "Stilts", "Moss", "Wren", kept: 3)
  expect tab.texts(css("aside .score")) == ["100", "4", "45"]
  expect tab.is_visible("Wren is afloat, and wins 2 ribbons: Firstborn, Spring heels.")
  breed(tab, "Pip", "Moss", "Lark")
  tab.reload()
  expect tab.texts(css(".won b"))[..2] == ["Firstborn", "Spring heels"]
  expect tab.texts(css(".won small"))[..2] == ["won by Wren", "won by Wren"]
}

// These are the tasks that `ribbons.does_task` holds the judging to.
test "the board says what each ribbon takes" with test_tabs {
  tab = open_pond()
  expect tab.texts(css("[aria-label=Ribbons] li")) == [
    "Firstborn any child",
    "Spring heels Hop 85 or more",
    "Paper boat Float 85 or more",
    "Crumb net Catch 85 or more",
    "All-rounder 45 or more in all three",
    "Patchwork folds by 5 creatures",
    "Old family generation 7",
    "Heirloom a fold that you made",
  ]
}

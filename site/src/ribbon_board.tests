import json
import test_tabs { css }
import ./browsing { breed, open_pond, pick, residents }
import ./colony { Colony }
import ./creature { Creature, Gene }
import ./helpers { halved }

test "a ribbon is announced, and stays with its first winner" with test_tabs {
  tab = open_pond()
  expect tab.is_visible("0 of 8 won") and tab.count(css(".won")) == 0

  // This child scores 100 for hop, and too little otherwise for any other ribbon.
  breed(tab, "Stilts", "Moss", "Wren", kept: 3)
  expect tab.texts(css("aside .score")) == ["100", "4", "45"]
  expect tab.is_visible("Wren is afloat, and wins 2 ribbons: Firstborn, Spring heels.")
  breed(tab, "Pip", "Moss", "Lark")
  tab.reload()
  expect tab.texts(css(".won b"))[..2] == ["Firstborn", "Spring heels"]
  expect tab.texts(css(".won small"))[..2] == ["won by Wren", "won by Wren"]
}

// These are the tasks that `ribbons.does_task` holds the judging to.
test "the board says what each ribbon takes" with test_tabs {
  tab = open_pond()
  expect tab.texts(css("[aria-label=Ribbons] li")) == [
    "Firstborn any child",
    "Spring heels Hop 85 or more",
    "Paper boat Float 85 or more",
    "Crumb net Catch 85 or more",
    "All-rounder 45 or more in all three",
    "Patchwork creases by 5 creatures",
    "Old family generation 7",
    "Heirloom a crease that you made",
  ]
}

test "a child in an old save keeps the Heirloom that it won by a skipped fold" with test_tabs {
  var saved = Colony()
  ray = halved("Ray")
  moss = saved.album.creatures[0].genes.map(gene => gene.handed_down(0))
  genes: List<Gene> = [moss[0], ray.genes[0].handed_down(6), moss[1]]
  for newcomer in [ray, Creature { ..ray, name: "Kid", parents: [0, 6], genes }] {
    _ = saved.welcome(newcomer)
  }

  expect not saved.winners.has(:heirloom)
  tab = open_pond()
  tab.store(
    :local,
    "colony",
    json.encode(saved).replace(`"winners":[`, `"winners":[["heirloom",7],`),
  )
  tab.reload()
  expect tab.count(css(".alert")) == 0 and tab.texts(css("aside .score")) == ["0", "100", "64"]

  // A later child has a crease of Ray's, and comes too late.
  breed(tab, "Ray", "Moss", "Wren")
  expect residents(tab).last() == "Wren"
  expect tab.texts(css(".won")).last() == "Heirloom won by Kid"
  pick(tab, "Kid")
  tab.click("Unfold")
  expect tab.texts(css(".instruction")) == ["Fold up", "Fold up", "Top flap down"]
  expect tab.texts(css(".skipped .source")) == ["from Ray"]
}

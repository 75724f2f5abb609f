import test_tabs { css, wait }
import ./browsing { breed, open_album, open_pond, open_pond_with, pick, residents }
import ./creature { Creature }
import ./founders
import ./helpers { fold_at, halved }

with test_tabs

test "the album lists everyone with their scores, and can be sorted by one" {
  tab = open_album()
  expect tab.texts(css("tbody b")) == ["Pip", "Stilts", "Bun", "Skiff", "Pinch", "Moss"]
  expect tab.texts(css("tbody tr:first-child td"))[1..5] == ["2", "35", "46", "40"]
  tab.click("Hop")
  expect tab.texts(css("tbody b")) == ["Pinch", "Bun", "Moss", "Skiff", "Pip", "Stilts"]
}

test "everyone has the scores of its own shape, on its card and in the album" {
  raft = Creature.by_hand("Raft", :jade, [fold_at(:over, 0, 7, :up)])
  half = halved("Half", color: :olive)
  tab = open_pond_with([raft, half])
  everyone = founders.first_album().creatures + [raft, half]
  for id, member in everyone {
    shape = traits.measure(member.paper().scraps)
    scores = [shape.score(:hop), shape.score(:float), shape.score(:catch)].map(score => "{score}")
    pick(tab, member.name)
    expect tab.texts(css("aside .score")) == scores
    tab.click("Album")
    expect tab.texts(css("tbody tr:nth-child({everyone.size - id}) td"))[2..5] == scores
    tab.click("Close")
  }
}

test "a pressed parent still colors its child's creases, and can be unfolded and brought back" {
  tab = open_album()
  tab.click("Press into album: Pinch")
  expect not residents(tab).has("Pinch") and tab.count(css(".pet")) == 5
  tab.click("Unfold Pip")
  expect tab.texts(css(".ancestors button")) == ["Pinch", "Stilts"]
  tab.click(css(".parents [aria-label='Unfold Pinch']"))
  expect tab.is_visible("Unfolding Pinch")
  tab.press("escape")
  tab.click("Return to pond: Pinch")
  tab.reload()
  expect residents(tab) == ["Moss", "Skiff", "Bun", "Stilts", "Pip", "Pinch"]
}

test "pressing from the card can be undone" {
  tab = open_pond()
  pick(tab, "Moss")
  tab.click("Press into album")
  expect tab.texts(css("aside article h2")) == ["Pip"] and residents(tab).size == 5
  tab.click("Undo")
  expect tab.texts(css("aside article h2")) == ["Moss"] and tab.count(css(".pet")) == 6
}

test "nobody can return to a full pond" {
  tab = open_pond()
  for name in ["A", "B", "C", "D"] { breed(tab, "Moss", "Pinch", name) }
  tab.click("Press into album")
  breed(tab, "Moss", "Pinch", "E")
  tab.click("Undo")
  expect tab.is_visible("There's no room in the pond for D.") and residents(tab).size == 10
  tab.click("Album")
  expect tab.is_disabled("Return to pond: D")
}

test "an empty pond says how to fill it" {
  tab = open_pond()
  for _ in 0..6 { tab.click("Press into album") }
  wait(2s)
  tab.reload()
  expect tab.is_visible("The pond is empty. Open the album to bring someone back.")
}

test "a double click presses only one creature" {
  tab = open_pond()
  tab.double_click("Press into album")
  expect residents(tab) == ["Moss", "Pinch", "Skiff", "Bun", "Stilts"]
}

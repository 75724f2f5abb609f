import test_tabs { BrowserTab, css, role, wait }
import ./browsing { breed, open_pond, open_pond_with, pick, residents, set_afloat, status_of }
import ./dye { Dye }
import ./helpers { halved, tight_roll }

with test_tabs

test "the child that's chosen is the one that joins the pond" {
  tab = open_pond()
  tab.click("Pair")
  tab.click("With Stilts")
  tab.click("Child 2")
  scores = tab.texts(css("[aria-label='Child 2'] .score"))
  expect scores != tab.texts(css("[aria-label='Child 1'] .score"))
  tab.type("Name", " Wren ")
  tab.click("Set afloat")
  expect tab.count(role(:dialog)) == 0 and residents(tab).last() == "Wren"
  expect tab.texts(css("aside article h2")) == ["Wren"] and tab.texts(css("aside .score")) == scores
  expect ["Child of Pip and Stilts", "Child of Stilts and Pip"].any(it => tab.is_visible(it))
  expect tab.has_text(css("aside .folds"), "Generation 3") and tab.count(css(".pet")) == 7
}

test "a child's share of each parent is the same in the litter as when it's unfolded" {
  tab = open_pond()
  tab.click("Pair")
  promised = tab.texts(css("[aria-label='Child 1'] .shares"))[0]
  tab.click("Set afloat")
  tab.click("Unfold")
  sources = tab.texts(css(".source"))
  from_moss = sources.count(it => it == "from Moss")
  from_pip = sources.count(it => it == "from Pip" or it.ends_with(", through Pip"))
  expect promised.starts_with("Folds: {from_moss} from Moss, {from_pip} from Pip")
  expect from_moss + from_pip + sources.count(it => it == "new in Tuck") == sources.size
}

test "soggy and hungry creatures can't pair, on either side" {
  tab = open_pond()
  for (name, why) in [
    ("Bun", "It's too soggy to hop or pair. Dry it out."),
    ("Skiff", "It's too hungry to pair. Feed it first."),
  ] {
    pick(tab, name)
    expect tab.is_disabled("Pair") and tab.is_visible(why)
  }

  pick(tab, "Moss")
  tab.click("Pair")
  expect tab.is_disabled("With Bun") and tab.is_disabled("With Skiff")
  expect not tab.is_disabled("With Pip") and tab.count(css("[aria-label='With Moss']")) == 0
}

test "one that's drying can't pair, on either side" {
  tab = open_pond()
  pick(tab, "Moss")
  tab.click("Dry out")
  expect tab.is_disabled("Pair") and tab.is_visible("It can pair once it's back in the water.")
  pick(tab, "Pip")
  tab.click("Pair")
  expect tab.is_disabled("With Moss") and not tab.is_disabled("With Pinch")
}

test "pairing leaves both parents hungry, and nobody else" {
  tab = open_pond()
  breed(tab, "Moss", "Pinch", "Wren")
  tab.reload()
  expect ["Moss", "Pinch", "Wren", "Stilts"].map(name => status_of(tab, name))
    == ["Hungry", "Hungry", "Hungry", "Ready"]
}

test "with nobody ready, there's no litter" {
  tab = open_pond()
  breed(tab, "Moss", "Pinch", "Wren")
  tab.store(:local, "conditions", `[[5, {"fullness": 80}]]`)
  tab.reload()
  pick(tab, "Pip")
  tab.click("Pair")
  expect tab.is_visible("Nobody else is ready. A partner has to be dry and fed.")
  expect tab.count(css(".litter")) == 0
}

test "backing out costs nothing, and the same litter is waiting" {
  tab = open_pond()
  tab.click("Pair")
  scores = tab.texts(css(".litter .score"))
  tab.click("Close")
  expect residents(tab).size == 6 and status_of(tab, "Pip") == "Ready"
  tab.click("Pair")
  expect tab.texts(css(".litter .score")) == scores and scores.size == 9
}

test "a blank or borrowed name is refused, even by Enter" {
  tab = open_pond()
  tab.click("Pair")
  for (name, why) in [(" ", "It needs a name."), ("moss", "There's already a Moss.")] {
    tab.type("Name", name)
    tab.press_in("Name", "enter")
    expect tab.is_visible(why) and tab.is_disabled("Set afloat") and residents(tab).size == 6
  }
}

test "the pond holds ten, even when two tabs fill it at once" {
  (tab, other) = (open_pond(), open_pond())
  pick(other, "Pip")
  other.click("Pair")
  for name in ["A", "B", "C", "D"] { breed(tab, "Moss", "Pinch", name) }
  expect residents(tab).size == 10 and residents(other) == residents(tab)
  expect other.is_disabled("Set afloat")
  pick(tab, "Pip")
  expect tab.is_disabled("Pair")
  expect tab.is_visible("The pond is full. Press someone into the album to make room.")
}

test "a litter says how many of a child's folds are skipped" {
  tab = open_pond()
  tab.click("Pair")
  chosen =
    tab.texts(css(".shares")).find_where(it => it.contains("skipped")) else panic("none has any")
  promised = tab.texts(css(".shares"))[chosen]
  tab.click("Child {chosen + 1}")
  tab.click("Set afloat")
  tab.click("Unfold")
  expect promised.ends_with("({tab.count(css(".steps .skipped"))} skipped)")
}

test "a litter counts a fold that's too thick as skipped" {
  // Nobody in a new pond's litters has such a fold, so a newcomer changes them.
  tab = open_pond_with([Creature.by_hand("Roll", :jade, tight_roll())])
  pick(tab, "Bun")
  tab.click("Dry out")
  wait(6s)
  tab.click("Pair")
  tab.click("With Stilts")
  expect tab.texts(css(".shares"))[0].ends_with("(2 skipped)")
  tab.click("Set afloat")
  tab.click("Unfold")
  expect tab.texts(css(".steps em")) == List.filled(2, Text("Skipped: crosses more than 6 layers"))
}

test "each child of Moss and Pinch unfolds to show creases from both" {
  tab = open_pond()
  pick(tab, "Moss")
  tab.click("Pair")
  tab.click("With Pinch")
  tab.click("Child {each(1..=3)}")
  tab.click("Set afloat")
  tab.click("Unfold")
  for paper in [Dye.moss, :poppy] {
    expect tab.count(css(".pattern .crease[stroke='{paper.ink}']")) > 0
  }
}

test "if two can't both leave a crease, each child's card says whose is missing" {
  tab = open_pond_with([halved("Ray"), halved("Sam", color: :olive)])
  for name in ["Ray", "Sam"] {
    pick(tab, name)
    tab.click("Feed")
    wait(1s)
  }

  tab.click("Pair")
  tab.click("With Ray")
  warnings = tab.texts(css(".litter .missing"))
  expect tab.count(css(".litter .choice")) == 3 and warnings.size == 3
  kept = each(0..3)
  tab.click("Child {kept + 1}")
  tab.click("Set afloat")
  expect residents(tab).last() == "Tuck"
  tab.click("Unfold")
  (made, skipped) = (tab.texts(css("li:not(.skipped) .source")), tab.texts(css(".skipped .source")))
  (shown, missing) = if made.has("from Ray") { ("Ray", "Sam") } else { ("Sam", "Ray") }
  expect made.has("from {shown}")
    and skipped.has("from {missing}")
    and not made.has("from {missing}")
  expect warnings[kept] == "No crease from {missing}"
}

test "no card in a new pond's litters says that a crease is missing" {
  tab = open_pond()
  all_fed = List.filled_by(6, id => `[ID, {"fullness": 80}]`.replace("ID", "{id}"))
  tab.store(:local, "conditions", "[{all_fed.join(",")}]")
  tab.reload()
  names = residents(tab)
  for at in 1..6 {
    pick(tab, names[at])
    tab.click("Pair")
    for partner in names[..at] {
      tab.click("With {partner}")
      expect tab.count(css(".litter .choice")) == 3
      expect not tab.has_text(css(".litter"), "No crease from")
    }

    tab.click("Close")
  }
}

fn litters_scores(tab: BrowserTab) -> List<Text> {
  tab.texts(css(".litter .score")).chunks(3).map(scores => scores.join(", "))
}

test "Pip and Moss have the litter that they've always had" {
  tab = open_pond()
  for target in ["Pair", "With Moss"] { tab.click(target) }
  expect litters_scores(tab) == ["41, 40, 61", "54, 28, 42", "13, 65, 10"]
  expect tab.texts(css(".shares")) == [
    "Folds: 2 from Moss, 5 from Pip",
    "Folds: 8 from Moss, 1 from Pip",
    "Folds: 2 from Moss, 5 from Pip (1 skipped)",
  ]
}

test "two halved squares have the litter that they've always had, though no mix shows both" {
  tab = open_pond()
  for name in ["Ray", "Sam"] {
    set_afloat(tab, name)
    tab.click("Feed")
    wait(1s)
  }

  for target in ["Pair", "With Ray"] { tab.click(target) }
  expect litters_scores(tab) == ["37, 28, 56", "69, 12, 32", "30, 40, 53"]
  expect tab.texts(css(".litter .missing"))
    == ["No crease from Sam", "No crease from Sam", "No crease from Ray"]
}

import ./founders { first_album }

const moss = 0
const pinch = 1
const stilts = 4
const pip = 5

// A child with the first fold of one parent, and all of the other's.
fn child_of(family: Album, first: Id, second: Id) -> Creature {
  head = family.creatures[first].genes[..1].map(gene => gene.handed_down(first))
  rest = family.creatures[second].genes.map(gene => gene.handed_down(second))
  Creature { name: "Kid", face: :moss, back: :moss, parents: [first, second], genes: head + rest }
}

test "a fold keeps its author down the generations" {
  var family = first_album()
  kid = family.add(child_of(family, moss, pip)) else panic("it was refused")
  expect family.authors(kid) == [moss, pinch, stilts, pip]
  expect family.creatures[kid].folds_from(pip) == 7
  expect family.generations() == [1, 1, 1, 1, 1, 2, 3]
}

test "a fold that its parent doesn't have isn't accepted" {
  family = first_album()
  honest = child_of(family, moss, pip)
  expect is_descended(honest, family.creatures)
  expect not is_descended(Creature { ..honest, parents: [pinch, pip] }, family.creatures)
  expect not is_descended(honest, family.creatures[..pip])

  var forged = copy honest
  forged.genes[0].origin = :inherited(moss, pinch)
  expect not is_descended(forged, family.creatures)
}

test "an author's creases are the color of its paper" {
  inks = first_album().inks(pip)
  expect (inks.get(pinch), inks.get(stilts), inks.get(pip))
    == (some(:poppy), some(:violet), some(:tangerine))
}

test "authors with the same paper get different inks" {
  expect without_repeats([:moss, :moss, :poppy]) == [:moss, :cornflower, :poppy]
  expect Set.of(without_repeats(List.filled(12, Dye.jade))).size == 12

  // The one color that's left goes to the repeat, and not one that's wanted further on.
  expect without_repeats([Dye.poppy] + Dye.all[..11]) == [Dye.poppy, :blossom] + Dye.all[1..11]
}

test "a saved album reads back, unless its history has been tampered with" {
  text = json.encode(first_album())
  expect json.try_decode<Album>(text) == first_album()
  expect json.try_decode<Album>(text.replace(`"parents":[1,4]`, `"parents":[1,2]`)) is none
}

fn read_with_pips_parents(parents: Str) -> Album? {
  json.try_decode<Album>(json.encode(first_album()).replace("[1,4]", parents))
}

test "a saved child needs two different parents, and a fold from each" {
  for parents in ["[1,4,0]", "[1,4,4]", "[1,1,4]", "[1]", "[]"] {
    expect read_with_pips_parents(parents) is none
  }

  expect read_with_pips_parents("[4,1]") is not none
}

test "a child that takes after just one parent isn't accepted" {
  var family = first_album()
  genes = family.creatures[moss].genes.map(gene => gene.handed_down(moss))
  couples: List<List<Id>> = [[moss], [moss, moss], [moss, pinch], [pinch, moss]]
  for parents in couples {
    expect family.add(Creature { name: "Kid", face: :moss, back: :moss, parents, genes }) is none
  }
}

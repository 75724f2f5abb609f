import ./founders { first_album }

fn named(name: Str) -> Creature { Creature { ..first_album().creatures[0], name } }

test "suggested names are never in use" {
  expect unused([named("Pleat")], 3) == ["Tuck", "Dimple", "Nib"]
  expect unused(suggestions.map(name => named(name)), 2) == ["Tuck 2", "Pleat 2"]
}

test "a name has to be there, short and new" {
  family = [named("Moss")]
  expect objection("Mossy", family) is none
  expect objection("  ", family) == "It needs a name."
  expect objection("a".repeat(21), family) == "Keep it to 20 letters."
  expect objection("MOSS", family) == "There's already a Moss."
}

test "a name isn't suggested if it's in use in small letters" {
  expect unused([named("tuck")], 1) == ["Pleat"]
}

test "a name can't be invisible, or differ from another only by what's invisible" {
  expect objection("\u{200b}", []) == "It needs a name."
  expect objection("Tuck  2", [named("Tuck 2")]) == "There's already a Tuck 2."
}

type Disguise = small_letters | capitals | double_space | hard_space | zero_width | soft_hyphen

fn disguised(name: Str, how: Disguise) -> Text {
  match how {
    :small_letters => unicode.lower(name)
    :capitals => unicode.upper(name)
    :double_space => name.replace(" ", "  ")
    :hard_space => name.replace(" ", "\u{a0}")
    :zero_width => "\u{200b}{name}"
    :soft_hyphen => "{name}\u{ad}"
  }
}

test "a name that reads like one in use is neither accepted nor suggested" (
  first: Disguise,
  second: Disguise,
) {
  family = suggestions.map(name => named(name))
  lookalike = disguised(disguised("Tuck 2", first), second)
  expect objection(lookalike, family) is none
  expect objection(lookalike, family + [named("Tuck 2")]) == "There's already a Tuck 2."
  expect unused(family + [named(lookalike)], 1) == ["Pleat 2"]
  expect objection(disguised(disguised(" ", first), second), family) == "It needs a name."
}

test "one that has gone is numbered once its name is taken again" {
  family = ["Bun", "Moss", "bun", "Pip", "Bun"].map(name => named(name))
  expect with_namesakes_numbered(family, Set.of([0, 1, 2]))
    == ["Bun the 1st", "Moss", "bun the 2nd", "Pip", "Bun"]
  expect with_namesakes_numbered(family[..3], Set.of([0, 2])) == ["Bun the 1st", "Moss", "bun"]
  expect [3, 4, 11, 12, 13, 21, 112].map(ordinal)
    == ["3rd", "4th", "11th", "12th", "13th", "21st", "112th"]
}

type Pick = Int where 0 <= it <= 4

test "no two who have ever been are called the same" (picks: List<Pick>) {
  choices: List<Text> = ["Bun", "BUN", "Bun the 1st", "bun the 2nd", "Bun the 1st the 1st"]
  model = named("")
  var family = List<Creature>(), gone = Set<Id>()
  for pick in picks {
    // Whoever has the name is let go, to free it.
    for id, member in family {
      if objection(choices[pick], [member]) is not none { _ = gone.add(id) }
    }

    family.push(Creature { ..model, name: choices[pick] })
  }

  expect Set.of(with_namesakes_numbered(family, gone).map(name => unicode.lower(name))).size
    == family.size
}

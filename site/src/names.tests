import ./founders { first_album }

fn named(name: Str) -> Creature { Creature { ..first_album().creatures[0], name } }

test "suggested names are never in use" {
  expect unused([named("Pleat")], 3) == ["Tuck", "Dimple", "Nib"]
  expect unused(suggestions.map(name => named(name)), 2) == ["Tuck 2", "Pleat 2"]
}

test "a name has to be there, short and new" {
  family = [named("Moss")]
  expect objection("Mossy", family) is none
  expect objection("  ", family) == "It needs a name."
  expect objection("a".repeat(21), family) == "Keep it to 20 letters."
  expect objection("MOSS", family) == "There's already a Moss."
}

test "a name isn't suggested if it's in use in small letters" {
  expect unused([named("tuck")], 1) == ["Pleat"]
}

test "a name can't be invisible, or differ from another only by what's invisible" {
  expect objection("\u{200b}", []) == "It needs a name."
  expect objection("Tuck  2", [named("Tuck 2")]) == "There's already a Tuck 2."
}

type Disguise = small_letters | capitals | double_space | hard_space | zero_width | soft_hyphen

fn disguised(name: Str, how: Disguise) -> Text {
  match how {
    :small_letters => unicode.lower(name)
    :capitals => unicode.upper(name)
    :double_space => name.replace(" ", "  ")
    :hard_space => name.replace(" ", "\u{a0}")
    :zero_width => "\u{200b}{name}"
    :soft_hyphen => "{name}\u{ad}"
  }
}

test "a name that reads like one in use is neither accepted nor suggested" (
  first: Disguise,
  second: Disguise,
) {
  family = suggestions.map(name => named(name))
  lookalike = disguised(disguised("Tuck 2", first), second)
  expect objection(lookalike, family) is none
  expect objection(lookalike, family + [named("Tuck 2")]) == "There's already a Tuck 2."
  expect unused(family + [named(lookalike)], 1) == ["Pleat 2"]
  expect objection(disguised(disguised(" ", first), second), family) == "It needs a name."
}

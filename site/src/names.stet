// Names for new creatures.
import unicode
import ./creature { Creature, Id, max_name_length }

const suggestions: List<Text> = [
  "Tuck", "Pleat", "Dimple", "Nib", "Crimp", "Wisp", "Pebble", "Minnow", "Quill", "Fern", "Ripple",
  "Button", "Sedge", "Kite", "Puddle", "Washi", "Clover", "Ruffle", "Tansy", "Dab", "Yuzu", "Reed",
  "Mochi", "Thimble", "Sprig", "Plink", "Cress", "Folio", "Hazel", "Scrap", "Juniper", "Bobbin",
  "Drizzle", "Kozo", "Nettle", "Doily", "Teal", "Parcel", "Sorrel", "Hiccup",
]

// Names are the same if they differ only in case, in spacing or by characters that don't show.
fn reading_of(name: Str) -> Text {
  visible = unicode.split_where(name, unicode.is_default_ignorable).join("")
  unicode.name_key(unicode.words(visible).join(" "))
}

// Some names that nobody has yet. Once the list is used up, it comes round again with a number.
pub fn unused(creatures: [Creature], count: Size) -> List<Text> {
  claim result.size == count

  taken = Set.of(creatures.map(it => reading_of(it.name)))
  var found = List<Text>()
  var at = 0
  while found.size < count {
    (round, word) = (at / suggestions.size, suggestions[at % suggestions.size])
    name = if round == 0 { word } else { "{word} {round + 1}" }
    if not taken.has(reading_of(name)) { found.push(name) }
    at += 1
  }

  found
}

// Creases are credited by name, so no two creatures in the album may share one.
pub fn objection(name: Str, creatures: [Creature]) -> Text? {
  key = reading_of(name)
  if key.is_empty() { return "It needs a name." }
  if name.char_count() > max_name_length { return "Keep it to {max_name_length} letters." }
  namesake = try creatures.first_where(it => reading_of(it.name) == key)
  "There's already a {namesake.name}."
}

// What each creature is called, by its id. One that has gone is still credited with its creases and
// its ribbons, so it gets a number once a newcomer has taken its name.
pub fn with_namesakes_numbered(creatures: [Creature], gone: Set<Id>) -> List<Text> {
  claim result.size == creatures.size
  claim every id, member in creatures { gone.has(id) or result[id] == member.name }

  keys = creatures.map(it => reading_of(it.name))
  var newest = Map<Text, Id>()
  for id, key in keys { newest[key] = id }

  var found = List<Text>(), counts = Map<Text, Int>()
  for id, member in creatures {
    var name = member.name

    // A player may have typed the numbered name too, and then that number is passed over.
    while gone.has(id) and newest.get(reading_of(name)) is some(holder) and holder != id {
      edit count = counts.get_or_insert(keys[id], 0)
      count += 1
      name = "{member.name} the {ordinal(count)}"
    }

    found.push(name)
  }

  found
}

fn ordinal(number: Int) -> Text {
  match number % 10 {
    _ if 11 <= number % 100 <= 13 => "{number}th"
    1 => "{number}st"
    2 => "{number}nd"
    3 => "{number}rd"
    else => "{number}th"
  }
}

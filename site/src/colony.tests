import json
import ./helpers { halved }

const moss = 0
const pinch = 1

test "only a pressed creature is let go, and only the one that was shown" {
  var colony = Colony()
  everyone = founders.first_album().creatures
  expect not colony.let_go(moss, everyone[moss])
  colony.press(moss)
  expect not colony.let_go(moss, everyone[pinch]) and not colony.let_go(6, everyone[moss])
  expect colony.listed() == [0, 1, 2, 3, 4, 5]
  expect colony.let_go(moss, everyone[moss])
  expect colony.listed() == [1, 2, 3, 4, 5]
  expect not colony.recall(moss) and not colony.let_go(moss, everyone[moss])
}

type Someone = Int where 0 <= it <= 8
type Deed = fold | press(Someone) | recall(Someone) | let_go(Someone) | reload
type Place = pond | pressed | away

test "everyone is where a plain list of places says" (deeds: List<Deed>) {
  var colony = Colony(), places = List.filled(6, Place.pond)
  for deed in [Deed.press(moss), :press(pinch), :let_go(pinch)] + deeds {
    has_room = places.count(it => it == :pond) < 10
    match deed {
      :fold => {
        _ = colony.welcome(halved("Kit"))
        if has_room { places.push(:pond) }
      }
      :press(id) => {
        colony.press(id)
        if places.get(id) == :pond { places[id] = :pressed }
      }
      :recall(id) => {
        _ = colony.recall(id)
        if places.get(id) == :pressed and has_room { places[id] = :pond }
      }
      :let_go(id) => {
        if colony.album.creatures.get(id) is some(member) { _ = colony.let_go(id, member) }
        if places.get(id) == :pressed { places[id] = :away }
      }
      :reload => colony = json.decode<Colony>(json.encode(colony))
    }
  }

  ids = List.filled_by(places.size, id => id)
  expect colony.residents.sorted() == ids.filter(id => places[id] == :pond)
  expect colony.listed() == ids.filter(id => places[id] != :away)
}

fn read_save(ending: Str) -> Colony? {
  family = json.encode(founders.first_album())
  json.try_decode<Colony>("\{\"album\":{family},\"residents\":[1,2],\"winners\":[]{ending}}")
}

test "a save from before anyone could be let go lists everyone" {
  expect read_save("")?.listed() == some([0, 1, 2, 3, 4, 5])
}

test "a save is refused if one who has gone is in the pond, or was never in the album" {
  expect read_save(`,"gone":[5,0]`)?.listed() == some([1, 2, 3, 4])
  expect read_save(`,"gone":[1]`) is none and read_save(`,"gone":[6]`) is none
}

import ./helpers { halved }

// With so few names, the two tabs often choose the same one.
type Name = ash | birch | cedar | dock | elm | fir
type Someone = Int where 0 <= it <= 9

type Deed =
  | fold(Name)
  | pair(Name, Someone, Someone)
  | press(Someone)
  | recall(Someone)
  | let_go(Someone)

// Every founder has the same fold, so one that's taken for another still passes for a parent.
fn child(name: Str, elders: [Creature], first: Id, second: Id) -> Creature {
  genes = [first, second].map(parent => elders[parent].genes[0].handed_down(parent))
  Creature { ..halved(name), parents: [first, second], genes }
}

fn named(colony: Colony, ids: [Id]) -> List<Text> { ids.map(id => colony.album.creatures[id].name) }

fn after(take colony: Colony, deeds: [Deed], can_save: Bool) -> Colony {
  for deed in deeds {
    (elders, taken) = (colony.album.creatures, named(colony, colony.listed()))

    // The newest are counted first, so that newcomers often become parents.
    newest = List.filled_by(10, back => (elders.size - 1 - back).floor_mod(elders.size))
    match deed {
      :fold(name) => if not taken.has(name.name) { _ = colony.welcome(halved(name.name)) }
      :pair(name, first, second) => if not taken.has(name.name) {
        _ = colony.welcome(child(name.name, elders, newest[first], newest[second]))
      }
      :press(who) => colony.press(newest[who])
      :recall(who) => _ = colony.recall(newest[who])
      :let_go(who) => if can_save { _ = colony.let_go(newest[who], elders[newest[who]]) }
    }
  }

  colony
}

// Its parents and the author of each fold, by name.
fn pedigree(colony: Colony, id: Id) -> List<Text> {
  member = colony.album.creatures[id]
  named(colony, [id] + member.parents + member.genes.map(gene => gene.author(id)))
}

test "a merge keeps all that doesn't clash, going by names alone" (
  before: List<Deed>,
  unsaved: List<Deed>,
  saved: List<Deed>,
) {
  base = after(Colony(), [Deed.press(0), :press(1)] + before[..min(before.size, 3)], true)
  (mine, theirs) = (after(base, unsaved, false), after(base, saved, true))
  Merged { colony, ids, left_out } = merge(base, mine, theirs)

  var lost = List<Id>(), names_kept = named(theirs, theirs.listed())
  for id, member in mine.album.creatures {
    if id < base.album.creatures.size { continue }
    if names_kept.has(member.name) or member.parents.any(parent => lost.has(parent)) {
      lost.push(id)
    } else {
      names_kept.push(member.name)
    }
  }

  expect named(colony, colony.listed()) == names_kept
  for id, new_id in ids {
    expect (new_id is none) == lost.has(id)
    if new_id is some(at) { expect pedigree(colony, at) == pedigree(mine, id) }
  }

  pressed = base.residents.filter(id => not mine.residents.has(id))
  staying = theirs.residents.filter(id => not pressed.has(id))
  arriving = mine.residents
    .filter(id => not base.residents.has(id) and not lost.has(id))
    .filter(id => id >= base.album.creatures.size or not (theirs.gone.has(id) or staying.has(id)))
  wanted = named(theirs, staying) + named(mine, arriving)
  expect named(colony, colony.residents) == wanted[..min(wanted.size, 10)]

  // Those that find no place are reported, and so are those that the other tab has let go.
  let_go = mine.residents.filter(
    id => id < base.album.creatures.size and not base.residents.has(id) and theirs.gone.has(id)
  )
  expect named(colony, left_out).sorted()
    == (wanted[min(wanted.size, 10)..] + named(mine, let_go)).sorted()
}

test "if the other tab has started a new pond, only those whose parents are in it are kept" {
  base = after(Colony(), [:fold(:ash)], true)
  mine = after(base, [:pair(:birch, 0, 1), :fold(:cedar), :pair(:dock, 0, 3)], false)
  theirs = after(Colony(), [:fold(:elm)], true)
  Merged { colony, ids, .. } = merge(base, mine, theirs)
  expect ids[5..] == [some(5), none, none, some(7), some(8)]
  expect pedigree(colony, 8)[..3] == ["dock", "cedar", "Pip"]
}

// Goals for a breeder. Only a child can win one, and each is won once.
import json { Json }
import ./album { Album }
import ./creature { Id }
import ./founders
import ./traits { Talent }

pub table Ribbon | title: Str     | task: Str {
  firstborn      | "Firstborn"    | "any child"
  spring_heels   | "Spring heels" | "Hop 85 or more"
  paper_boat     | "Paper boat"   | "Float 85 or more"
  crumb_net      | "Crumb net"    | "Catch 85 or more"
  all_rounder    | "All-rounder"  | "45 or more in all three"
  patchwork      | "Patchwork"    | "creases by 5 creatures"
  old_family     | "Old family"   | "generation 7"
  heirloom       | "Heirloom"     | "a crease that you made"
}

pub Ribbon is Json

// The ribbons that this creature is good enough for.
pub fn deserved(family: Album, id: Id) -> List<Ribbon> {
  require id < family.creatures.size
  spec is_bred = id >= 6 and not family.creatures[id].parents.is_empty()
  claim every ribbon: Ribbon {
    result.has(ribbon) == (is_bred and does_task(ribbon, family, id))
  }

  member = family.creatures[id]
  if member.parents.is_empty() or id < founders.first_family_size { return [] }
  shape = traits.measure(member.paper().scraps)
  authors = family.crease_authors(id)
  Ribbon.all.filter(ribbon => match ribbon {
    :firstborn => true
    :spring_heels => shape.score(:hop) >= 85
    :paper_boat => shape.score(:float) >= 85
    :crumb_net => shape.score(:catch) >= 85
    :all_rounder => Talent.all.all(talent => shape.score(talent) >= 45)
    :patchwork => authors.size >= 5
    :old_family => family.generations()[id] >= 7
    :heirloom => authors.any(author => is_players_own(family, author))
  })
}

// Each ribbon's task, as the board words it. The player's founders come after the first six.
pub spec fn does_task(ribbon: Ribbon, family: Album, id: Id) -> Bool {
  shape = traits.measure(family.creatures[id].paper().scraps)
  (hop, float, catching) = (shape.score(:hop), shape.score(:float), shape.score(:catch))
  match ribbon {
    :firstborn => true
    :spring_heels => hop >= 85
    :paper_boat => float >= 85
    :crumb_net => catching >= 85
    :all_rounder => hop >= 45 and float >= 45 and catching >= 45
    :patchwork => family.crease_authors(id).size >= 5
    :old_family => family.generations()[id] >= 7
    :heirloom => any author in 6..family.creatures.size {
      family.creatures[author].parents.is_empty() and family.has_crease_by(id, author)
    }
  }
}

fn is_players_own(family: Album, id: Id) -> Bool {
  id >= founders.first_family_size and family.creatures[id].parents.is_empty()
}

// Goals for a breeder. Only a child can win one, and each is won once.
import json { Json }
import ./album { Album }
import ./creature { Id }
import ./founders
import ./traits { Talent }

pub table Ribbon | title: Str     | task: Str {
  firstborn      | "Firstborn"    | "any child"
  spring_heels   | "Spring heels" | "Hop 85 or more"
  paper_boat     | "Paper boat"   | "Float 85 or more"
  crumb_net      | "Crumb net"    | "Catch 85 or more"
  all_rounder    | "All-rounder"  | "45 or more in all three"
  patchwork      | "Patchwork"    | "folds by 5 creatures"
  old_family     | "Old family"   | "generation 7"
  heirloom       | "Heirloom"     | "a fold that you made"
}

pub Ribbon is Json

// The ribbons that this creature is good enough for.
pub fn deserved(family: Album, id: Id) -> List<Ribbon> {
  member = family.creatures[id]
  if member.parents.is_empty() or id < founders.first_family_size { return [] }
  shape = traits.measure(member.paper().scraps)
  authors = family.authors(id)
  Ribbon.all.filter(ribbon => match ribbon {
    :firstborn => true
    :spring_heels => shape.score(:hop) >= 85
    :paper_boat => shape.score(:float) >= 85
    :crumb_net => shape.score(:snag) >= 85
    :all_rounder => Talent.all.all(talent => shape.score(talent) >= 45)
    :patchwork => authors.size >= 5
    :old_family => family.generations()[id] >= 7
    :heirloom => authors.any(author => is_players_own(family, author))
  })
}

fn is_players_own(family: Album, id: Id) -> Bool {
  id >= founders.first_family_size and family.creatures[id].parents.is_empty()
}

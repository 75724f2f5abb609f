// Says where a creature's folds came from.
import ./creature { Creature, Gene, Id }
import ./dye { Dye }
import ./game/dialogs
import ./game/family
import ./paper { Step }
import ./portrait { Portrait }
import ./wording

pub view Parents(member: Creature) {
  <div class="parents">
    for id in member.parents {
      parent = family.creatures.get(id) else continue
      if family.gone.has(id) {
        <div class="parent"><Share child={member} id={id} parent={parent}/></div>
      } else {
        <button
          class="plain parent"
          aria-label="Unfold {parent.name}"
          on.click={dialogs.unfold(id)}
        >
          <Share child={member} id={id} parent={parent}/>
        </button>
      }
    }
    if member.parents.is_empty() {
      <p>"{member.name} was folded by hand, so every crease is its own."</p>
    }
  </div>
}

view Share(child: Creature, id: Id, parent: Creature) {
  <Portrait of={parent}/>
  <span>
    "{child.folds_from(id).with_noun("fold", "folds")} from " <b>{family.name_of(id)}</b>
    if family.gone.has(id) { ", who has drifted away" }
  </span>
}

pub view Ancestors(id: Id, member: Creature, inks: Map<Id, Dye>, has_links: Bool = true) {
  live creased = creature.made(member.genes)

  <div class="ancestors">
    <h3>"Creases introduced by"</h3>
    <ul>
      for author, color in inks {
        made = @creased.count(gene => gene.author(id) == author)
        skipped = member.genes.count(gene => gene.author(id) == author) - made
        <li>
          <i style.background-color={color.ink}></i>
          if author == id {
            <span>"{member.name} itself"</span>
          } else if has_links and not family.gone.has(author) {
            <button class="link" on.click={dialogs.unfold(author)}>{family.name_of(author)}</button>
          } else {
            <span>{family.name_of(author)}</span>
          }
          <small>{credit(made, skipped)}</small>
        </li>
      }
    </ul>
  </div>
}

fn credit(made: Int, skipped: Int) -> Text {
  (if made == 0 { "no crease" } else { made.with_noun("step", "steps") })
    + if skipped > 0 { ", {skipped} skipped" } else { "" }
}

// `current` and the choice count the steps from 1.
pub view Steps(id: Id, member: Creature, steps: [Step], inks: [Dye], current: Int, on.choose: Int) {
  <ol class="steps" aria-label="Steps">
    for i, step in steps key i {
      <li class.skipped={step.outcome != :made}>
        <button
          class="plain"
          aria-current={if i + 1 == current { "step" }}
          on.click={on.choose(i + 1)}
        >
          <span class="count" style.border-color={inks[i].ink}>{i + 1}</span>
          <span class="what">
            <span class="instruction">{wording.instruction(step.fold)}</span>
            if wording.trouble(step.outcome) is some(why) { <em>"Skipped: {why}"</em> }
          </span>
          <small class="source">{source(member.genes[i], id)}</small>
        </button>
      </li>
    }
  </ol>
}

pub fn source(gene: Gene, carrier: Id) -> Text {
  author = family.name_of(gene.author(carrier))
  parent = gene.parent() else return "new in {author}"
  if parent == gene.author(carrier) {
    "from {author}"
  } else {
    "from {author}, through {family.name_of(parent)}"
  }
}

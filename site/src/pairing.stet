// Pairs a creature with a partner, and lets the player keep one child of their litter.
import ./breeding
import ./creature { Creature, Id }
import ./figure { Figure }
import ./game/deeds
import ./game/dialogs
import ./game/family
import ./game/scene
import ./naming { LaunchForm }
import ./panel { Panel }
import ./portrait { Framed, Portrait }
import ./roster { StatusWord }
import ./talents { Talents }
import ./traits

pub view Pairing(id: Id) {
  live others = family.residents.filter(other => other != id)
  live willing = @others.filter(other => scene.status_of(other) == :ready)
  live partner = @willing.first_where(other => dialogs.partner == other) else @willing.first()

  <Panel title="Pairing {family.name_of(id)}" on.close={dialogs.close()}>
    <div class="pairing">
      <div class="couple">
        <div class="suitor"><Candidate id={id}/></div>
        <span class="plus" aria-hidden="true">"+"</span>
        <div class="partners" role="group" aria-label="Partner">
          for other in @others {
            <button
              class="plain choice"
              aria-label="With {family.name_of(other)}"
              aria-pressed={@partner == other}
              disabled={not @willing.has(other)}
              on.click={dialogs.pick_partner(other)}
            >
              <Candidate id={other}/>
            </button>
          }
        </div>
      </div>
      if scene.status_of(id) != :ready {
        // It may have had a child in another tab since this opened.
        <p class="empty">"{family.name_of(id)} has to be dry and fed before it pairs again."</p>
      } else if @partner is some(other) {
        <Litter first={id} second={other}/>
      } else {
        <p class="empty">"Nobody else is ready. A partner has to be dry and fed."</p>
      }
    </div>
  </Panel>
}

view Candidate(id: Id) {
  member = family.creatures.get(id) else return
  pet = scene.pond.find(id) else return

  <div class="thumb"><Portrait of={member} mood={portrait.mood_for(pet.status())}/></div>
  <b>{member.name}</b>
  if pet.status() == :ready {
    <Talents of={pet.traits} is_brief={true}/>
  } else {
    <StatusWord status={pet.status()}/>
  }
}

view Litter(first: Id, second: Id) {
  var kept = 0
  var name: Text? = none

  live children = breeding.litter(family.album, first, second)

  <h3>"Their folds could mix in these ways. Keep one."</h3>
  <div class="litter">
    for i, child in @children key i {
      <button
        class="plain choice"
        aria-label="Child {i + 1}"
        aria-pressed={@kept == i}
        on.click={@kept = i}
      >
        <Child of={child}/>
      </button>
    }
  </div>
  <LaunchForm
    typed={@name}
    on.rename={@name = value}
    on.launch={_ = deeds.launch(Creature { ..@children[@kept], name: value })}
  />
}

view Child(of: Creature) {
  live whole = of.paper()
  live skipped = @whole.steps.count(step => step.outcome != :made)

  <div class="frame"><Framed shape={Figure(@whole.scraps, of.face, of.back)}/></div>
  <div class="facts">
    <Talents of={traits.measure(@whole.scraps)} is_brief={true}/>
    <p class="shares">{shares(of, @skipped)}</p>
    for parent in of.missing_parents() {
      <p class="missing danger">"No crease from {family.name_of(parent)}"</p>
    }
  </div>
}

fn shares(child: Creature, skipped: Int) -> Text {
  var parts = child.parents.sorted().map(id => "{child.folds_from(id)} from {family.name_of(id)}")
  if child.folds_from(none) > 0 { parts.push("{child.folds_from(none)} new") }
  "Folds: {parts.join(", ")}" + if skipped > 0 { " ({skipped} skipped)" } else { "" }
}

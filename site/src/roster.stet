// A button for each resident, which is easier to hit than one that's hopping.
import ./colony
import ./creature { Id }
import ./game/family
import ./game/scene
import ./game/selection
import ./portrait { Portrait }
import ./swimmer { Status }

pub view Roster() {
  <ul class="roster" aria-label="Residents">
    for id in family.residents {
      <li><Resident id={id}/></li>
    }
    for place in family.residents.size..colony.max_residents {
      <li class="vacancy" aria-hidden="true"></li>
    }
  </ul>
}

view Resident(id: Id) {
  live status = scene.status_of(id)

  member = family.creatures.get(id) else return

  <button
    class="plain"
    aria-label={member.name}
    aria-pressed={selection.selected == id}
    on.click={selection.select(id)}
  >
    <Portrait of={member} mood={portrait.mood_for(@status)}/>
    <b>{member.name}</b>
    <StatusWord status={@status}/>
  </button>
}

pub view StatusWord(status: Status) {
  <small class="word is-{status.name}">{status.label}</small>
}

// Asks whether to let a pressed creature go.
import widgets/dialog
import ./creature { Creature, Id }
import ./game/deeds
import ./game/family
import ./portrait { Portrait }

pub view Farewell(id: Id, member: Creature, on.close) {
  live question = "Let {member.name} go for good?"

  // Another tab may return it to the pond, or let it go first.
  task withdraw {
    run while not family.can_let_go(id, member)

    on.close()
  }

  fn say_yes() {
    deeds.let_go(id, member)
    on.close()
  }

  <dialog.AlertDialog class="farewell" aria-label={@question} on.close={on.close()}>
    <div class="question">
      <Portrait of={member}/>
      <h2>{@question}</h2>
    </div>
    <footer>
      <button class="danger" on.click={say_yes()}>"Let go"</button>
      <button autofocus on.click={on.close()}>"Keep"</button>
    </footer>
  </dialog.AlertDialog>
}

// Lists the ribbons, and who has won each.
import icons { Icon }
import ./game/family
import ./ribbons { Ribbon }

pub view RibbonBoard() {
  <section class="sheet" aria-label="Ribbons">
    <header>
      <h2>"Breed for a ribbon"</h2>
      <small>"{family.winners.size} of {Ribbon.all.size} won"</small>
    </header>
    <ul>
      for ribbon in Ribbon.all {
        winner = family.winners.get(ribbon)
        <li class.won={winner is not none}>
          <Icon name={icons.award}/>
          <b>{ribbon.title}</b>
          <small>
            if winner is some(id) { "won by {family.name_of(id)}" } else { "{ribbon.task}" }
          </small>
        </li>
      }
    </ul>
  </section>
}

// A sheet to print, with all that it takes to fold a creature from real paper.
import storage
import ./craft
import ./creature { Creature, Id }
import ./cutout_view { Cutout }
import ./figure
import ./heritage
import ./panel { Panel }
import ./paper { Paper }
import ./ruler { Side }
import ./wording

live size = storage.slot("craft-size", Side.medium)

task retry_save {
  run while @size.has_failed

  loop {
    await sleep(5s)
    @size.change(_ => {})
  }
}

pub view CraftSheet(id: Id, member: Creature, on.close) {
  live whole = member.paper()

  <Panel title="Fold {member.name} for real" on.close={on.close()}>
    <div class="craft">
      <div class="tools row">
        <div class="segmented" role="group" aria-label="Side of the square">
          for side in Side.all {
            <button aria-pressed={@size.value == side} on.click={@size.set(side)}>
              "{side.centimeters} cm"
            </button>
          }
        </div>
      </div>
      <div class="pages">
        <Cutout id={id} member={member} whole={@whole} side={@size.value}/>
        <Diagrams id={id} member={member} whole={@whole} side={@size.value}/>
      </div>
    </div>
  </Panel>
}

view Diagrams(id: Id, member: Creature, whole: Paper, side: Side) {
  live moves = List.filled_by(whole.steps.size, at => craft.move_at(whole, at))
  live outline = figure.outline_of(figure.facets(whole.scraps))

  <ol class="diagrams" aria-label="Diagrams">
    for at, step in whole.steps key at {
      if @moves[at] is some(move) {
        <li>
          <div class="words">
            <b class="numeral">{at + 1}</b>
            <p class="says">{wording.caption(move, side)}</p>
            <small class="whose">{heritage.source(member.genes[at], id)}</small>
          </div>
        </li>
      } else if wording.trouble(step.outcome) is some(why) {
        <li class="passed"><p class="says">"Step {at + 1} is skipped: {why}."</p></li>
      }
    }
    <li class="finished">
      <div class="words"><p class="says">{wording.extent(@outline, side)}</p></div>
    </li>
  </ol>
}

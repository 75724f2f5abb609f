// A sheet to print, with all that it takes to fold a creature from real paper.
import icons { Icon }
import storage
import ./creature { Creature, Id }
import ./cutout_view { Cutout }
import ./diagram_view { Diagrams }
import ./panel { Panel }
import ./ruler { Side }

live size = storage.slot("craft-size", Side.medium)

task retry_save {
  run while @size.has_failed

  loop {
    await sleep(5s)
    @size.change(_ => {})
  }
}

pub view CraftSheet(id: Id, member: Creature, on.close) {
  live whole = member.paper()

  <Panel title="Fold {member.name} for real" on.close={on.close()}>
    <div class="craft">
      <div class="tools row">
        <div class="segmented" role="group" aria-label="Side of the square">
          for side in Side.all {
            <button aria-pressed={@size.value == side} on.click={@size.set(side)}>
              "{side.centimeters} cm"
            </button>
          }
        </div>
        <button class="primary end" on.click={Window.print()}>
          <Icon name={icons.printer}/>"Print"
        </button>
      </div>
      <div class="pages">
        <Cutout id={id} member={member} whole={@whole} side={@size.value}/>
        <Diagrams id={id} member={member} whole={@whole} side={@size.value}/>
      </div>
    </div>
  </Panel>
}

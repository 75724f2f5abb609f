// A sheet to print, with all that it takes to fold a creature from real paper.
import icons { Icon }
import storage
import ./creature { Creature, Id }
import ./cutout_view { Cutout }
import ./diagram_view { Diagrams }
import ./keeping { as_is, first_saved, keeper }
import ./panel { Panel }
import ./ruler { Side }

const size_key = "craft-size"

live size_slot = storage.slot(size_key, Side.medium)
live size = keeper(@size_slot, size_key, first_saved, as_is)

pub view CraftSheet(id: Id, member: Creature, on.close) {
  live whole = member.paper()

  <Panel title="Fold {member.name} for real" on.close={on.close()}>
    <div class="craft">
      <div class="tools row">
        <div class="segmented" role="group" aria-label="Side of the square">
          for side in Side.all {
            <button aria-pressed={@size.value == side} on.click={@size.change(it => it = side)}>
              "{side.centimeters} cm"
            </button>
          }
        </div>
        <button class="primary end" on.click={Window.print()}>
          <Icon name={icons.printer}/>"Print"
        </button>
      </div>
      <div class="pages">
        <Cutout id={id} member={member} whole={@whole} side={@size.value}/>
        <Diagrams id={id} member={member} whole={@whole} side={@size.value}/>
      </div>
    </div>
  </Panel>
}

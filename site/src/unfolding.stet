// Opens a creature step by step, with each crease in the color of the ancestor who introduced it.
import icons { Icon }
import ./craft_sheet { CraftSheet }
import ./creature { Creature, Id }
import ./figure { Figure }
import ./game/dialogs
import ./game/family
import ./heritage { Ancestors, Parents, Steps }
import ./panel { Panel }
import ./paper { Paper }
import ./playhead { playhead }
import ./portrait { Face }
import ./stage
import ./stage_view { Colors, FoldingPaper, Pattern }
import ./wording

pub view Unfolding(id: Id, member: Creature) {
  var is_crafting = false

  live whole = member.paper()
  live inks = family.album.inks(id)
  live step_inks = family.album.step_inks(id)
  live pattern = stage.crease_pattern(@whole)
  live head = playhead(member.genes.size)

  fn open_craft_sheet() {
    @head.hold_at(@head.position)
    @is_crafting = true
  }

  <Panel title="Unfolding {member.name}" on.close={dialogs.stop_unfolding()}>
    <div class="unfolding">
      <div class="player">
        <Table
          whole={@whole}
          colors={Colors { face: member.face, back: member.back, inks: @step_inks }}
          position={@head.position}
          current={@head.current}
        />
        <Controls head={@head} step_count={member.genes.size}/>
      </div>
      <div class="record">
        <button on.click={open_craft_sheet()}>
          <Icon name={icons.scissors}/>"Fold it for real"
        </button>
        <Parents member={member}/>
        <div class="key">
          <Pattern creases={@pattern} inks={@step_inks} current={@head.current - 1}/>
          <Ancestors id={id} member={member} inks={@inks}/>
        </div>
        <Steps
          id={id}
          member={member}
          steps={@whole.steps}
          inks={@step_inks}
          current={@head.current}
          on.choose={@head.go_to(value)}
        />
      </div>
    </div>
  </Panel>
  if @is_crafting {
    <CraftSheet id={id} member={member} on.close={@is_crafting = false}/>
  }
}

view Table(whole: Paper, colors: Colors, position: F64, current: Int) {
  live frame = stage.frame(whole).view_box()
  live eyes = Figure(whole.scraps, colors.face, colors.back).eyes
  live step = whole.steps.get(current - 1)

  <div class="table">
    <svg viewBox={@frame} role="img" aria-label="The paper">
      <FoldingPaper whole={whole} position={position} colors={colors}/>
      if @step is some(step) and step.outcome != :made {
        <path class="skipped-line" d={stage.guide(step.fold.line)}/>
      }
      if position == F64(whole.steps.size) { <Face eyes={@eyes} mood={:bright}/> }
    </svg>
    <p class="caption" role="status">{caption(whole, current)}</p>
  </div>
}

fn caption(whole: Paper, current: Int) -> Text {
  step = whole.steps.get(current - 1) else return "The original square"
  what = wording.trouble(step.outcome).map(why => "Skipped, as it {why}")
    else wording.instruction(step.fold)
  "Step {current} of {whole.steps.size}: {what}"
}

view Controls(head: playhead, step_count: Int) {
  <div class="controls">
    <button
      class="primary"
      on.click={if head.is_playing { head.hold_at(head.position) } else { head.play() }}
    >
      <Icon name={if head.is_playing { icons.pause } else { icons.play }}/>
      if head.is_playing { "Pause" } else if head.position == 0.0 { "Fold up" } else { "Open all" }
    </button>
    <button
      class="icon"
      aria-label="Open one step"
      disabled={head.is_at_start}
      on.click={head.step_back()}
    >
      <Icon name={icons.chevron_left}/>
    </button>
    <input
      type="range"
      aria-label="Steps folded"
      min="0"
      max={step_count}
      step="0.1"
      value={head.position}
      on.input={head.hold_at(value)}
    />
    <button
      class="icon"
      aria-label="Fold one step"
      disabled={head.is_at_end}
      on.click={head.step_forward()}
    >
      <Icon name={icons.chevron_right}/>
    </button>
  </div>
}

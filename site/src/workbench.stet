// Lets the player fold a new founder from a plain square.
import icons { Icon }
import json { Json }
import storage
import ./creature { Creature, max_genes }
import ./draft { Aim, Draft }
import ./dye { Dye }
import ./fold { Fold, Style }
import ./folding_mat { FoldingMat }
import ./game/deeds
import ./game/dialogs
import ./grid { Heading, Line, reach }
import ./keeping { as_is, first_saved, keeper }
import ./naming { LaunchForm }
import ./panel { Panel }
import ./paper
import ./talents { Talents }
import ./traits
import ./wording

// What's on the bench is saved, so that closing the dialog or the page loses nothing.
data Bench { work: Draft = Draft(), color: Dye = :blossom, name: Text? = none }
Bench is Json

const bench_key = "bench"

live bench_slot = storage.slot(bench_key, Bench {})
live bench = keeper(@bench_slot, bench_key, merge_benches, as_is)
live work = @bench.value.work
live color = @bench.value.color
live folds = @work.folds()

fn merge_benches(base: Bench, mine: Bench, theirs: Bench) -> Bench {
  Bench {
    work: first_saved(base.work, mine.work, theirs.work),
    color: first_saved(base.color, mine.color, theirs.color),
    name: first_saved(base.name, mine.name, theirs.name),
  }
}

var style = Style.over
var is_mirrored = true

table style_label(of: Style) -> Str {
  :over   => "Over"
  :behind => "Behind"
  :flap   => "Top flap"
}

// The draft as it would be after this fold, and what's wrong with the fold.
fn tried(aim: Aim) -> (Draft, Text?) {
  var next = @work
  if next.is_full() { return (next, "A creature has {max_genes} folds at most.") }
  :along(line) = aim else return (next, "That fold is too far from where the square began.")
  outcome = next.add(Fold { style: @style, line }, @is_mirrored)
  (next, wording.trouble(outcome).map(why => "That fold {why}."))
}

fn launch(name: Str, shown: [Fold]) {
  if deeds.launch(Creature.by_hand(name, @color, shown)) {
    @bench.change(it => it = Bench { color: it.color })
  }
}

pub view Workbench() {
  var aim: Aim? = none
  var refusal: Text? = none

  live attempt = @aim.map(it => tried(it))
  live so_far = paper.folded(@folds)

  // The folds that the mat shows, which are also the ones that are scored and set afloat.
  live shown = if @attempt is some((next, _)) { next.folds() } else { @folds }
  live preview = paper.folded(@shown)
  live complaint = if @attempt is some((_, why)) { why } else { @refusal }

  fn make_fold(chosen: Aim) {
    (next, why) = tried(chosen)
    @bench.change(it => it.work = copy next)
    (@aim, @refusal) = (none, why)
  }

  fn undo() {
    @bench.change(it => it.work.undo())
    (@aim, @refusal) = (none, none)
  }

  <Panel title="Fold your own" on.close={dialogs.close()}>
    <div class="workbench">
      <div>
        <FoldingMat
          so_far={@so_far}
          preview={@preview}
          color={@color}
          aim={@aim}
          on.aim={@aim = value}
          on.release={make_fold(value)}
        />
        <p class="advice" class.danger={@complaint is not none} role="status">
          {@complaint else "Drag a corner or an edge to where it should land."}
        </p>
      </div>
      <div class="tools">
        <Recipe/>
        <Swatches/>
        <StylePicker/>
        <div class="row">
          <b class="tally">"{@folds.size} of {max_genes} folds"</b>
          <button class="end" disabled={@folds.is_empty()} on.click={undo()}>
            <Icon name={icons.undo_2}/>"Undo"
          </button>
        </div>
        <ExactFold on.aim={@aim = value} on.make={make_fold(value)}/>
        <Talents of={traits.measure(@preview.scraps)}/>
        <LaunchForm
          typed={@bench.value.name}
          obstacle={if @shown.is_empty() { "It needs at least one fold." } else { none }}
          on.rename={@bench.change(it => it.name = copy value)}
          on.launch={launch(value, @shown)}
        />
      </div>
    </div>
  </Panel>
}

view Recipe() {
  <div class="recipe">
    <h3>"For a first frog"</h3>
    <ol>
      <li>"Drag the bottom corner up to the top."</li>
      <li>"Choose " <b>"Top flap"</b> ", and drag it back down past the edge."</li>
      <li>"Choose " <b>"Behind"</b> ", and drag a side point down and inward."</li>
    </ol>
  </div>
}

view Swatches() {
  <div class="swatches" role="group" aria-label="Paper color">
    for choice in Dye.all {
      <button
        class="plain"
        aria-label={choice.name}
        aria-pressed={@color == choice}
        style.background-color="{choice.face_color(0)}"
        on.click={@bench.change(it => it.color = choice)}
      ></button>
    }
  </div>
}

view StylePicker() {
  <div class="row">
    <div class="segmented" role="group" aria-label="Kind of fold">
      for choice in Style.all {
        <button aria-pressed={@style == choice} on.click={@style = choice}>
          {style_label(choice)}
        </button>
      }
    </div>
    <label><input type="checkbox" checked={edit @is_mirrored}/>"Both sides"</label>
  </div>
}

// Places a fold without dragging, which suits a keyboard.
view ExactFold(on.aim: Aim?, on.make: Aim) {
  var line = Line { column: 0, row: 0, toward: :up }

  <details on.toggle={on.aim(none)}>
    <summary>"Place a fold without dragging"</summary>
    <div class="exact" on.input={on.aim(:along(@line))}>
      <label>
        "Across" <input type="range" min={-reach} max={reach} value={edit @line.column}/>
      </label>
      <label>"Down" <input type="range" min={-reach} max={reach} value={edit @line.row}/></label>
      <select aria-label="Direction" value={edit @line.toward}>
        for heading in Heading.all {
          <option value={heading.name}>"Fold {heading.words}"</option>
        }
      </select>
      <button on.click={on.make(:along(@line))}>"Make this fold"</button>
    </div>
  </details>
}

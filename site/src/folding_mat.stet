// The mat on which the player folds paper by dragging it.
import ./draft { Aim }
import ./dye { Dye }
import ./figure { Figure }
import ./paper { Paper }
import ./portrait { Layers }
import ./stage
import ./vector { Vector }

data Grip { pointer: Int, from: Vector }

// `so_far` is the paper as it stands, and `preview` is how the fold on `aim` would leave it. A drag
// sends `on.aim` as it goes, and `on.release` if it ends without being interrupted.
pub view FoldingMat(
  so_far: Paper,
  preview: Paper,
  color: Dye,
  aim: Aim?,
  on.aim: Aim?,
  on.release: Aim,
) {
  var grip: Grip? = none

  live frame = stage.frame(so_far)
  live before = Figure(so_far.scraps, color, color)
  live after = Figure(preview.scraps, color, color)

  fn place_of(event: PointerEvent) -> Vector {
    corner = Vector { x: F64(@frame.left), y: F64(@frame.top) }
    corner + Vector { x: event.x, y: event.y } * (F64(@frame.side) / event.width)
  }

  fn aim_of(event: PointerEvent) -> Aim? { draft.aim_between((try @grip).from, place_of(event)) }
  fn is_gripping(event: PointerEvent) -> Bool { @grip?.pointer == event.id }

  fn end_drag(last: Aim?) {
    @grip = none
    on.aim(none)
    if last is some(chosen) { on.release(chosen) }
  }

  <svg
    class="mat"
    viewBox={@frame.view_box()}
    role="img"
    aria-label="Folding mat"
    on.pointerdown={
      if event.button == 0 and @grip is none {
        @grip = Grip { pointer: event.id, from: place_of(event) }
      }
    }
    on.pointermove={if is_gripping(event) { on.aim(aim_of(event)) }}
    on.pointerup={if is_gripping(event) { end_drag(aim_of(event)) }}
    on.pointercancel={if is_gripping(event) { end_drag(none) }}
  >
    <defs>
      <pattern id="cells" width="2" height="2" patternUnits="userSpaceOnUse">
        <path class="rule" d="M0 2V0H2"/>
      </pattern>
    </defs>
    <rect
      x={@frame.left}
      y={@frame.top}
      width={@frame.side}
      height={@frame.side}
      fill="url(#cells)"
    />
    if aim is not none { <path class="ghost-of" d={@before.silhouette}/> }
    <Layers shape={@after} mood={if preview.steps.is_empty() { none } else { :bright }}/>
    if aim is some(:along(line)) { <path class="guide" d={stage.guide(line)}/> }
    if aim is none and so_far.steps.is_empty() {
      <path class="arrow" d="M0 14Q5 6 0.6 -2M0.6 -2l-0.2 2M0.6 -2l1.9 0.8"/>
      <circle class="handle" cy="14" r="0.7"/>
    }
  </svg>
}

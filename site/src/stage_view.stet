// Draws the paper partway through its folding, and the creases on the opened square.
import ./dye { Dye }
import ./figure
import ./paper { Paper }
import ./sheet
import ./stage { Crease, Piece, Stage, Swing }

// `inks` has the color of each step's creases.
pub data Colors { face: Dye, back: Dye, inks: List<Dye> }

// `position` counts the steps that are folded, so 2.5 is halfway through the third.
pub view FoldingPaper(whole: Paper, position: F64, colors: Colors) {
  live steps_begun = position.ceil().to_int_clamped(0, whole.steps.size)
  live pieces = Stage(whole, @steps_begun)
  live latest = whole.steps[..@steps_begun].last()?.fold
  live swing = @latest.map(it => Swing(it, min(1.0, position + 1.0 - F64(@steps_begun))))
  live is_behind = @latest?.style == :behind

  if @is_behind and @swing is some(swing) {
    <Flap pieces={@pieces.moved} swing={swing} colors={colors}/>
  }
  for piece in @pieces.resting { <Layer piece={piece} colors={colors}/> }
  if not @is_behind and @swing is some(swing) {
    <Flap pieces={@pieces.moved} swing={swing} colors={colors}/>
  }
}

view Flap(pieces: [Piece], swing: Swing, colors: Colors) {
  <g class="flap" transform={swing.transform} style.filter="brightness({1.0 - 0.2 * swing.tilt})">
    for piece in pieces.sorted_by(it => if swing.is_reversed { -it.layer } else { it.layer }) {
      <Layer piece={piece} colors={colors} is_reversed={swing.is_reversed}/>
    }
  </g>
}

view Layer(piece: Piece, colors: Colors, is_reversed: Bool = false) {
  live is_face_up = sheet.is_face_up(piece.layer) != is_reversed

  <g class="layer">
    <path class="lip" d={piece.path}/>
    // No layer is shaded, or the paper would flicker as it's divided.
    <path
      class="piece"
      d={piece.path}
      fill="{figure.color_of(@is_face_up, colors.face, colors.back)}"
    />
    for crease in piece.creases { <path class="halo" d={crease.path}/> }
    for crease in piece.creases {
      <path class="crease" d={crease.path} stroke={colors.inks[crease.step].ink}/>
    }
  </g>
}

// The creases of the step `current` stand out from the rest.
pub view Pattern(creases: [Crease], inks: [Dye], current: Int) {
  <svg class="pattern" viewBox="-17 -17 34 34" role="img" aria-label="Crease pattern">
    <path class="square" d="M0 -16L16 0L0 16L-16 0Z"/>
    for crease in creases {
      <path
        class="crease"
        class.current={crease.step == current}
        data-step={crease.step + 1}
        d={crease.path}
        stroke={inks[crease.step].ink}
      />
    }
  </svg>
}

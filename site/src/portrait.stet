// Draws a finished creature.
import ./creature { Creature }
import ./figure { Eyes, Figure }
import ./swimmer { Status }

pub type Mood = bright | droopy | basking

pub table mood_for(status: Status) -> Mood {
  :drying => :basking
  :soggy  => :droopy
  else    => :bright
}

// The creature alone in a square picture. All are drawn to one scale, unless one wouldn't fit.
pub view Portrait(of: Creature, mood: Mood = :bright) {
  live shape = Figure(of.paper().scraps, of.face, of.back)

  <Framed shape={@shape} mood={mood}/>
}

pub view Framed(shape: Figure, mood: Mood = :bright) {
  live half = max(14, max(shape.outline.width(), shape.outline.height()) / 2 + 2)

  <svg class="portrait" viewBox="{-@half} {-@half} {2 * @half} {2 * @half}" aria-hidden="true">
    <g transform="translate(0.4 0.7)"><Shadow shape={shape}/></g>
    <Body shape={shape} mood={mood}/>
  </svg>
}

pub view Shadow(shape: Figure) {
  <path class="shadow" d={shape.silhouette} transform={shape.centering()}/>
}

// The creature is drawn round the origin, facing up.
pub view Body(shape: Figure, mood: Mood) {
  <g transform={shape.centering()}><Layers shape={shape} mood={mood}/></g>
}

// The paper is drawn where it lies on the table. With no mood, it has no face.
pub view Layers(shape: Figure, mood: Mood?) {
  for i, patch in shape.patches key i {
    <path class="lip" d={patch.path}/>
    <path class="patch" d={patch.path} fill="{patch.color}"/>
  }
  if mood == :droopy { <path class="damp" d={shape.silhouette}/> }
  if mood is some(shown) { <Face eyes={shape.eyes} mood={shown}/> }
}

pub view Face(eyes: Eyes, mood: Mood) {
  <g class="face" transform="translate({eyes.middle.x} {eyes.middle.y})">
    for side in [-1, 1] {
      <g transform="translate({side * eyes.spread} 0)">
        <circle class="eye" r="1.7"/>
        if mood == :basking {
          <path class="line" d="M-1 0.3Q0 -0.9 1 0.3"/>
        } else {
          <circle class="pupil" r="0.95"/>
          <circle class="glint" cx="-0.3" cy="-0.35" r="0.3"/>
        }
        if mood == :droopy { <path class="lid" d="M-1.7 0A1.7 1.7 0 0 1 1.7 0Z"/> }
      </g>
    }
    <path
      class="line"
      d={if mood == :droopy { "M-1 2.4Q0 1.5 1 2.4" } else { "M-1.1 1.7Q0 2.8 1.1 1.7" }}
    />
  </g>
}

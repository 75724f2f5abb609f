// Shows what a shape is good at, and why.
import ./bar { Bar }
import ./sheet
import ./traits { Talent, Traits }

// A lean that's smaller than this isn't worth a mention.
const noticeable_lean = 4

fn reason(talent: Talent, shape: Traits) -> Text {
  match talent {
    :hop => "{shape.rear_tenths / 10}.{shape.rear_tenths % 10} layers at the back{veer(shape.lean)}"
    :float => "spreads over {100 * shape.footprint / sheet.scrap_count}% of its square"
    :catch => if shape.nooks == 0 {
      "no nooks to trap crumbs"
    } else {
      "nooks {100 * shape.nooks / shape.footprint}% the size of its body"
    }
  }
}

fn veer(lean: Int) -> Str {
  if lean.abs() < noticeable_lean {
    ""
  } else if lean < 0 {
    ", veers left"
  } else {
    ", veers right"
  }
}

pub view Talents(of: Traits, is_brief: Bool = false) {
  <div class="talents" class.brief={is_brief}>
    for talent in Talent.all {
      <div class="talent">
        <b>{talent.label}</b>
        if not is_brief { <small>{reason(talent, of)}</small> }
        <Bar class={talent.name} percent={of.score(talent)}/>
        <span class="score">{of.score(talent)}</span>
      </div>
    }
  </div>
}

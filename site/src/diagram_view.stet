// Draws a diagram for each step, as an origami book would, and then the finished creature.
import ./craft { Move }
import ./creature { Creature, Id }
import ./cutout { Bend }
import ./dashes { Dashes }
import ./diagram {
  Arrow, Diagram, Finish, Leaf, Measure, close_up_middle, close_up_radius, label_size, size,
}
import ./figure { Figure }
import ./heritage
import ./lens { Lens }
import ./paper { Paper }
import ./portrait { Face }
import ./ruler { Length, Side }
import ./sheet
import ./svg { Place, through }
import ./vector { Vector }
import ./wording

pub view Diagrams(id: Id, member: Creature, whole: Paper, side: Side) {
  live moves = List.filled_by(whole.steps.size, at => craft.move_at(whole, at))

  <section aria-label="Diagrams">
    <Stencils/>
    <Signs/>
    <ol class="diagrams">
      for at, step in whole.steps key at {
        if @moves[at] is some(move) {
          <Step
            number={at + 1}
            move={move}
            source={heritage.source(member.genes[at], id)}
            member={member}
            side={side}
          />
        } else if wording.trouble(step.outcome) is some(why) {
          <li class="passed"><p class="says">"Step {at + 1} is skipped: {why}."</p></li>
        }
      }
      <Finished member={member} whole={whole} side={side}/>
    </ol>
  </section>
}

// What every diagram refers to.
view Stencils() {
  <svg class="stencils" aria-hidden="true">
    <pattern
      id="hatching"
      width="1.4"
      height="1.4"
      patternUnits="userSpaceOnUse"
      patternTransform="rotate(22.5)"
    >
      <path class="hatching" d="M0.5 0V1.4"/>
      // This shows on dark paper.
      <path class="hatching glint" d="M0.75 0V1.4"/>
    </pattern>
    <clipPath id="close-up">
      <circle cx={close_up_middle.x} cy={close_up_middle.y} r={close_up_radius}/>
    </clipPath>
  </svg>
}

view Signs() {
  sample = Arrow {
    from: Vector { x: 15.0, y: 4.5 },
    pull: Vector { x: 20.0, y: 0.0 },
    to: Vector { x: 26.0, y: 4.0 },
    bearing: 124.0,
  }

  <ul class="signs">
    <li>
      <svg viewBox="0 0 9 6" aria-hidden="true">
        <path class="leaf" d="M0.5 1h8v4h-8Z" fill="url(#hatching)"/>
      </svg>
      "Paper that moves"
    </li>
    for bend in Bend.all {
      <li>
        <svg viewBox="0 0 27 6" aria-hidden="true">
          <Dashes class="fold-line" bend={bend} repeats={3.0} d="M0 3H12"/>
          <FoldArrow arrow={sample} bend={bend}/>
        </svg>
        if bend == :valley { "Fold in front" } else { "Fold behind" }
      </li>
    }
    <li>
      <svg viewBox="0 0 9 6" aria-hidden="true"><path class="x-ray" d="M0.5 3H9"/></svg>
      "An edge under a flap"
    </li>
  </ul>
}

view Step(number: Int, move: Move, source: Str, member: Creature, side: Side) {
  live plan = Diagram(move)
  live layout = @plan.layout()
  live by = @layout.arrow_lens()

  <li data-step={number}>
    <div class="words">
      <b class="numeral">{number}</b>
      <p class="says">{wording.caption(move, side)}</p>
      <small class="whose">{source}</small>
    </div>
    <svg class="picture" viewBox="0 0 {size.spelled()}" role="img" aria-label="Diagram {number}">
      if @layout.close_up is some(window) {
        <Magnified plan={@plan} whole={@layout.whole} window={window.lens} member={member}/>
      } else {
        <Scene plan={@plan} by={@layout.whole} member={member}/>
      }
      <Measured measure={@plan.measure(@by)} length={move.distance()} side={side}/>
      <FoldArrow arrow={@plan.arrow(@by)} bend={@plan.bend}/>
    </svg>
    if @plan.leaves_paper_under {
      <small class="tip">"Lift only the hatched flap, and leave the paper under it flat."</small>
    }
  </li>
}

// A line leads from a ring on the whole to the window. It passes under the paper, so that it can't
// be taken for an edge.
view Magnified(plan: Diagram, whole: Lens, window: Lens, member: Creature) {
  live ring = whole.show(window.focus)
  live radius = close_up_radius * whole.scale / window.scale
  live way = (window.middle - @ring) / window.middle.distance_to(@ring)

  <path class="ring" d={through([@ring + @way * @radius, window.middle - @way * close_up_radius])}/>
  <Scene plan={plan} by={whole} member={member}/>
  <circle class="ring" cx={@ring.x} cy={@ring.y} r={@radius}/>
  <g class="close-up" clip-path="url(#close-up)">
    <Scene plan={plan} by={window} member={member}/>
  </g>
  <circle class="ring window" cx={window.middle.x} cy={window.middle.y} r={close_up_radius}/>
}

view Scene(plan: Diagram, by: Lens, member: Creature) {
  live lifted = plan.moving.map(leaf => by.polygon(leaf.corners)).join("")

  <g class="staying"><Leaves leaves={plan.staying} by={by} member={member}/></g>
  if plan.leaves_paper_under { <path class="cast" d={@lifted}/> }
  <path class="rim" d={@lifted}/>
  <g class="moving"><Leaves leaves={plan.moving} by={by} member={member}/></g>
  <path class="hatched" d={@lifted} fill="url(#hatching)"/>
  for i, edge in plan.hidden key i { <path class="x-ray" d={by.line(edge)}/> }
  if plan.overhung_end() is some(end) {
    <path class="hairline" d={through([by.show(end), by.show(plan.foot)])}/>
  }
  for i, line in plan.lines key i {
    path = by.line(line)
    <path class="halo" d={path}/>
    <Dashes class="fold-line" bend={plan.bend} repeats={line.length() * by.scale / 3.6} d={path}/>
  }
}

view Leaves(leaves: [Leaf], by: Lens, member: Creature) {
  for leaf in leaves {
    <path
      class="leaf"
      d={by.polygon(leaf.corners)}
      fill="{figure.color_of(sheet.is_face_up(leaf.layer), member.face, member.back)}"
    />
  }
}

// A fold in front has a solid head. One behind has a hollow one.
view FoldArrow(arrow: Arrow, bend: Bend) {
  live curve = "M{arrow.from.spelled()}Q{arrow.pull.spelled()} {arrow.to.spelled()}"

  <g class="arrow">
    <path class="halo" d={@curve}/>
    <path class="shaft" d={@curve}/>
    <path
      class="head"
      class.hollow={bend == :mountain}
      d={if bend == :valley { "M0 0L1.1 3L0 2.3L-1.1 3Z" } else { "M0 0L1.5 3.4H-1.5Z" }}
      transform="translate({arrow.to.spelled()}) rotate({arrow.bearing.round_to(1)})"
    />
  </g>
}

view Measured(measure: Measure, length: Length, side: Side) {
  live tick = Vector.along((measure.to - measure.from).bearing() + 90.0, 1.1)
  live rule = through([measure.from, measure.to])
    + [measure.from, measure.to].map(end => through([end - @tick, end + @tick])).join("")

  <g class="measure">
    <path class="halo" d={@rule}/>
    <path class="rule" d={@rule}/>
    <g transform="translate({measure.label.spelled()})">
      <rect
        x={-label_size.x / 2.0}
        y={-label_size.y / 2.0}
        width={label_size.x}
        height={label_size.y}
        rx="1"
      />
      <text y="1">{wording.measurement(length, side)}</text>
    </g>
  </g>
}

view Finished(member: Creature, whole: Paper, side: Side) {
  live shape = Figure(whole.scraps, member.face, member.back)
  live finish = Finish(figure.facets(whole.scraps), @shape)

  <li class="finished">
    <div class="words">
      <b class="done">"Draw its eyes"</b>
      <p class="says">{wording.extent(@shape.outline, side)}</p>
    </div>
    <svg
      class="picture"
      viewBox="0 0 {size.spelled()}"
      role="img"
      aria-label="The finished creature"
    >
      <g><Leaves leaves={@finish.leaves} by={@finish.lens} member={member}/></g>
      <g transform={@finish.lens.transform()}><Face eyes={@shape.eyes} mood={:bright}/></g>
      <Measured
        measure={@finish.width}
        length={Length.of_units(@shape.outline.width())}
        side={side}
      />
      <Measured
        measure={@finish.height}
        length={Length.of_units(@shape.outline.height())}
        side={side}
      />
    </svg>
  </li>
}

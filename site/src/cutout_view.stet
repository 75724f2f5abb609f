// Draws the square to cut out, and says whose it is and how to read it.
import ./creature { Creature, Id }
import ./cutout { Bend, Mark }
import ./dashes { Dashes }
import ./dye { Dye }
import ./game/family
import ./heritage { Ancestors }
import ./paper { Paper }
import ./ruler { Side }

pub view Cutout(id: Id, member: Creature, whole: Paper, side: Side) {
  live marks = cutout.marks(whole)

  <section class="cutout" aria-label="The square to cut out">
    <div class="about">
      <h3 class="name">{member.name}</h3>
      <p class="lineage">{family.lineage(member)}</p>
      <p class="colors">
        <span>
          <i style.background-color="{member.face.face_color(0)}"></i>"Face: {member.face.name}"
        </span>
        <span>
          <i style.background-color="{member.back.back_color(0)}"></i>
          "Back: pale {member.back.name}"
        </span>
      </p>
    </div>
    <Square marks={@marks} inks={family.album.step_inks(id)} side={side}/>
    <div class="notes">
      <p class="how">
        "Cut out this {side.centimeters} cm square. The printed side is the face. "
        "Start with it upward, and the corner marked “top” pointing away from you."
      </p>
      <ul class="legend">
        <li><Sample bend={:valley}/>"Valley: the printed side folds inward"</li>
        <li><Sample bend={:mountain}/>"Mountain: the printed side folds outward"</li>
      </ul>
      <Ancestors id={id} member={member} inks={family.album.inks(id)} has_links={false}/>
    </div>
  </section>
}

view Sample(bend: Bend) {
  <svg viewBox="0 -1 16 2" aria-hidden="true"><Dashes bend={bend} repeats={3.0} d="M0 0H16"/></svg>
}

// The picture is in millimeters, so the ruler is true whenever the square is.
view Square(marks: [Mark], inks: [Dye], side: Side) {
  live span = side.millimeters()
  live labels = cutout.labels(marks)

  <svg
    class="plan"
    viewBox="-1 -1 {@span + 2} {@span + 11}"
    width="{@span + 2}mm"
    role="img"
    aria-label="The square, with its creases"
  >
    <rect class="edge" width={@span} height={@span}/>
    <g transform="scale({F64(@span) / 32.0}) translate(16 16)">
      // This turns the diamond an eighth to the left, and keeps its corners on whole points.
      <g class="creases" transform="matrix(1 -1 1 1 0 0)">
        for mark in marks key (mark.step, mark.bend) {
          for i, line in mark.lines() key i {
            <Dashes
              bend={mark.bend}
              repeats={line.length()}
              d={line.path()}
              data-step={mark.step + 1}
              stroke={inks[mark.step].ink}
            />
          }
        }
      </g>
      <text class="top" x="-15.05" y="-15.05">"top"</text>
      for i, label in @labels key i {
        <g class="number" transform="translate({label.at.x} {label.at.y})">
          <circle r="0.46" stroke={inks[label.step].ink}/>
          <text y="0.22">{label.step + 1}</text>
        </g>
      }
    </g>
    <g transform="translate(0 {@span + 9})"><Ruler/></g>
  </svg>
}

view Ruler() {
  <path class="ruler" d="M0 0H50"/>
  for millimeter in 0..=50 by 5 {
    <path class="tick" d="M{millimeter} 0v{if millimeter % 10 == 0 { -3.0 } else { -1.6 }}"/>
  }
  <text class="check" x="53">"5 cm on paper. If it isn’t, print at 100%."</text>
}

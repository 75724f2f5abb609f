// The parts of the pond that stay still, all cut from paper.
import ./vector { Vector }
import ./water { Disc }

// A round shape as scissors would cut it, with a few straight and uneven edges.
fn snipped(middle: Vector, radii: Vector, corners: Int, squareness: F64 = 0.0) -> Text {
  points = List.filled_by(corners, i => {
    way = Vector.along(360.0 * (F64(i) + 0.3 * F64(i * corners).sin()) / F64(corners), 1.0)
    size = 1.0 + squareness * (2.0 * way.x * way.y).abs() + 0.025 * (2.4 * F64(i) + radii.x).sin()
    "{(middle.x + way.x * radii.x * size).round()},{(middle.y + way.y * radii.y * size).round()}"
  })

  points.join(" ")
}

fn shore(inset: F64, corners: Int) -> Text {
  snipped(
    water.middle,
    Vector { x: 446.0 - 1.4 * inset, y: 288.0 - inset },
    corners,
    squareness: 0.15,
  )
}

pub view Scenery() {
  <g aria-hidden="true">
    <rect class="bank" width={water.width} height={water.height}/>
    <polygon class="sand" points={shore(0.0, 26)}/>
    <Depth points={shore(0.0, 26)} level={0}/>
    <Depth points={shore(52.0, 21)} level={1}/>
    <Depth points={shore(112.0, 17)} level={2}/>
    <Depth points={shore(180.0, 13)} level={3}/>
    for i, pad in water.lily_pads key i { <LilyPad pad={pad} turn={40 + 125 * i}/> }
    <Lotus x={775} y={528} size={1.0}/>
    <Lotus x={236} y={112} size={0.75}/>
    <Stone/>
    <Reeds x={52} y={132} turn={4}/>
    <Reeds x={915} y={118} turn={-10}/>
    <Reeds x={905} y={636} turn={-6}/>
  </g>
}

// Each depth of water is a hole in the sheet above, so that sheet's edge casts a shadow into it.
view Depth(points: Str, level: Int) {
  <polygon class="rim" points={points}/>
  <polygon
    fill="hsl({176 + 4 * level} {44 - level}% {76 - 6 * level}%)"
    points={points}
    transform="translate(2 4)"
  />
}

view LilyPad(pad: Disc, turn: Int) {
  <g transform="translate({pad.at.x} {pad.at.y})">
    <g transform="translate(3 5) rotate({turn})">
      for leaf in 0..8 { <path class="cast" d={wedge(leaf, pad.radius)}/> }
    </g>
    <g transform="rotate({turn})">
      for leaf in 0..8 {
        <path class="pad" class.lit={leaf % 2 == 0} d={wedge(leaf, pad.radius)}/>
      }
    </g>
  </g>
}

fn wedge(number: Int, radius: F64) -> Text {
  (from, to) =
    (Vector.along(42.0 * F64(number), radius), Vector.along(42.0 * F64(number + 1), radius))
  "M0 0L{from.x} {from.y}L{to.x} {to.y}Z"
}

view Lotus(x: Int, y: Int, size: F64) {
  <g transform="translate({x} {y}) scale({size})">
    for petal in 0..12 {
      <g transform="rotate({60 * petal + 30 * (petal / 6)}) scale({if petal < 6 { 1.0 } else { 0.7 }})">
        <path class="petal" d="M0 0L-11 -18L0 -34Z"/>
        <path class="petal lit" d="M0 0L11 -18L0 -34Z"/>
      </g>
    }
    <path class="pollen" d="M0 -7L7 0L0 7L-7 0Z"/>
  </g>
}

view Stone() {
  live size = Vector { x: water.stone.radius, y: water.stone.radius }

  <polygon class="cast" points={snipped(water.stone.at + Vector { x: 5.0, y: 8.0 }, @size, 9)}/>
  <polygon class="stone" points={snipped(water.stone.at, @size, 9)}/>
  <polygon
    class="stone lit"
    points={snipped(water.stone.at - Vector { x: 3.0, y: 6.0 }, @size * 0.86, 9)}
  />
  <g transform="translate({water.stone.at.x - 3.0} {water.stone.at.y - 22.0})">
    for ray in 0..8 {
      <path class="pollen" d="M-6 -22L0 -35L6 -22Z" transform="rotate({45 * ray})"/>
    }
    <circle class="pollen" r="17"/>
    <text y="62">"drying stone"</text>
  </g>
}

view Reeds(x: Int, y: Int, turn: Int) {
  <g transform="translate({x} {y}) rotate({turn})">
    for (lean, length) in [(-32, 0.7), (30, 0.75), (-14, 0.95), (13, 0.9)] key lean {
      <g transform="rotate({lean}) scale({length})">
        <path class="blade" d="M0 0L-9 -40L0 -112Z"/>
        <path class="blade lit" d="M0 0L9 -40L0 -112Z"/>
      </g>
    }
    <path class="blade" d="M-2 0L-1 -122H1L2 0Z"/>
    <path class="cattail" d="M0 -72L-7 -79V-107L0 -114L7 -107V-79Z"/>
  </g>
}

// Turns folded paper into the few flat shapes that it takes to draw it.
import colors { Color }
import ./dye { Dye }
import ./grid { Point, Tile }
import ./outline { Outline }
import ./sheet { Scrap }
import ./svg

// A flat stretch of paper. Each layer is a single convex piece, since it was cut from the square
// by straight lines, so its outline is its exact shape.
pub data Facet { layer: Int, corners: List<Point> }

// The facets, from the bottom layer to the top.
pub fn facets(scraps: [Scrap]) -> List<Facet> {
  var points = Map<Int, List<Point>>()
  for scrap in scraps {
    points.get_or_insert(scrap.layer, []).extend(scrap.tile.corners())
  }

  points
    .map((layer, covered) => Facet { layer, corners: Outline.around(covered).corners() })
    .sorted_by(facet => facet.layer)
}

pub fn Facet.path(self) -> Text { svg.polygon(@corners) }

pub fn outline_of(pieces: [Facet]) -> Outline { Outline.around(pieces.flat_map(it => it.corners)) }

// With no shade, this is the plain color of that side of the paper.
pub fn color_of(is_face_up: Bool, face: Dye, back: Dye, shade: Int = 0) -> Color {
  if is_face_up { face.face_color(shade) } else { back.back_color(shade) }
}

// Neighboring layers catch the light a little differently, which shows where one ends.
fn shade_of(layer: Int) -> Int { layer.floor_mod(7) - 3 }

pub data Patch { path: Text, color: Color }

// The eyes are `spread` to each side of `middle`.
pub data Eyes { middle: Point, spread: Int }

// A finished creature. `patches` has just the facets that can be seen, from the bottom up.
pub data Figure { patches: List<Patch>, silhouette: Text, eyes: Eyes, outline: Outline }

pub fn Figure.new(scraps: [Scrap], face: Dye, back: Dye) -> Figure {
  uppermost = top_layers(scraps)
  showing = Set.of(uppermost.values())
  seen = facets(scraps).filter(facet => showing.has(facet.layer))
  outline = outline_of(seen)
  Figure {
    patches: seen.map(facet => Patch {
      path: facet.path(),
      color: color_of(sheet.is_face_up(facet.layer), face, back, shade: shade_of(facet.layer)),
    }),
    silhouette: seen.map(facet => facet.path()).join(""),
    eyes: place_eyes(uppermost.keys(), outline),
    outline,
  }
}

// The transform that brings the figure's middle to the origin.
pub fn Figure.centering(self) -> Text {
  (x, y) = (@outline.left() + @outline.right(), @outline.top() + @outline.bottom())
  "translate({F64(-x) / 2.0} {F64(-y) / 2.0})"
}

fn top_layers(scraps: [Scrap]) -> Map<Tile, Int> {
  var tops = Map<Tile, Int>()
  for scrap in scraps {
    tops[scrap.tile] = max(scrap.layer, tops.get(scrap.tile) else scrap.layer)
  }

  tops
}

// The eyes go on the body, as far forward as there's paper under both of them.
fn place_eyes(tiles: [Tile], outline: Outline) -> Eyes {
  cells = Set.of(tiles.map(tile => tile.tip))
  x = (outline.left() + outline.right()) / 4 * 2
  for y in outline.top()..outline.bottom() {
    if [-3, -1, 1, 3].all(offset => cells.has(Point { x: x + offset, y })) {
      return Eyes { middle: Point { x, y }, spread: 3 }
    }
  }

  // A very thin creature wears them close together, at its very front.
  front = tiles.min_by(tile => tile.tip.y) else panic("there's no paper")
  Eyes { middle: front.tip, spread: 2 }
}

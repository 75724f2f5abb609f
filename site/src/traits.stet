// What a creature is good at, measured from nothing but its folded paper.
import ./grid { Tile }
import ./outline { Outline }
import ./sheet { Scrap }

pub type Score = Int where 0 <= it <= 100

// An area is counted in tiles.
pub type Area = Int where 1 <= it <= sheet.scrap_count

pub data Traits {
  // The average depth of the back half, in tenths of a layer. It's the spring for a hop.
  rear_tenths: Int,
  // The water that the creature covers.
  footprint: Area,
  // The open water between its limbs, where crumbs get trapped.
  nooks: Int,
  // How much more paper is on the right than on the left, as a percentage of the sheet.
  lean: Int,
}

pub table Talent | label: Str {
  hop            | "Hop"
  float          | "Float"
  catch          | "Catch"
}

pub fn Traits.score(self, talent: Talent) -> Score {
  unlimited = match talent {
    // A broad body drags on the water, so that the best floaters aren't the best hoppers too.
    :hop => @rear_tenths * 250 / @footprint - 10
    :float => (@footprint - 80) / 2
    :catch => @nooks * 2 / 3
  }

  unlimited.clamp(0, 100)
}

// More of what a talent comes from never lowers its score, and nothing else counts toward it.
pub proof fn scores_follow_the_shape(less: Traits, more: Traits) {
  // No shape is deeper than the whole sheet, or has nooks that are larger than the table.
  require every shape in [less, more] {
    0 <= shape.rear_tenths <= 10 * sheet.scrap_count and 0 <= shape.nooks <= 2_000_000 * 2_000_000
  }

  claim if less.rear_tenths <= more.rear_tenths and less.footprint >= more.footprint {
    less.score(:hop) <= more.score(:hop)
  }

  claim if less.footprint <= more.footprint { less.score(:float) <= more.score(:float) }
  claim if less.nooks <= more.nooks { less.score(:catch) <= more.score(:catch) }
}

pub fn measure(scraps: [Scrap]) -> Traits {
  tiles = scraps.map(scrap => scrap.tile)
  outline = Outline.around(tiles.flat_map(tile => tile.corners()))
  rear = tiles.filter(tile => 2 * tripled_y(tile) > 3 * (outline.top() + outline.bottom()))
  sides = tiles.sum(tile => (2 * tripled_x(tile) - 3 * (outline.left() + outline.right())).sign())
  footprint = Set.of(tiles).size
  Traits {
    rear_tenths: 10 * rear.size / Set.of(rear).size,
    footprint,
    nooks: outline.area() - footprint,
    lean: 100 * sides / tiles.size,
  }
}

// These are three times the coordinates of a tile's center, which keeps them whole.
fn tripled_x(tile: Tile) -> Int { tile.black.x + tile.white.x + tile.tip.x }
fn tripled_y(tile: Tile) -> Int { tile.black.y + tile.white.y + tile.tip.y }

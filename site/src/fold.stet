// One straight fold: which scraps it picks up, and where it lays them down.
import json { Json }
import ./flap
import ./grid { Line }
import ./sheet {
  Scrap, Seam, has_face_inside, is_bent, is_face_up, is_joined, is_whole, scrap_count, seams,
}

part proofs/fold

// `over` and `behind` fold the whole stack, and `flap` folds over just the top flap.
pub type Style = over | behind | flap
pub Style is Json

pub data Fold { style: Style, line: Line }
pub Fold is Json

pub fn Fold.mirrored(self) -> Fold { Fold { style: @style, line: @line.mirrored() } }

// For each scrap, whether this fold would pick it up.
pub fn Fold.lifts(self, scraps: [Scrap]) -> List<Bool> {
  require scraps.size == scrap_count
  claim can_lift(result, scraps, @line)
  claim if @style != :flap {
    every i, scrap in scraps { result[i] == scrap.tile.is_behind(@line) }
  } else {
    every i, scrap in scraps {
      result[i] == (scrap.tile.is_behind(@line) and flap.layers(scraps, @line).has(scrap.layer))
    }
  }

  // Even a flap fold lifts something, if there's anything to lift.
  claim result.has(true) == scraps.any(scrap => scrap.tile.is_behind(@line))

  if @style != :flap { return scraps.map(scrap => scrap.tile.is_behind(@line)) }
  layers = flap.layers(scraps, @line)
  scraps.map(scrap => scrap.tile.is_behind(@line) and layers.has(scrap.layer))
}

// Only paper behind the line is lifted, and there it's never parted from what it's joined to.
pub spec fn can_lift(is_lifted: [Bool], scraps: [Scrap], line: Line) -> Bool {
  scraps.size == scrap_count
    and is_lifted.size == scrap_count
    and (every i, scrap in scraps {
      if is_lifted[i] { scrap.tile.is_behind(line) }
    })
    and every seam in seams {
      if scraps[seam.first].tile.is_behind(line) and scraps[seam.second].tile.is_behind(line) {
        is_lifted[seam.first] == is_lifted[seam.second]
      }
    }
}

// The layer that this fold would lay paper against, which is the top one or the bottom one.
pub fn Fold.surface(self, scraps: [Scrap]) -> Int {
  claim every scrap in scraps { not @is_beyond(scrap.layer, result) }

  layers = scraps.map(scrap => scrap.layer)
  (if @style == :behind { layers.min() } else { layers.max() }) else panic("there's no paper")
}

pub fn Fold.is_beyond(self, layer: Int, surface: Int) -> Bool {
  if @style == :behind { layer < surface } else { layer > surface }
}

// Swings a scrap half a turn about a hinge that lies just outside the layer `surface`. So the scrap
// that was nearest to that surface lands first, and doing this twice puts a scrap back.
pub fn Fold.swing(self, scrap: Scrap, surface: Int) -> Scrap {
  claim @swings(scrap, result, surface)

  first_free = if @style == :behind { surface - 1 } else { surface + 1 }
  Scrap { tile: scrap.tile.reflected(@line), layer: first_free + (surface - scrap.layer) }
}

pub spec fn Fold.swings(self, from: Scrap, to: Scrap, surface: Int) -> Bool {
  to.tile.is_mirror_of(from.tile, @line)
    and from.layer + to.layer == 2 * surface + if @style == :behind { -1 } else { 1 }
}

// Swings all of the lifted scraps over together.
pub fn Fold.make(self, edit scraps: List<Scrap>, is_lifted: [Bool], surface: Int) {
  proved require is_whole(scraps) and can_lift(is_lifted, scraps, @line)
  proved require every seam in seams { is_joined(seam, scraps) }
  proved require every scrap in scraps { not @is_beyond(scrap.layer, surface) }
  claim is_whole(scraps)
  claim every seam in seams {
    is_joined(seam, scraps) and bends_only_if_parted(seam, old scraps, scraps, is_lifted)
  }

  claim every i, scrap in scraps {
    @is_beyond(scrap.layer, surface) == is_lifted[i]
      and @carries((old scraps)[i], scrap, is_lifted[i], surface)
  }

  spec before = scraps
  for i in 0..scraps.size {
    invariant every j, scrap in scraps {
      @carries(before[j], scrap, j < i and is_lifted[j], surface)
    }

    if is_lifted[i] { scraps[i] = @swing(scraps[i], surface) }
  }

  prove every i, scrap in scraps { scrap.tile.is_on_grid() } by {
    if is_lifted[i] { grid.mirror_stays_on_grid(before[i].tile, scrap.tile, @line) }
  }

  prove every seam in seams {
    is_joined(seam, scraps) and bends_only_if_parted(seam, before, scraps, is_lifted)
  } by {
    seam_survives(self, seam, before, scraps, is_lifted, surface)
  }
}

pub spec fn Fold.carries(self, from: Scrap, to: Scrap, is_lifted: Bool, surface: Int) -> Bool {
  if is_lifted { @swings(from, to, surface) } else { to == from }
}

// A seam with just one side lifted was flat and is now bent. Any other seam stays as it was.
pub spec fn bends_only_if_parted(
  seam: Seam,
  before: [Scrap],
  after: [Scrap],
  is_lifted: [Bool],
) -> Bool {
  require before.size == scrap_count and after.size == scrap_count and is_lifted.size == scrap_count

  if is_lifted[seam.first] == is_lifted[seam.second] {
    is_bent(seam, after) == is_bent(seam, before)
  } else {
    is_bent(seam, after) and not is_bent(seam, before)
  }
}

// The seam is bent `now` as this fold would bend it, from where it lay `before`. A fold in front
// closes the side that was showing, and a fold behind closes the other.
pub spec fn is_bent_by(fold: Fold, seam: Seam, before: [Scrap], now: [Scrap]) -> Bool {
  before.size == scrap_count
    and now.size == scrap_count
    and is_turned_back(seam, now)
    and has_face_inside(seam, now)
      == (is_face_up(before[seam.first].layer) != (fold.style == :behind))
}

// One side of the seam is face up, and the other is face down.
pub spec fn is_turned_back(seam: Seam, scraps: [Scrap]) -> Bool {
  require scraps.size == scrap_count

  is_face_up(scraps[seam.first].layer) != is_face_up(scraps[seam.second].layer)
}

pub spec fn keeps_bend(seam: Seam, before: [Scrap], after: [Scrap]) -> Bool {
  require before.size == scrap_count and after.size == scrap_count

  if is_turned_back(seam, before) {
    is_turned_back(seam, after) and has_face_inside(seam, after) == has_face_inside(seam, before)
  }
}

// Turning both sides of a bend over swaps which is underneath, and which faces up. So the same
// side of the paper stays inside it.
pub proof fn bends_as_it_folds(
  fold: Fold,
  seam: Seam,
  before: [Scrap],
  after: [Scrap],
  is_lifted: [Bool],
  surface: Int,
) {
  require before.size == scrap_count and after.size == scrap_count and is_lifted.size == scrap_count
  require bends_only_if_parted(seam, before, after, is_lifted)
  require every i in [seam.first, seam.second] {
    not fold.is_beyond(before[i].layer, surface)
      and fold.carries(before[i], after[i], is_lifted[i], surface)
  }

  claim keeps_bend(seam, before, after)
  claim is_lifted[seam.first] == is_lifted[seam.second] or is_bent_by(fold, seam, before, after)
}

// Everything that moves on the water: the creatures together, their crumbs and their ripples.
import random { Rng }
import ./condition { Condition, Stamp }
import ./creature { Id }
import ./swimmer { Swimmer }
import ./traits { Traits }
import ./vector { Vector }
import ./water

const max_crumbs = 40
const seconds_between_strays = 7.0
const seconds_to_settle = 0.5
const seconds_to_sink = 30.0
const elbow_room = 88.0

// A crumb that's fed by hand is `meant_for` one creature, and no other can take it. A stray one
// wasn't dropped by the player.
pub data Crumb { key id: Int, at: Vector, age: F64 = 0.0, meant_for: Id? = none, is_stray: Bool }

// A ring spreading on the water. If `crumb` is there, a crumb is being pulled in from that place.
pub data Ripple { key id: Int, at: Vector, crumb: Vector? = none, age: F64 = 0.0 }

pub type Pond {
  pub readonly swimmers: List<Swimmer> = [],
  pub readonly crumbs: List<Crumb> = [],
  pub readonly ripples: List<Ripple> = [],
  rng: Rng,
  next_id: Int = 0,
  seconds_to_stray: F64 = 1.0,
}

pub fn Pond.new(seed: Int) -> Pond { Pond { rng: random.new(seed) } }

pub fn Pond.find(self, id: Id) -> Swimmer? { @swimmers.first_where(it => it.id == id) }

// Does nothing if that creature isn't in the pond.
pub fn Pond.change(edit self, id: Id, make_change: fn(edit Swimmer)) {
  at = @swimmers.find_where(it => it.id == id) else return
  make_change(edit @swimmers[at])
}

pub fn Pond.launch(edit self, id: Id, shape: Traits, state: Condition) {
  spot = water.scattered(@swimmers.size, 8, 200.0)
  at = water.afloat(water.middle + Vector { x: 1.5 * spot.x, y: spot.y })
  (bearing, rest) = (60.0 * @rng.float() - 30.0, 2.0 + 4.0 * @rng.float())
  @swimmers.push(Swimmer {
    id,
    traits: shape,
    condition: state,
    at,
    bearing,
    activity: :resting(rest),
  })

  @splash(at)
}

pub fn Pond.keep_only(edit self, ids: [Id]) { @swimmers.retain(it => ids.has(it.id)) }

// `ids` has each creature's new id, or none for one that's lost.
pub fn Pond.renumber(edit self, ids: [Id?]) {
  @swimmers.retain(it => ids[it.id] is not none)
  for edit pet in @swimmers {
    new_id = ids[pet.id] else continue

    // The hand that holds it knows it by its old id.
    if new_id != pet.id and pet.activity is :held { pet.land(2.0) }
    pet.id = new_id
  }

  for edit crumb in @crumbs {
    if crumb.meant_for is some(id) { crumb.meant_for = ids.get(id) else none }
  }
}

pub fn Pond.send_to_dry(edit self, id: Id) {
  spot = water.scattered(@swimmers.count(it => it.is_drying()) % 5, 5, 72.0)
  @change(id, it => if not it.is_drying() { it.hop_to(water.stone.at + spot) })
}

pub fn Pond.scatter(edit self, near: Vector, count: Int, spread: F64) {
  for _ in 0..count { @drop_crumb(water.afloat(near + @somewhere_within(spread))) }
}

pub fn Pond.feed(edit self, id: Id) {
  pet = @find(id) else return
  for side in [-35.0, 0.0, 35.0] {
    @drop_crumb(pet.at + Vector.along(pet.bearing + side, 62.0), meant_for: id)
  }
}

fn Pond.somewhere_within(edit self, radius: F64) -> Vector {
  Vector.along(360.0 * @rng.float(), radius * @rng.float().sqrt())
}

// When the water is crowded with crumbs, the oldest one sinks to make room.
fn Pond.drop_crumb(edit self, at: Vector, meant_for: Id? = none, is_stray: Bool = false) {
  if @crumbs.size >= max_crumbs { _ = @crumbs.remove(0) }
  @crumbs.push(Crumb { id: @next_id, at, meant_for, is_stray })
  @next_id += 1
}

fn Pond.splash(edit self, at: Vector, crumb: Vector? = none) {
  @ripples.push(Ripple { id: @next_id, at, crumb })
  @next_id += 1
}

pub fn Pond.advance(edit self, seconds: F64, now: Stamp) {
  // Nobody ever dies, or changes shape.
  claim @swimmers.size == (old @swimmers).size
  claim every at, pet in old @swimmers {
    @swimmers[at].id == pet.id and @swimmers[at].traits == pet.traits
  }

  @move_swimmers(seconds, now)
  @keep_apart(seconds)
  @move_crumbs(seconds)
  @share_crumbs(now)
  for edit ripple in @ripples { ripple.age += seconds }
  @ripples.retain(ripple => ripple.age < 1.2)
}

fn Pond.move_swimmers(edit self, seconds: F64, now: Stamp) {
  for i in 0..@swimmers.size {
    (from, was_hopping) = (@swimmers[i].at, @swimmers[i].activity is :hopping(_))
    nearest =
      @crumbs.filter(crumb => crumb.meant_for is none).min_by(crumb => crumb.at.distance_to(from))
    @swimmers[i].advance(seconds, now, nearest?.at, edit @rng)
    if was_hopping and @swimmers[i].activity is :resting(_) { @splash(@swimmers[i].at) }
  }
}

// Floating creatures nudge each other aside, so that none stays hidden under another.
fn Pond.keep_apart(edit self, seconds: F64) {
  floating = @swimmers.filter(it => it.activity is :resting(_))
  for edit pet in @swimmers {
    if pet.activity is not :resting(_) { continue }
    for other in floating { pet.at = water.afloat(pet.at + push(other, pet) * seconds) }
  }
}

fn push(from: Swimmer, pushed: Swimmer) -> Vector {
  way = pushed.at - from.at
  if from.id == pushed.id or way.length() >= elbow_room { return Vector {} }

  // Two that are in the very same place have to leave it in different directions.
  bearing = if way.length() < 1.0 { 137.5 * F64(pushed.id) } else { way.bearing() }
  Vector.along(bearing, 3.0 * (elbow_room - way.length()))
}

fn Pond.move_crumbs(edit self, seconds: F64) {
  for edit crumb in @crumbs {
    crumb.age += seconds
    if crumb.meant_for is none {
      crumb.at = water.afloat(crumb.at + water.current(crumb.at) * (1.6 * seconds))
    }
  }

  @crumbs.retain(crumb => crumb.age < seconds_to_sink)
  @seconds_to_stray -= seconds
  if @seconds_to_stray <= 0.0 {
    @seconds_to_stray = seconds_between_strays
    @drop_crumb(water.afloat(water.middle + @somewhere_within(380.0)), is_stray: true)
  }
}

fn Pond.share_crumbs(edit self, now: Stamp) {
  for crumb in replace(edit @crumbs, []) {
    if @catcher_of(crumb) is some(catcher) {
      @change(catcher.id, it => {
        if crumb.is_stray {
          it.condition.eat_stray_crumb()
        } else {
          it.condition.eat_given_crumb(now)
        }
      })

      @splash(catcher.at, crumb: crumb.at)
    } else {
      @crumbs.push(crumb)
    }
  }
}

// Of those that can reach a crumb, the nearest gets it.
fn Pond.catcher_of(self, crumb: Crumb) -> Swimmer? {
  if crumb.age < seconds_to_settle { return none }
  if crumb.meant_for is some(id) { return @find(id) }
  @swimmers.filter(it => it.can_catch(crumb.at)).min_by(it => it.at.distance_to(crumb.at))
}

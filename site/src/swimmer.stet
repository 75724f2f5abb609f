// One creature's life in the water. Everything that it's good or bad at comes from its traits.
import math { pi }
import random { Rng }
import ./condition { Condition, Stamp, soggy_from }
import ./creature { Id }
import ./traits { Traits }
import ./vector { Vector }
import ./water

const drying_per_second = 25.0

pub data Hop { from: Vector, to: Vector, progress: F64 = 0.0 }

pub type Activity = resting(seconds_left: F64) | hopping(Hop) | basking | held

pub data Swimmer {
  key id: Id,
  traits: Traits,
  condition: Condition,
  at: Vector,
  bearing: F64 = 0.0,
  activity: Activity = :resting(1.0),
}

pub fn Swimmer.hop_length(self) -> F64 { 45.0 + 2.4 * F64(@traits.score(:hop)) }
pub fn Swimmer.crumb_reach(self) -> F64 { 32.0 + 0.7 * F64(@traits.score(:catch)) }
pub fn Swimmer.seconds_to_soak(self) -> F64 { 90.0 + 3.0 * F64(@traits.score(:float)) }

// How high it is in the air, from 0 to 1.
pub fn Swimmer.altitude(self) -> F64 {
  match @activity {
    :hopping(hop) => (hop.progress * pi).sin()
    :held => 1.0
    else => 0.0
  }
}

// Whether it's on the stone, or on its way there.
pub fn Swimmer.is_drying(self) -> Bool {
  match @activity {
    :hopping(hop) => water.stone.has(hop.to)
    else => @activity is :basking
  }
}

pub table Status | label: Str {
  drying         | "Drying"
  soggy          | "Soggy"
  hungry         | "Hungry"
  ready          | "Ready"
}

// The most pressing thing about it. Only one that's `ready` can pair.
pub fn Swimmer.status(self) -> Status {
  claim (result == :ready)
    == (@condition.wetness < 70.0 and @condition.fullness >= 50.0 and not @is_drying())

  if @is_drying() { return :drying }
  if @condition.is_soggy() { return :soggy }
  if @condition.is_hungry() { :hungry } else { :ready }
}

pub fn Swimmer.can_catch(self, crumb: Vector) -> Bool {
  @activity is :resting(_) and not @condition.is_full() and @at.distance_to(crumb) <= @crumb_reach()
}

pub fn Swimmer.hop_to(edit self, to: Vector) { @activity = :hopping(Hop { from: @at, to }) }

// It can be carried over the bank, but not out of the picture.
pub fn Swimmer.carry_to(edit self, to: Vector) {
  @at = Vector { x: to.x.clamp(30.0, water.width - 30.0), y: to.y.clamp(30.0, water.height - 30.0) }
  @activity = :held
}

// Sets it down where it is, or in the nearest water if that's on the bank.
pub fn Swimmer.land(edit self, rest: F64) {
  if water.stone.has(@at) {
    @activity = :basking
  } else {
    @at = water.afloat(@at)
    @activity = :resting(rest)
  }
}

// `crumb` is the nearest one, if there are any.
pub fn Swimmer.advance(edit self, seconds: F64, now: Stamp, crumb: Vector?, edit rng: Rng) {
  @condition.digest(seconds)
  wanted = if @condition.is_full() { none } else { crumb }
  match @activity {
    :resting(seconds_left) => {
      @drift(seconds)

      // Food makes it impatient.
      still_left = seconds_left - seconds * if wanted is none { 1.0 } else { 3.0 }
      @activity = :resting(max(still_left, 0.0))
      if still_left <= 0.0 and not @condition.is_soggy() { @take_off(wanted, edit rng) }
    }
    :hopping(hop) => @fly(hop, seconds, edit rng)
    :basking => @bask(seconds, now, edit rng)
    :held => {}
  }
}

// A good floater rides high, so it soaks slowly and the current carries it further.
fn Swimmer.drift(edit self, seconds: F64) {
  if water.is_on_pad(@at) { return }
  @condition.soak(soggy_from * seconds / @seconds_to_soak())
  buoyancy = if @condition.is_soggy() { 0.1 } else { 0.2 + F64(@traits.score(:float)) / 100.0 }
  @at = water.afloat(@at + water.current(@at) * (buoyancy * seconds))
}

fn Swimmer.take_off(edit self, crumb: Vector?, edit rng: Rng) {
  way = (crumb else wander_target(edit rng)) - @at
  veer = F64(@traits.lean)
  @hop_to(water.afloat(@at + Vector.along(way.bearing() + veer, min(way.length(), @hop_length()))))
}

fn wander_target(edit rng: Rng) -> Vector {
  Vector { x: water.width * rng.float(), y: water.height * rng.float() }
}

fn Swimmer.fly(edit self, hop: Hop, seconds: F64, edit rng: Rng) {
  way = hop.to - hop.from
  progress = min(hop.progress + seconds / (0.4 + way.length() / 900.0), 1.0)
  @turn_toward(way.bearing(), 14.0 * seconds)
  @at = hop.from.toward(hop.to, progress)
  @activity = :hopping(Hop { ..hop, progress })
  if progress >= 1.0 { @land(3.0 + 4.0 * rng.float()) }
}

fn Swimmer.bask(edit self, seconds: F64, now: Stamp, edit rng: Rng) {
  @turn_toward(0.0, 6.0 * seconds)
  @condition.dry(drying_per_second * seconds, now)
  if @condition.wetness <= 0.0 {
    @hop_to(water.afloat(water.stone.at + Vector.along(35.0 + 55.0 * rng.float(), 230.0)))
  }
}

// Turns this fraction of the way, by the shorter way round.
fn Swimmer.turn_toward(edit self, bearing: F64, fraction: F64) {
  @bearing += ((bearing - @bearing + 180.0).floor_mod(360.0) - 180.0) * min(fraction, 1.0)
}

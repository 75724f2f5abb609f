// How wet and how well fed a creature is. Neither does any lasting harm.
import json { Json }
import ./creature { Id }

pub type Percent = F64 where 0.0 <= it <= 100.0

pub const soggy_from = 70.0
pub const fed_from = 50.0

const full_from = 90.0
const crumb_worth = 20.0
const cost_of_a_child = 55.0

// When the player last did something about a need, in milliseconds since 1970.
pub type Stamp = Int

// Every window works out the passing of time for itself. The stamps let a window tell figures that
// include the player's latest care from those of one that hadn't heard of it.
pub data Condition {
  wetness: Percent = 0.0,
  fullness: Percent = 40.0,
  dried_at: Stamp = 0,
  fed_at: Stamp = 0,
}

pub Condition is Json

pub fn Condition.is_soggy(self) -> Bool { @wetness >= soggy_from }
pub fn Condition.is_hungry(self) -> Bool { @fullness < fed_from }
pub fn Condition.is_full(self) -> Bool { @fullness >= full_from }

// What a player sees of a condition, in whole percentages.
pub data Gauges { damp: Int, belly: Int }

pub fn Condition.gauges(self) -> Gauges {
  Gauges { damp: @wetness.to_int_clamped(), belly: @fullness.to_int_clamped() }
}

pub fn Condition.soak(edit self, amount: F64) { @wetness = (@wetness + amount).clamp(0.0, 100.0) }
pub fn Condition.eat_stray_crumb(edit self) { @fill(crumb_worth) }
pub fn Condition.digest(edit self, seconds: F64) { @fill(-0.2 * seconds) }

pub fn Condition.eat_given_crumb(edit self, now: Stamp) {
  claim @fed_at > old @fed_at

  @fill(crumb_worth)
  @fed_at = after(@fed_at, now)
}

// A new stamp means a save, so there's one only when the gauge moves.
pub fn Condition.dry(edit self, amount: F64, now: Stamp) {
  claim @gauges().damp == (old self).gauges().damp or @dried_at > old @dried_at

  before = @gauges()
  @soak(-amount)
  if @gauges() != before { @dried_at = after(@dried_at, now) }
}

// This always leaves a parent hungry, so it has to eat before it pairs again.
pub fn Condition.bear_child(edit self, now: Stamp) {
  claim @is_hungry() and @fed_at > old @fed_at

  @fill(-cost_of_a_child)
  @fed_at = after(@fed_at, now)
}

// A newcomer's condition, which outranks any that an earlier creature left under the same id.
pub fn Condition.fresh(leftover: Condition, now: Stamp) -> Condition {
  Condition { dried_at: after(leftover.dried_at, now), fed_at: after(leftover.fed_at, now) }
}

// The clock may have been put back.
fn after(last: Stamp, now: Stamp) -> Stamp { max(last + 1, now) }

pub fn Condition.has_care_missing_from(self, other: Condition) -> Bool {
  @dried_at > other.dried_at or @fed_at > other.fed_at
}

// Takes each need from `news`, unless that's from before the latest care or shows the same gauge.
pub fn Condition.updated(self, news: Condition) -> Condition {
  // Whichever side has had the later care, its figure stands.
  claim if @dried_at > news.dried_at { identical(result.wetness, @wetness) }
  claim if @dried_at < news.dried_at { identical(result.wetness, news.wetness) }
  claim if @fed_at > news.fed_at { identical(result.fullness, @fullness) }
  claim if @fed_at < news.fed_at { identical(result.fullness, news.fullness) }
  claim result.dried_at == max(@dried_at, news.dried_at)
  claim result.fed_at == max(@fed_at, news.fed_at)

  (mine, theirs) = (@gauges(), news.gauges())
  var next = self
  if news.dried_at > @dried_at or (news.dried_at == @dried_at and theirs.damp != mine.damp) {
    (next.wetness, next.dried_at) = (news.wetness, news.dried_at)
  }

  if news.fed_at > @fed_at or (news.fed_at == @fed_at and theirs.belly != mine.belly) {
    (next.fullness, next.fed_at) = (news.fullness, news.fed_at)
  }

  next
}

pub fn update_all(edit all: Map<Id, Condition>, news: Map<Id, Condition>) {
  for id, state in news { all[id] = all.get(id)?.updated(state) else state }
}

fn Condition.fill(edit self, amount: F64) { @fullness = (@fullness + amount).clamp(0.0, 100.0) }

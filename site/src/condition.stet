// How wet and how well fed a creature is. Neither does any lasting harm.
import json { Json }

pub type Percent = F64 where 0.0 <= it <= 100.0

pub const soggy_from = 70.0
pub const fed_from = 50.0

const full_from = 90.0
const crumb_worth = 20.0
const cost_of_a_child = 55.0

pub data Condition { wetness: Percent = 0.0, fullness: Percent = 40.0 }
pub Condition is Json

pub fn Condition.is_soggy(self) -> Bool { @wetness >= soggy_from }
pub fn Condition.is_hungry(self) -> Bool { @fullness < fed_from }
pub fn Condition.is_full(self) -> Bool { @fullness >= full_from }
pub fn Condition.can_pair(self) -> Bool { not @is_soggy() and not @is_hungry() }

// What a player sees of a condition, in whole percentages.
pub data Gauges { damp: Int, belly: Int }

pub fn Condition.gauges(self) -> Gauges {
  Gauges { damp: @wetness.to_int_clamped(), belly: @fullness.to_int_clamped() }
}

pub fn Condition.soak(edit self, amount: F64) { @wetness = (@wetness + amount).clamp(0.0, 100.0) }
pub fn Condition.eat_crumb(edit self) { @fill(crumb_worth) }
pub fn Condition.digest(edit self, seconds: F64) { @fill(-0.2 * seconds) }

// This always leaves a parent hungry, so it has to eat before it pairs again.
pub fn Condition.bear_child(edit self) {
  claim @is_hungry() and not @can_pair()

  @fill(-cost_of_a_child)
}

fn Condition.fill(edit self, amount: F64) { @fullness = (@fullness + amount).clamp(0.0, 100.0) }

// The smootherstep curve, which says what share of some freed pages may stay at each age.

// The curve moves in this many steps, whatever the decay time is.
pub const steps = 200

// How many steps some pages have gone down the curve.
pub type Age = Int where 0 <= it <= steps

// The share that keeps every page. Others are fractions of it, which makes them exact in integers.
pub const full_share = steps * steps * steps * steps * steps

// By age. Pages that are too old to have an entry keep nothing.
pub const shares: List<Int> = List.filled_by(steps, age => share_kept(age))

// 1 - (6x^5 - 15x^4 + 10x^3), where x is the fraction of the decay time that has passed.
fn share_kept(age: Age) -> Int {
  claim 0 <= result <= full_share

  full_share - age * age * age * (6 * age * age - 15 * age * steps + 10 * steps * steps)
}

pub proof fn the_curve_falls_from_all_to_none(age: Int) {
  require 0 <= age < steps
  claim share_kept(0) == full_share and share_kept(steps) == 0
  claim share_kept(age + 1) < share_kept(age)
}

pub proof fn shares_never_rise(younger: Int, older: Int) {
  require 0 <= younger <= older < steps
  decreases older - younger
  claim shares[older] <= shares[younger]

  if younger < older { shares_never_rise(younger, older - 1) }
}

// How a spring moves, apart from what it moves. This is the exact solution of
//
//     mass * x'' + damping * x' + stiffness * x = 0
//
// where x is the offset from the target. The equation is linear, so a few numbers solve it for any
// type of vector.

import math { tau }
import ./springs { FadeError, TuningError }

// How quickly a spring moves and how much it bounces. All three rates are per second.
pub type Tuning {
  // The angular frequency that it would swing at with no damping.
  internal readonly natural_frequency: F64,
  // The motion dies away as exp(-decay_rate * t). If it's overdamped, this is the slower rate.
  internal readonly decay_rate: F64,
  regime: Regime,
}

Tuning is Equal

// An underdamped spring has the angular frequency of its swings, and an overdamped one has the gap
// between its two rates of decay. Both go to zero at critical damping.
type Regime = underdamped(F64) | critical | overdamped(F64)

// These are the frequencies for which it's proved that a spring accepts good changes.
internal spec fn Tuning.is_ordinary(self) -> Bool { 1e-12 <= @natural_frequency <= 1e12 }

// Tunes a spring by its physical constants, with time in seconds. It bounces if the damping is less
// than 2 * sqrt(stiffness * mass).
pub fn Tuning.new(stiffness: F64, damping: F64, mass: F64 = 1.0) -> Tuning fails TuningError {
  claim if 1e-10 <= stiffness <= 1e10 and 0.0 <= damping <= 1e10 and 1e-10 <= mass <= 1e10 {
    succeeds and result.is_ordinary()
  }

  if not (stiffness.is_finite() and stiffness > 0.0) { fail :bad_stiffness }
  if not (damping.is_finite() and damping >= 0.0) { fail :bad_damping }
  if not (mass.is_finite() and mass > 0.0) { fail :bad_mass }

  from_rates((stiffness / mass).sqrt(), damping / mass / 2.0)
}

// Tunes a spring by how it feels. The period is how long one swing would take with no damping. A
// damping ratio under 1 bounces, 1 arrives soonest without bouncing, and more than 1 creeps in.
pub fn Tuning.from_period(period: Duration, damping_ratio: F64 = 1.0) -> Tuning fails TuningError {
  claim if period > 0s and 0.0 <= damping_ratio <= 1e10 { succeeds and result.is_ordinary() }

  if period <= 0s { fail :bad_period }
  if not (damping_ratio.is_finite() and damping_ratio >= 0.0) { fail :bad_damping }

  natural_frequency = tau / period.float_seconds()
  from_rates(natural_frequency, damping_ratio * natural_frequency)
}

// Tunes a critically damped spring so that a move from rest has a share of its distance left after
// a time. A share of 0.01 makes it 99% done by then.
pub fn Tuning.from_fade(time: Duration, share: F64) -> Tuning fails FadeError {
  claim succeeds == (time > 0s and 0.0 < share < 1.0)

  if time <= 0s { fail :bad_fade_time }
  if not (0.0 < share < 1.0) { fail :bad_share }

  // This is from about 1e-20 to 1e9, so it's well inside the range that `from_rates` checks.
  rate = decays_to_leave(share) / time.float_seconds()
  Tuning { natural_frequency: rate, decay_rate: rate, regime: :critical }
}

// A critically damped move from rest has (1 + u) * exp(-u) of its distance left, where u is
// decay_rate * t. This finds the u that leaves a share, by Newton's method on the logarithms:
//
//     u - ln(1 + u) = -ln(share)
fn decays_to_leave(share: F64) -> F64 {
  goal = -share.ln()

  // The left side is convex, and this guess is too high by under 16%. So each round stays above the
  // answer and doubles its correct digits, and four are enough for any share.
  var u = goal + (2.0 * goal).sqrt()
  for _ in 0..4 { u -= (u - u.log1p() - goal) * (1.0 + u) / u }
  u
}

fn from_rates(natural_frequency: F64, damping_rate: F64) -> Tuning fails TuningError {
  // With both squares in range, nothing here or in `response` can overflow.
  frequency_squared = natural_frequency * natural_frequency
  if not (frequency_squared.is_finite() and frequency_squared >= F64.smallest_normal()) {
    fail :out_of_range
  }

  if not (damping_rate * damping_rate).is_finite() { fail :out_of_range }

  // This is the root of a difference of squares, factored so that it doesn't cancel.
  root = (natural_frequency - damping_rate).abs().sqrt() * (natural_frequency + damping_rate).sqrt()
  if damping_rate < natural_frequency {
    Tuning { natural_frequency, decay_rate: damping_rate, regime: :underdamped(root) }
  } else if damping_rate == natural_frequency {
    Tuning { natural_frequency, decay_rate: damping_rate, regime: :critical }
  } else {
    // The slower rate is damping_rate - root, but that would cancel under heavy damping.
    decay_rate = frequency_squared / (damping_rate + root)
    Tuning { natural_frequency, decay_rate, regime: :overdamped(2.0 * root) }
  }
}

// How much of a spring's first offset and first velocity go into each of them later on.
internal data Response {
  offset_from_offset: F64,
  offset_from_velocity: F64,
  velocity_from_offset: F64,
  velocity_from_velocity: F64,
}

const died_away = Response {
  offset_from_offset: 0.0,
  offset_from_velocity: 0.0,
  velocity_from_offset: 0.0,
  velocity_from_velocity: 0.0,
}

// Solves the spring for a time after its start, which isn't negative. In each regime,
//
//     x(t) = exp(-decay_rate * t) * (swing * x(0) + drift * (x'(0) + decay_rate * x(0)))
//
// Near critical damping, the textbook forms subtract two huge terms. Here `swing` goes smoothly to
// 1 and `drift` to t from both sides, so there's no band that has to be treated as critical.
internal fn Tuning.response(self, seconds: F64) -> Response {
  // A velocity can be large enough to show a subnormal factor's rounding. See `flush_to_zero`.
  claim not (0.0 < result.offset_from_velocity.abs() < F64.smallest_normal())

  decay = flush_to_zero((-@decay_rate * seconds).exp())
  if decay == 0.0 { return died_away }

  (swing, drift, drift_slope) = match @regime {
    :underdamped(frequency) => {
      angle = within_half_turn(frequency * seconds)
      cosine = angle.cos()
      (cosine, angle.sin() / frequency, cosine)
    }
    :critical => (1.0, seconds, 1.0)
    :overdamped(gap) => {
      change = (-gap * seconds).expm1()
      (1.0, -change / gap, 1.0 + change)
    }
  }

  carried = flush_to_zero(decay * drift)
  Response {
    offset_from_offset: decay * swing + @decay_rate * carried,
    offset_from_velocity: carried,
    velocity_from_offset: -@natural_frequency * @natural_frequency * carried,
    velocity_from_velocity: decay * drift_slope - @decay_rate * carried,
  }
}

// Drops an angle's whole turns. Without this, sin and cos take longer on a large angle, and return
// NaN for a huge one.
fn within_half_turn(angle: F64) -> F64 {
  turns = angle * (1.0 / tau)
  (turns - turns.round_half_even()) * tau
}

// A subnormal float has so few digits that rounding could double it, and undo `settling_time`.
fn flush_to_zero(x: F64) -> F64 {
  if x.abs() < F64.smallest_normal() { 0.0 } else { x }
}

// Returns a number of seconds after which the offset is never longer than `radius`, or infinity if
// there's none. `distance` and `drift_speed` are at least the lengths of the two vectors in the
// formula above `response`. There |swing| <= 1 and |drift| <= min(t, longest_drift), so the offset
// stays within
//
//     exp(-decay_rate * t) * (distance + drift_speed * min(t, longest_drift))
internal fn Tuning.settling_time(self, distance: F64, drift_speed: F64, radius: F64) -> F64 {
  // It may never get out at all, since the decayed drift is at most 1 / natural_frequency.
  if distance + drift_speed / @natural_frequency <= radius { return 0.0 }
  if @decay_rate == 0.0 { return F64.infinity() }

  longest_drift = match @regime {
    :underdamped(rate) | :overdamped(rate) => 1.0 / rate
    :critical => F64.infinity()
  }

  // Half of the decay is enough to keep t under 1 / decay_rate. That leaves the other half to do
  // the shrinking, which gives a time that's safe, but about twice too long.
  var seconds = 2.0 * @time_to_shrink(distance + drift_speed / @decay_rate, radius)

  // Until a safe time, the drift is no more than it is at that time, which gives an earlier time
  // that's safe too. A third round would gain very little.
  for _ in 0..2 {
    reach = distance + drift_speed * min(seconds, longest_drift)
    seconds = min(seconds, @time_to_shrink(reach, radius))
  }

  seconds
}

// How long the decay takes to shrink a length to `radius`. Their ratio could overflow, so it
// subtracts their logarithms.
fn Tuning.time_to_shrink(self, length: F64, radius: F64) -> F64 {
  if length <= radius { 0.0 } else { (length.ln() - radius.ln()) / @decay_rate }
}

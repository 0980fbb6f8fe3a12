// Values that follow changing targets on damped springs.
//
// A spring remembers only its last change, and works out any later moment from that in one step.
// Reading it changes nothing, so its path doesn't depend on how often it's read.
//
// A time is a Duration since any start that the caller likes, such as when the app opened.

pub module

must not panic

part settling

import ./cues
import ./tuning

pub type Tuning = tuning.Tuning
pub type CuedSpring<V: Vector> = cues.CuedSpring<V>
pub type Cue<V: Vector> = cues.Cue<V>

// What a spring needs of the value that it moves. Sums and products may round, even to whole
// numbers, but they need room for negative values. Scaling by a whole number may round only as a
// float does, and `scaled(-1.0)` has to negate exactly. A position, velocity or target is refused
// if adding that negation to it doesn't give a length of zero.
//
// Each change is checked for overflow in this arithmetic. So a type that panics on overflow needs
// room for 4 * target, 4 * offset * max(1, frequency) and 4 * velocity * max(1, 1 / frequency),
// where the offset is from the target, and the frequency is tau / period or sqrt(stiffness / mass).
pub trait Vector: Owned + Copy {
  plus(self, other: Self) -> Self
  scaled(self, factor: F64) -> Self

  // A norm, such as the Euclidean length. It has to count every part, so that it's zero only if
  // they all are, and isn't finite if one of them isn't.
  length(self) -> F64
}

F64 is Vector {
  fn plus(self, other: F64) -> F64 { self + other }
  fn scaled(self, factor: F64) -> F64 { self * factor }
  fn length(self) -> F64 { @abs() }
}

// Where a value is at one moment, and how far it's moving per second.
pub data State<V: Vector> { position: V, velocity: V }

// Every error is declared in this module, since a caller can't pass a private module's type on to
// most other languages, even by an alias.

pub type SpringError = before_last_change | not_finite | bad_tolerance | not_negatable

SpringError is Shown {
  fn text(self) -> Text {
    match self {
      :before_last_change => "the time is before the spring's last change"
      :not_finite => "a vector isn't finite, or is so large that the spring's motion could overflow"
      :bad_tolerance => "a spring's tolerance must be finite and positive, and not subnormal"
      :not_negatable => "a vector can't be negated exactly, as when its type rounds or saturates"
    }
  }
}

pub type TuningError = bad_stiffness | bad_damping | bad_mass | bad_period | out_of_range

TuningError is Shown {
  fn text(self) -> Text {
    match self {
      :bad_stiffness => "a spring's stiffness must be finite and more than zero"
      :bad_damping => "a spring's damping must be finite and not negative"
      :bad_mass => "a spring's mass must be finite and more than zero"
      :bad_period => "a spring's period must be more than zero"
      :out_of_range => "the spring is too fast or too slow to work out in 64-bit floats"
    }
  }
}

// These aren't cases of TuningError, since callers' matches on that would stop compiling.
pub type FadeError = bad_fade_time | bad_share

FadeError is Shown {
  fn text(self) -> Text {
    match self {
      :bad_fade_time => "a fade's time must be more than zero"
      :bad_share => "the share that a fade leaves must be more than 0 and less than 1"
    }
  }
}

// Only `add_cue` fails with this. It's apart from SpringError so that a caller with no cues needn't
// handle it.
pub data CueInThePast {}

CueInThePast is Shown {
  fn text(self) -> Text { "the cue is dated before the present" }
}

const dawn_of_time = Duration.from_seconds(Int.min_value())

pub type Spring<V: Vector> {
  pub readonly tuning: Tuning,
  pub readonly tolerance: F64,
  // Whether it's exactly on its target, and at rest, once it has settled.
  pub readonly snaps: Bool,
  pub readonly target: V,
  // The earliest time that the spring accepts. A new spring accepts any.
  pub readonly changed_at: Duration,
  // When it will report that it has settled, unless it's disturbed first. It's none if that's
  // never, as for a spring that swings with no damping, or is beyond the range of a Duration.
  pub readonly settles_at: Duration?,
  // The state at changed_at.
  start: State<V>,
}
  claim @tolerance.is_finite() and @tolerance >= F64.smallest_normal()
  claim not could_overflow(@target, difference(@start.position, @target), @start.velocity, @tuning)
  claim if @settles_at is some(time) {
    time > @changed_at
      or (time == @changed_at and is_within(@start.position, @target, @tolerance))
      or (time == @changed_at and @snaps and identical(@start.position, @target))
  }

// A spring measures an offset by adding a negation. So a value that it's given has to be no
// distance from itself by that measure, or it would head for the wrong place.
internal spec fn is_negatable<V: Vector>(value: V) -> Bool {
  value.plus(value.scaled(-1.0)).length() == 0.0
}

// Makes a spring that rests at a position, which is also its first target. The tolerance is how far
// from its target it may be once it has settled, as the vector's `length` measures that. If it
// snaps, it covers that last distance in one step as it settles, and stops.
pub fn Spring.new(position: V, tuning: Tuning, tolerance: F64, snaps: Bool = false) -> Spring<V>
    fails SpringError {
  claim (fails :bad_tolerance) == not (F64.smallest_normal() <= tolerance <= F64.max_value())
  claim if succeeds { is_negatable(position) }
  claim if succeeds {
    identical(result.target, position)
      and identical(result.tuning, tuning)
      and identical(result.tolerance, tolerance)
      and result.snaps == snaps
      and every now: Duration { result.changed_at <= now }
  }

  // Rounding could take a spring outside a subnormal tolerance.
  if not (tolerance.is_finite() and tolerance >= F64.smallest_normal()) { fail :bad_tolerance }

  at_rest = State { position, velocity: position.scaled(0.0) }
  spring = launch(at_rest, position, dawn_of_time, tuning, tolerance, snaps, :new_spring)
  check_negatable(position)
  spring
}

// Returns the position and velocity at any time from the last change on. Times can come in any
// order.
pub fn Spring.state_at(self, now: Duration) -> State<V> fails SpringError {
  claim fails == (now < @changed_at)
  claim if @is_settled(now) {
    succeeds
      and (is_within(result.position, @target, @tolerance) or identical(result.position, @target))
  }

  claim if @snaps and @is_settled(now) {
    succeeds and identical(result, State { position: @target, velocity: zero_like(@target) })
  }

  if now < @changed_at { fail :before_last_change }

  if @has_snapped(now) {
    return State { position: @target, velocity: zero_like(@target) }
  }

  // Taking the target away and adding it back could round, and a change mustn't move the value.
  if now == @changed_at { return @start }

  state = @solution_at(now)

  // `settles_at` allows for an F64's rounding, but a vector's own can be coarser, as whole pixels
  // are. The true position is well within the tolerance by now, so the target is the better answer.
  if @has_arrived(now) and not is_within(state.position, @target, @tolerance) {
    return State { ..state, position: @target }
  }

  state
}

// Solves the motion, in the vector's own arithmetic, for a time from the last change on.
internal inline fn Spring.solution_at(self, now: Duration) -> State<V> {
  response = @tuning.response(F64(now.micros() - @changed_at.micros()) / 1e6)
  offset = difference(@start.position, @target)
  offset_now = offset.scaled(response.offset_from_offset)
    .plus(@start.velocity.scaled(response.offset_from_velocity))
  velocity = offset.scaled(response.velocity_from_offset)
    .plus(@start.velocity.scaled(response.velocity_from_velocity))
  State { position: @target.plus(offset_now), velocity }
}

// Heads for a target from `now` on, with the position and velocity that the spring has then. The
// target that it already has changes nothing, so a caller can set one on every frame.
pub fn Spring.set_target(edit self, target: V, now: Duration) fails SpringError {
  claim if succeeds { is_negatable(target) }
  claim if succeeds { identical(@state_at(now), (old self).state_at(now)) }
  claim if succeeds {
    if difference(target, old @target).length() == 0.0 {
      identical(self, old self)
    } else {
      identical(@target, target) and @changed_at == now
    }
  }

  claim identical(@tuning, old @tuning) and identical(@tolerance, old @tolerance)
  claim @snaps == old @snaps
  claim (fails :before_last_change) == (now < old @changed_at)
  claim if fails { identical(self, old self) }

  @make(Change { target }, now)
}

// Moves with a tuning from `now` on, with the position and velocity that the spring has then. The
// tuning that it already has changes nothing. A snapping spring that has settled stays settled.
pub fn Spring.set_tuning(edit self, tuning: Tuning, now: Duration) fails SpringError {
  claim if @snaps and (old self).is_settled(now) { @is_settled(now) }
  claim if succeeds { identical(@state_at(now), (old self).state_at(now)) }
  claim if succeeds {
    if tuning == old @tuning {
      identical(self, old self)
    } else {
      identical(@tuning, tuning) and @changed_at == now
    }
  }

  claim identical(@target, old @target) and identical(@tolerance, old @tolerance)
  claim @snaps == old @snaps
  claim (fails :before_last_change) == (now < old @changed_at)
  claim if fails { identical(self, old self) }

  @make(Change { tuning }, now)
}

// Puts the value somewhere, with some velocity, as when a finger lets go of a panel. It keeps its
// target.
pub fn Spring.set_state(edit self, state: State<V>, now: Duration) fails SpringError {
  claim if succeeds {
    is_negatable(state.position) and is_negatable(state.velocity)
  }

  claim if succeeds {
    identical(@state_at(now), state) and identical(@target, old @target) and @changed_at == now
  }

  claim identical(@tuning, old @tuning) and identical(@tolerance, old @tolerance)
  claim @snaps == old @snaps
  claim (fails :before_last_change) == (now < old @changed_at)
  claim if fails { identical(self, old self) }

  @make(Change { state }, now)
}

// What a call or a cue sets, which is never both a target and a state. The rest carries on.
internal data Change<V: Vector> {
  target: read V? = none,
  tuning: Tuning? = none,
  state: read State<V>? = none,
}

// The functions that take a Change are inline, so that each call pays only for the parts it sets.
inline fn Spring.make(edit self, change: Change<V>, now: Duration) fails SpringError {
  self = @try_change(change, now, (take changed) => changed) else return
}

// Checks a change at the present, and returns what its caller should write, or none if it sets
// nothing new. It writes nothing itself, so a refusal leaves everything as it was. It refuses:
//
// 1. a time before the last change,
// 2. a motion that could overflow, either now or as `plan_cues` carries it on, and then
// 3. a value that isn't negatable. That comes last so that a NaN is refused as `:not_finite`.
//
// A new spring and a cue for later aren't changes at the present, but they keep to this order.
internal inline fn Spring.try_change<V, R: Owned>(
  self,
  change: Change<V>,
  now: Duration,
  plan_cues: fn(take Spring<V>) -> R fails SpringError,
) -> R? fails SpringError {
  changed = @changed_by(change, now) else {
    change.check_negatable()
    return none
  }

  planned = plan_cues(changed)
  change.check_negatable()
  planned
}

// Returns what making a cue by hand would make of the spring. It sets the target and the tuning at
// once, so that a cue isn't refused for a motion that has only one of them, and never happens.
internal fn Spring.after(self, cue: Cue<V>) -> Spring<V> fails SpringError {
  claim if succeeds { @changed_at <= result.changed_at <= cue.time }
  claim if succeeds { identical(result.state_at(cue.time), @state_at(cue.time)) }
  claim if succeeds { identical(result, self) or result.changed_at == cue.time }
  claim if succeeds and @snaps and @is_settled(cue.time) and @has_target(cue.target) {
    result.is_settled(cue.time)
  }

  claim if succeeds { result.snaps == @snaps }
  claim (fails :before_last_change) == (cue.time < @changed_at)

  @changed_by(cue.change(), cue.time) else self
}

// Returns what a change would make of the spring, or none if it sets nothing new.
inline fn Spring.changed_by(self, change: Change<V>, now: Duration) -> Spring<V>?
    fails SpringError {
  if now < @changed_at { fail :before_last_change }

  new_tuning = if change.tuning == @tuning { none } else { change.tuning }
  tuning = new_tuning else @tuning
  if change.state is some(state) {
    launch(state, @target, now, tuning, @tolerance, @snaps, :move)
  } else if change.target is some(target) and not @has_target(target) {
    launch(@state_at(now), target, now, tuning, @tolerance, @snaps, :move)
  } else if new_tuning is not none {
    cause: Cause = if @has_snapped(now) { :retuning_after_snap } else { :move }
    launch(@state_at(now), @target, now, tuning, @tolerance, @snaps, cause)
  } else {
    none
  }
}

fn Spring.has_target(self, target: V) -> Bool { difference(target, @target).length() == 0.0 }

// Only what a caller gives is checked, since a spring has to carry on from any state that it
// reaches.
internal inline fn Change.check_negatable(self) fails SpringError {
  if @target is some(target) { check_negatable(target) }
  if @state is some(state) {
    check_negatable(state.position)
    check_negatable(state.velocity)
  }
}

fn check_negatable<V: Vector>(given: V) fails SpringError {
  if difference(given, given).length() != 0.0 { fail :not_negatable }
}

// Returns a spring that's in a given state at a given time. Every spring is made here.
fn launch<V: Vector>(
  take start: State<V>,
  target: V,
  now: Duration,
  tuning: Tuning,
  tolerance: F64,
  snaps: Bool,
  cause: Cause,
) -> Spring<V> fails SpringError {
  proved require tolerance.is_finite() and tolerance >= F64.smallest_normal()
  proved require if cause is :retuning_after_snap { snaps and identical(start.position, target) }

  offset = difference(start.position, target)
  if could_overflow(target, offset, start.velocity, tuning) { fail :not_finite }

  settles_at = plan_settling(offset, start.velocity, now, tuning, tolerance, snaps, cause)
  Spring { tuning, tolerance, snaps, target, changed_at: now, settles_at, start }
}

// Checks a whole motion at its start, so that no read can overflow. A spring never gains energy, so
// `state_at` scales the offset by at most 1 or the frequency, and the velocity by at most 1 or its
// inverse. This tries those in the vector's own arithmetic, whose range may be less than an F64's.
fn could_overflow<V: Vector>(target: V, offset: V, velocity: V, tuning: Tuning) -> Bool {
  room = 4.0  // A position is the sum of three terms, and they round.
  size = target.scaled(room).length()
    + offset.scaled(room * max(1.0, tuning.natural_frequency)).length()
    + velocity.scaled(room * max(1.0, 1.0 / tuning.natural_frequency)).length()
  not size.is_finite()
}

fn difference<V: Vector>(a: V, b: V) -> V { a.plus(b.scaled(-1.0)) }

// Scaling a negative float by zero gives a negative zero, and the subtraction drops that sign.
fn zero_like<V: Vector>(vector: V) -> V {
  zero = vector.scaled(0.0)
  difference(zero, zero)
}

fn is_within<V: Vector>(a: V, b: V, distance: F64) -> Bool { difference(a, b).length() <= distance }

// Values that follow changing targets on damped springs.
//
// A spring remembers only its last change, and works out any later moment from that in one step.
// Reading it changes nothing, so its path doesn't depend on how often it's read.
//
// A time is a Duration since any start that the caller likes, such as when the app opened.

pub module

import ./tuning

pub type Tuning = tuning.Tuning
pub type TuningError = tuning.TuningError

// What a spring needs of the value that it moves.
pub trait Vector: Owned + Copy {
  plus(self, other: Self) -> Self
  scaled(self, factor: F64) -> Self

  // A norm, such as the Euclidean length. It has to count every part, so that it's zero only if
  // they all are, and isn't finite if one of them isn't.
  length(self) -> F64
}

F64 is Vector {
  fn plus(self, other: F64) -> F64 { self + other }
  fn scaled(self, factor: F64) -> F64 { self * factor }
  fn length(self) -> F64 { @abs() }
}

// Where a value is at one moment, and how far it's moving per second.
pub data State<V: Vector> { position: V, velocity: V }

pub type SpringError = before_last_change | not_finite

SpringError is Shown {
  fn text(self) -> Text {
    match self {
      :before_last_change => "the time is before the spring's last change"
      :not_finite => "a vector isn't finite, or is so large that the spring's motion could overflow"
    }
  }
}

const dawn_of_time = Duration.from_seconds(Int.min_value())

pub type Spring<V: Vector> {
  pub readonly tuning: Tuning,
  pub readonly target: V,
  // The earliest time that the spring accepts. A new spring accepts any.
  pub readonly changed_at: Duration,
  // The state at changed_at.
  start: State<V>,
}

// Makes a spring that rests at a position, which is also its first target.
pub fn Spring.new(position: V, tuning: Tuning) -> Spring<V> fails SpringError {
  at_rest = State { position, velocity: position.scaled(0.0) }
  launch(at_rest, position, dawn_of_time, tuning)
}

// Returns the position and velocity at any time from the last change on. Times can come in any
// order.
pub fn Spring.state_at(self, now: Duration) -> State<V> fails SpringError {
  if now < @changed_at { fail :before_last_change }

  // Taking the target away and adding it back could round, and a change mustn't move the value.
  if now == @changed_at { return @start }

  response = @tuning.response(F64(now.micros() - @changed_at.micros()) / 1e6)
  offset = difference(@start.position, @target)
  offset_now = offset.scaled(response.offset_from_offset)
    .plus(@start.velocity.scaled(response.offset_from_velocity))
  velocity = offset.scaled(response.velocity_from_offset)
    .plus(@start.velocity.scaled(response.velocity_from_velocity))
  State { position: @target.plus(offset_now), velocity }
}

// Heads for a target from `now` on, with the position and velocity that the spring has then. The
// target that it already has changes nothing, so a caller can set one on every frame.
pub fn Spring.set_target(edit self, target: V, now: Duration) fails SpringError {
  if now < @changed_at { fail :before_last_change }
  if difference(target, @target).length() == 0.0 { return }

  self = launch(@state_at(now), target, now, @tuning)
}

// Returns a spring that's in a given state at a given time. Every spring is made here.
fn launch<V: Vector>(start: State<V>, target: V, now: Duration, tuning: Tuning) -> Spring<V>
    fails SpringError {
  distance = difference(start.position, target).length()
  speed = start.velocity.length()

  // Checking the whole motion now means that no later read can overflow. Doubling leaves room for
  // rounding.
  (top_distance, top_speed) = tuning.peaks(distance, speed)
  if not (target.length() + 2.0 * (top_distance + top_speed)).is_finite() { fail :not_finite }

  Spring { tuning, target, changed_at: now, start }
}

fn difference<V: Vector>(a: V, b: V) -> V { a.plus(b.scaled(-1.0)) }

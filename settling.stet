// When a spring settles, and when it snaps.
//
// A motion arrives once it's sure to stay within the tolerance. A spring that doesn't snap settles
// as it arrives. One that snaps settles just afterward, and that's the moment of its snap. It
// skips the delay only if it's new or has snapped already, since it then has nowhere to go.

part of springs

// Adding an offset to the target rounds, which can as much as double the offset. So a motion has to
// be within half of the tolerance to arrive, less a little for all the other rounding.
const share_of_tolerance = 0.49

// With this delay, a spring is already within the tolerance on its last read before the snap, and
// it never snaps at the moment of a change, when its position and velocity have to carry on.
const snap_delay = 1us

// Why a motion starts. Any change is a `move`, except a new tuning for a spring that has snapped.
type Cause = new_spring | move | retuning_after_snap

// Works out `settles_at` for a motion that starts at `now`, at an offset from its target. Returns
// none if that's never, or is beyond the range of a Duration.
fn plan_settling<V: Vector>(
  offset: V,
  velocity: V,
  now: Duration,
  tuning: Tuning,
  tolerance: F64,
  snaps: Bool,
  cause: Cause,
) -> Duration? {
  delay = match cause {
    :new_spring => 0s
    :move => if snaps { snap_delay } else { 0s }
    :retuning_after_snap => return now
  }

  // These are added as Ints, since a sum of Durations would be clamped to their range.
  travel = try micros_to_arrive(offset, velocity, tuning, tolerance)
  Duration.checked_from_micros(try travel.checked_add(now.micros() + delay.micros()))
}

// If this is true, the position is within the tolerance of the target from `now` until the spring
// is disturbed. It may turn true a while after the position is that close for good.
pub fn Spring.is_settled(self, now: Duration) -> Bool { @settles_at is some(time) and now >= time }

fn Spring.has_snapped(self, now: Duration) -> Bool { @snaps and @is_settled(now) }

fn Spring.has_arrived(self, now: Duration) -> Bool {
  if @snaps { @is_settled(now + snap_delay) } else { @is_settled(now) }
}

// Rounds up, so that a report is never early. Returns none if the answer doesn't fit in an Int.
fn micros_to_arrive<V: Vector>(offset: V, velocity: V, tuning: Tuning, tolerance: F64) -> Int? {
  distance = offset.length()
  drift_speed = drift_speed_limit(offset, velocity, tuning.decay_rate)
  seconds = tuning.settling_time(distance, drift_speed, share_of_tolerance * tolerance)

  // A read at the moment of a change isn't corrected, so it only counts if it's near enough.
  soonest = if distance <= tolerance { 0 } else { 1 }
  max(soonest, try (seconds * 1e6).ceil().to_int())
}

// Returns an upper limit on the length of `velocity + decay_rate * offset`. A vector of whole
// numbers could round a fraction of its offset to nothing, and then settle early. So only the
// rate's whole part goes through the vector, and the rest is added as a length.
fn drift_speed_limit<V: Vector>(offset: V, velocity: V, decay_rate: F64) -> F64 {
  whole = decay_rate.floor()
  velocity.plus(offset.scaled(whole)).length() + (decay_rate - whole) * offset.length()
}

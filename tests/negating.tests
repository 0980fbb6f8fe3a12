// Values that their vectors can't negate exactly, so that no offset from them is right.
import springs { Cue, CueInThePast, CuedSpring, Spring, State, Tuning, Vector }
import ./helpers { Steps, everyday, time_of }

// A whole level whose sums and products saturate at 0 and 255.
data Dimmer { level: u8 }

Dimmer is Vector {
  fn plus(self, other: Dimmer) -> Dimmer { Dimmer { level: @level.saturating_add(other.level) } }

  fn scaled(self, factor: F64) -> Dimmer {
    Dimmer { level: u8((F64(@level) * factor).round().to_int_clamped(0, 255)) }
  }

  fn length(self) -> F64 { F64(@level) }
}

fn steps(count: F64) -> Steps { Steps { count } }

test "a level that saturates is refused anywhere but at zero" {
  (off, on) = (Dimmer { level: 0 }, Dimmer { level: 200 })
  expect everyday(on) fails :not_negatable

  var fader = everyday(off)
  expect fader.set_target(on, 0s) fails :not_negatable

  var cued = CuedSpring.new(fader)
  expect cued.set_target(on, 0s) fails :not_negatable
  expect cued.add_cue(Cue { time: 5s, target: on }, 0s) fails :not_negatable
  expect cued.is_settled(10s) and cued.state_at(10s).position == off and cued.target_at(10s) == off
}

test "a target, position or velocity that's between a vector's steps is refused" {
  var spring = everyday(steps(0.0), snaps: each(false, true))
  expect spring.set_target(steps(7.3), 0s) fails :not_negatable
  for (position, velocity) in [(7.3, 0.0), (4.0, 0.3)] {
    state = State { position: steps(position), velocity: steps(velocity) }
    expect spring.set_state(state, 0s) fails :not_negatable
  }

  spring.set_target(steps(7.0), 0s)
  expect spring.is_settled(10s) and spring.state_at(10s).position == steps(7.0)

  var plain = everyday(0.0)
  expect plain.set_target(7.3, 0s) succeeds
}

// It has a cue that's due at 1 s, and one at 2 s that would overflow from 1e250.
fn show() -> CuedSpring<Steps> {
  var spring = CuedSpring.new(everyday(steps(0.0)))
  spring.set_target(steps(3.0), 0s)
  spring.add_cue(Cue { time: 1s, target: steps(7.0) }, 0s)
  spring.add_cue(Cue { time: 2s, target: steps(0.0), tuning: Tuning.new(1e200, 0.0) }, 0s)
  spring
}

test "a refusal lets go of no cue, and replaces none" {
  var spring = show()
  (good, bad) = (steps(4.0), steps(7.3))
  expect spring.set_target(bad, 1s) fails :not_negatable
  expect spring.set_state(State { position: bad, velocity: good }, 1s) fails :not_negatable
  expect spring.set_state(State { position: good, velocity: bad }, 1s) fails :not_negatable
  expect spring.add_cue(Cue { time: each(1s, 2s, 3s), target: bad }, 1s) fails :not_negatable
  expect spring == show()
}

test "a call that's wrong in another way too gets that error" {
  bad = steps(7.3)
  expect Spring.new(bad, Tuning.from_period(1s), 0.0) fails :bad_tolerance
  expect everyday(steps(each(F64.nan(), F64.infinity()))) fails :not_finite

  var plain = everyday(steps(0.0))
  plain.set_target(steps(3.0), 0s)
  expect plain.set_target(bad, -1s) fails :before_last_change
  expect plain.set_state(State { position: bad, velocity: steps(1e308) }, 1s) fails :not_finite

  var cued = show()
  expect cued.set_target(bad, -1s) fails :before_last_change
  expect cued.add_cue(Cue { time: 0s, target: bad }, 1s) fails CueInThePast {}
  expect cued.set_state(State { position: steps(1e250), velocity: bad }, 1s) fails :not_finite
}

// Its sums round too, and its products round down.
data Notches { count: F64 }

Notches is Vector {
  fn plus(self, other: Notches) -> Notches { Notches { count: (@count + other.count).round() } }
  fn scaled(self, factor: F64) -> Notches { Notches { count: (@count * factor).floor() } }
  fn length(self) -> F64 { @count.abs() }
}

test "such a target is refused even if it measures the same as the one in force" {
  var plain = everyday(Notches { count: 7.0 }), cued = CuedSpring.new(plain)
  expect plain.set_target(Notches { count: 7.3 }, 0s) fails :not_negatable
  expect cued.set_target(Notches { count: 7.3 }, 0s) fails :not_negatable
}

// It saturates at -128 and 127, so it can negate all but the first.
data Pan { value: F64 }

fn pan(value: F64) -> Pan { Pan { value: value.clamp(-128.0, 127.0) } }

Pan is Vector {
  fn plus(self, other: Pan) -> Pan { pan(@value + other.value) }
  fn scaled(self, factor: F64) -> Pan { pan(@value * factor) }
  fn length(self) -> F64 { @value.abs() }
}

test "a good change isn't refused for a state that the spring reached by itself" {
  var spring = everyday(pan(0.0))
  spring.set_target(pan(-100.0), 0s)
  before = spring.state_at(50ms)
  expect before.velocity == pan(-128.0)

  spring.set_target(pan(0.0), 50ms)
  spring.set_tuning(Tuning.from_period(1s), 50ms)
  expect spring.state_at(50ms) == before
}

// A number for a test to generate, which is a whole one a quarter of the time.
type Quarters = Int where -40 <= it <= 40
type Seconds = Int where 0 <= it <= 1
type Call = make(Quarters) | aim(Quarters) | fling(Quarters, Quarters) | cue(Quarters, Seconds)
type Calls = List<Call> where it.size <= 8

fn Call.numbers(self) -> List<F64> {
  match self {
    :make(n) | :aim(n) | :cue(n, _) => [F64(n) / 4.0]
    :fling(position, velocity) => [F64(position) / 4.0, F64(velocity) / 4.0]
  }
}

fn make<V: Vector>(edit spring: CuedSpring<V>, call: Call, given: [V], now: Duration) {
  match call {
    :make(_) => spring = CuedSpring.new(everyday(given[0]))
    :aim(_) => spring.set_target(given[0], now)
    :fling(_, _) => spring.set_state(State { position: given[0], velocity: given[1] }, now)
    :cue(_, wait) => spring.add_cue(Cue { time: now + wait * 1s, target: given[0] }, now)
  }
}

// This measures with plain numbers, since the vector's own arithmetic is what's in doubt.
fn expect_to_arrive<V: Vector + Equal>(
  calls: Calls,
  vector: fn(F64) -> V,
  number: fn(V) -> F64,
  is_good: fn(F64) -> Bool,
) {
  var target = vector(0.0), spring = CuedSpring.new(everyday(target))
  for i, call in calls {
    (now, before) = (i * 10s, spring)
    given = call.numbers().map(x => vector(x))
    make(edit spring, call, given, now) catch _ {
      expect spring == before and not given.all(value => is_good(number(value)))
      continue
    }

    if call is not :fling(_, _) { target = given[0] }
    settles_at = time_of(spring.settles_at())
    for time in [settles_at, now + 9s] {
      expect number(spring.state_at(time).position).is_near(number(target), spring.tolerance())
    }

    // Sending it there again doesn't hold it up.
    spring.set_target(target, now + 1.1s)
    expect spring.settles_at() == settles_at
  }
}

test "a spring arrives wherever it agrees to go, however its vector rounds or saturates" (
  calls: Calls,
) {
  expect_to_arrive(calls, steps, value => value.count, x => x == x.round())
  expect_to_arrive(
    calls,
    x => Dimmer { level: 1 }.scaled(x),
    value => F64(value.level),
    x => x == 0.0,
  )
}

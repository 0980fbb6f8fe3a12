// Values that their vectors can't negate exactly, so that no offset from them is right.
import springs { Cue, CuedSpring, Spring, State, Tuning, Vector }
import ./helpers { Steps }

// A whole level whose sums and products saturate at 0 and 255.
data Dimmer { level: u8 }

Dimmer is Vector {
  fn plus(self, other: Dimmer) -> Dimmer { Dimmer { level: @level.saturating_add(other.level) } }

  fn scaled(self, factor: F64) -> Dimmer {
    Dimmer { level: u8((F64(@level) * factor).round().to_int_clamped(0, 255)) }
  }

  fn length(self) -> F64 { F64(@level) }
}

fn spring_at<V: Vector>(position: V) -> Spring<V> {
  Spring.new(position, Tuning.from_period(400ms), 0.5)
}

fn steps(count: F64) -> Steps { Steps { count } }

test "a level that saturates is refused anywhere but at zero" {
  (off, on) = (Dimmer { level: 0 }, Dimmer { level: 200 })
  expect spring_at(on) fails

  var fader = spring_at(off)
  expect fader.set_target(on, 0s) fails

  var cued = CuedSpring.new(fader)
  expect cued.set_target(on, 0s) fails
  expect cued.add_cue(Cue { time: 5s, target: on }, 0s) fails
  expect cued.is_settled(10s) and cued.state_at(10s).position == off and cued.target_at(10s) == off
}

test "a target, position or velocity that's between a vector's steps is refused" {
  var spring = spring_at(steps(0.0))
  expect spring.set_target(steps(7.3), 0s) fails
  for (position, velocity) in [(7.3, 0.0), (4.0, 0.3)] {
    state = State { position: steps(position), velocity: steps(velocity) }
    expect spring.set_state(state, 0s) fails
  }

  spring.set_target(steps(7.0), 0s)
  expect spring.is_settled(10s) and spring.state_at(10s).position == steps(7.0)

  var plain = spring_at(0.0)
  expect plain.set_target(7.3, 0s) succeeds
}

// A number for a test to generate, which is a whole one a quarter of the time.
type Quarters = Int where -40 <= it <= 40
type Seconds = Int where 0 <= it <= 1
type Call = make(Quarters) | aim(Quarters) | fling(Quarters, Quarters) | cue(Quarters, Seconds)
type Calls = List<Call> where it.size <= 8

fn Call.numbers(self) -> List<F64> {
  match self {
    :make(n) | :aim(n) | :cue(n, _) => [F64(n) / 4.0]
    :fling(position, velocity) => [F64(position) / 4.0, F64(velocity) / 4.0]
  }
}

fn make<V: Vector>(edit spring: CuedSpring<V>, call: Call, given: [V], now: Duration) {
  match call {
    :make(_) => spring = CuedSpring.new(spring_at(given[0]))
    :aim(_) => spring.set_target(given[0], now)
    :fling(_, _) => spring.set_state(State { position: given[0], velocity: given[1] }, now)
    :cue(_, wait) => spring.add_cue(Cue { time: now + wait * 1s, target: given[0] }, now)
  }
}

// This measures with plain numbers, since the vector's own arithmetic is what's in doubt.
fn expect_to_arrive<V: Vector + Equal>(
  calls: Calls,
  vector: fn(F64) -> V,
  number: fn(V) -> F64,
  is_good: fn(F64) -> Bool,
) {
  var target = vector(0.0), spring = CuedSpring.new(spring_at(target))
  for i, call in calls {
    (now, before) = (i * 10s, spring)
    given = call.numbers().map(x => vector(x))
    make(edit spring, call, given, now) catch _ {
      expect spring == before and not given.all(value => is_good(number(value)))
      continue
    }

    if call is not :fling(_, _) { target = given[0] }
    settles_at = spring.settles_at() else panic("a damped spring settles")
    for time in [settles_at, now + 9s] {
      expect number(spring.state_at(time).position).is_near(number(target), spring.tolerance())
    }

    // Sending it there again doesn't hold it up.
    spring.set_target(target, now + 1.1s)
    expect spring.settles_at() == settles_at
  }
}

test "a spring arrives wherever it agrees to go, however its vector rounds or saturates" (
  calls: Calls,
) {
  expect_to_arrive(calls, steps, value => value.count, x => x == x.round())
  expect_to_arrive(
    calls,
    x => Dimmer { level: 1 }.scaled(x),
    value => F64(value.level),
    x => x == 0.0,
  )
}

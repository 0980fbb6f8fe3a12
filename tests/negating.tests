// Values that their vectors can't negate exactly, so that no offset from them is right.
import springs { Cue, CuedSpring, Spring, State, Tuning, Vector }
import ./helpers { Steps }

// A whole level whose sums and products saturate at 0 and 255.
data Dimmer { level: u8 }

Dimmer is Vector {
  fn plus(self, other: Dimmer) -> Dimmer { Dimmer { level: @level.saturating_add(other.level) } }

  fn scaled(self, factor: F64) -> Dimmer {
    Dimmer { level: u8((F64(@level) * factor).round().to_int_clamped(0, 255)) }
  }

  fn length(self) -> F64 { F64(@level) }
}

fn spring_at<V: Vector>(position: V) -> Spring<V> {
  Spring.new(position, Tuning.from_period(400ms), 0.5)
}

fn steps(count: F64) -> Steps { Steps { count } }

test "a level that saturates is refused anywhere but at zero" {
  (off, on) = (Dimmer { level: 0 }, Dimmer { level: 200 })
  expect spring_at(on) fails

  var fader = spring_at(off)
  expect fader.set_target(on, 0s) fails

  var cued = CuedSpring.new(fader)
  expect cued.set_target(on, 0s) fails
  expect cued.add_cue(Cue { time: 5s, target: on }, 0s) fails
  expect cued.is_settled(10s) and cued.state_at(10s).position == off and cued.target_at(10s) == off
}

test "a target, position or velocity that's between a vector's steps is refused" {
  var spring = spring_at(steps(0.0))
  expect spring.set_target(steps(7.3), 0s) fails
  for (position, velocity) in [(7.3, 0.0), (4.0, 0.3)] {
    state = State { position: steps(position), velocity: steps(velocity) }
    expect spring.set_state(state, 0s) fails
  }

  spring.set_target(steps(7.0), 0s)
  expect spring.is_settled(10s) and spring.state_at(10s).position == steps(7.0)

  var plain = spring_at(0.0)
  expect plain.set_target(7.3, 0s) succeeds
}

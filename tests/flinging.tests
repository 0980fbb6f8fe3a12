import springs { Spring, State, Tuning }
import ./helpers { Feel, Point, Spot, distance, origin, time_of, uncorrected }

test "a fling from the target disturbs a spring, which then comes back" {
  var spring = Spring.new(0.0, Tuning.new(4.0, 4.0), 0.01)
  fling = State { position: 0.0, velocity: 3.0 }
  spring.set_state(fling, 1s)
  expect spring.state_at(1s) == fling and not spring.is_settled(1s)
  expect spring.state_at(2s).position.is_near(3.0 * (-2.0).exp(), 1e-15)
  expect spring.target == 0.0 and spring.is_settled(10s)
}

test "a state that's too early or isn't finite is refused" {
  var spring = Spring.new(0.0, Feel.bouncy.tuning(), 0.01)
  spring.set_target(1.0, 1s)
  later = spring.state_at(2s)
  bad = each(F64.nan(), F64.infinity(), F64.max_value())
  expect spring.set_state(State { position: 0.0, velocity: 0.0 }, 0s) fails :before_last_change
  expect spring.set_state(State { position: bad, velocity: 0.0 }, 1s) fails :not_finite
  expect spring.set_state(State { position: 0.0, velocity: bad }, 1s) fails :not_finite
  expect spring.state_at(2s) == later
}

test "restarting a spring from its own state keeps its path" (feel: Feel, from: Spot, push: Spot) {
  var whole = Spring.new(origin, feel.tuning(), 0.01)
  whole.set_state(State { position: from.point(), velocity: push.point() }, 0s)

  var restarted = copy whole
  for frame in 1..=240 {
    now = frame * 4167us
    restarted.set_state(restarted.state_at(now), now)
    expect distance(restarted.state_at(now).position, whole.state_at(now).position) <= 1e-10
    expect distance(restarted.state_at(now).velocity, whole.state_at(now).velocity) <= 1e-9
  }
}

type Tenths = Int where -99 <= it <= 99
type Exponent = Int where -160 <= it <= 160
data Magnitude { tenths: Tenths, exponent: Exponent }

fn Magnitude.value(self) -> F64 { F64(@tenths) / 10.0 * 10.0.powi(@exponent) }

data Throw { frequency: Magnitude, ratio: Magnitude, offset: Magnitude, speed: Magnitude }

// Whatever the sizes, a spring either refuses the numbers or keeps its promises.
test "a throw of any size stays finite, and within tolerance once settled" (
  throw: Throw,
  target: Magnitude,
  tolerance: Magnitude,
) {
  frequency = throw.frequency.value().abs()
  damping = 2.0 * frequency * throw.ratio.value().abs()
  tuning = Tuning.new(frequency * frequency, damping) catch _ { return }
  var spring = Spring.new(target.value(), tuning, tolerance.value().abs()) catch _ { return }
  position = target.value() + throw.offset.value()
  spring.set_state(State { position, velocity: throw.speed.value() }, 0s) catch _ { return }

  for power in 0..60 {
    wait = (2.pow(power) - 1) * 1us
    state = spring.state_at(wait)
    expect state.position.is_finite() and state.velocity.is_finite()
    if spring.settles_at is some(time) {
      expect uncorrected(spring, time + wait).position.is_near(spring.target, spring.tolerance)
    }
  }
}

test "the settling time allows for a fling in any direction" {
  feel = each(Feel.all.filter(feel => feel != :undamped))
  x = each(0.0, 0.2, 1.0)
  var spring = Spring.new(origin, feel.tuning(), 0.5)
  for speed in [0.0, 3.0, 10.0, 20.0, 150.0, 3000.0] {
    for degrees in 0..=180 by 45 {
      angle = F64(degrees).to_radians()
      velocity = Point { x: speed * angle.cos(), y: speed * angle.sin() }
      spring.set_state(State { position: Point { x, y: 0.0 }, velocity }, 0s)
      time = time_of(spring.settles_at)

      // The spring keeps half of the tolerance for rounding, and there's next to none at the
      // origin.
      for step in 0..100 {
        expect distance(uncorrected(spring, time + step * 7ms).position, origin) <= 0.25
      }
    }
  }
}

// These springs turn a velocity into so little offset that the factor is subnormal while the decay
// still isn't. Rounding could double that factor, and adding the target could double it again.
test "a huge fling on a very stiff spring settles to a tiny tolerance" {
  tuning = each(Tuning.new(1e20, 1e20), Tuning.new(1e40, 2.0))
  target = 2.0.powi(-25)
  var spring = Spring.new(target, tuning, 0.99 * target * F64.epsilon())
  for tenths in 5..=20 {
    spring.set_state(State { position: target, velocity: F64(tenths) * 1e299 }, 0s)
    time = time_of(spring.settles_at)
    for step in 0..100 {
      expect uncorrected(spring, time + step * 3ms).position == target
    }
  }
}

// Here it's the decay itself that's subnormal, while the offset is still outside the tolerance.
test "a huge offset settles to a tiny tolerance, though the target's floats are as coarse" {
  target = 2.0.powi(-25)
  tuning = Tuning.new(1.0, each(0.01, 1e3))
  var spring = Spring.new(target, tuning, 0.99 * target * F64.epsilon())
  for tenths in 5..=20 {
    spring.set_state(State { position: F64(tenths) * 1e299, velocity: 0.0 }, 0s)
    time = time_of(spring.settles_at)
    for step in 0..100 {
      expect uncorrected(spring, time + step * 50ms).position == target
    }
  }
}

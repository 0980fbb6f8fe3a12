// Motions near the largest float, where a spring has to choose between refusing and overflowing.
import springs { Spring, State, Tuning, Vector }
import ./helpers { Level }

const shares = [0.0, 0.01, 0.24, 0.49, 0.74, 0.99, -0.01, -0.24, -0.49, -0.74, -0.99]

fn expect_refused_or_finite<V: Vector>(largest: V, frequency: F64, damping_ratio: F64) {
  tuning = Tuning.new(frequency * frequency, 2.0 * damping_ratio * frequency)
  step = Duration.from_float_seconds(0.4 / frequency) else panic("the step is in range")
  var accepted = 0
  for target in shares {
    var spring = Spring.new(largest.scaled(target), tuning, 1.0) catch :not_finite { continue }
    for position in shares {
      for speed in shares {
        velocity = largest.scaled(speed * min(frequency, 1.0))
        state = State { position: largest.scaled(position), velocity }
        spring.set_state(state, 0s) catch :not_finite { continue }
        accepted += 1
        for i in 1..=16 {
          later = spring.state_at(i * step)
          expect later.position.length().is_finite() and later.velocity.length().is_finite()
        }
      }
    }
  }

  expect accepted >= 10
}

test "a motion near the largest float is refused, or else stays finite" {
  frequency = each(0.01, 1.0, 30.0)
  damping_ratio = each(0.0, 1.0, 3.0)
  expect_refused_or_finite(F64.max_value(), frequency, damping_ratio)
  expect_refused_or_finite(Level { value: F32.max_value() }, frequency, damping_ratio)
}

// Its arithmetic panics where a float's would give an infinity.
data Short { value: i16 }

Short is Vector {
  fn plus(self, other: Short) -> Short { Short { value: @value + other.value } }

  fn scaled(self, factor: F64) -> Short {
    Short { value: i16(Int((F64(@value) * factor).round())) }
  }

  fn length(self) -> F64 { F64(@value).abs() }
}

test "an integer needs no more room than `Vector` says" {
  frequency = each(0.01, 1.0, 15.7)
  tuning = Tuning.new(frequency * frequency, 2.0 * each(0.0, 1.0, 3.0) * frequency)
  quarter = Short { value: i16.max_value() / 4 }
  offset = Short { value: i16(Int((F64(quarter.value) / max(frequency, 1.0)).floor())) }
  speed = Short { value: i16(Int((F64(quarter.value) * min(frequency, 1.0)).floor())) }

  var spring = Spring.new(quarter, tuning, 0.5)
  state = State {
    position: quarter.plus(offset.scaled(each(1.0, -1.0))),
    velocity: speed.scaled(each(1.0, -1.0)),
  }

  spring.set_state(state, 0s)
  expect spring.state_at(0s) == state

  step = Duration.from_float_seconds(0.4 / frequency) else panic("the step is in range")
  for i in 1..=16 { expect spring.state_at(i * step) succeeds }
}

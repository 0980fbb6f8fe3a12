// Motions near the largest float, where a spring has to choose between refusing and overflowing.
import springs { Spring, State, Tuning, Vector }
import ./helpers { Level }

const shares = [0.0, 0.01, 0.24, 0.49, 0.74, 0.99, -0.01, -0.24, -0.49, -0.74, -0.99]

fn expect_refused_or_finite<V: Vector>(largest: V, frequency: F64, damping_ratio: F64) {
  tuning = Tuning.new(frequency * frequency, 2.0 * damping_ratio * frequency)
  step = Duration.from_float_seconds(0.4 / frequency) else panic("the step is in range")
  var accepted = 0
  for target in shares {
    var spring = Spring.new(largest.scaled(target), tuning, 1.0) catch :not_finite { continue }
    for position in shares {
      for speed in shares {
        velocity = largest.scaled(speed * min(frequency, 1.0))
        state = State { position: largest.scaled(position), velocity }
        spring.set_state(state, 0s) catch :not_finite { continue }
        accepted += 1
        for i in 1..=16 {
          later = spring.state_at(i * step)
          expect later.position.length().is_finite() and later.velocity.length().is_finite()
        }
      }
    }
  }

  expect accepted >= 10
}

test "a motion near the largest float is refused, or else stays finite" {
  frequency = each(0.01, 1.0, 30.0)
  damping_ratio = each(0.0, 1.0, 3.0)
  expect_refused_or_finite(F64.max_value(), frequency, damping_ratio)
  expect_refused_or_finite(Level { value: F32.max_value() }, frequency, damping_ratio)
}

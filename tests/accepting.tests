// A spring that refused everything would keep most of its rules. These try good numbers of every
// size, including those that are too large for the proofs.
import springs { Spring, State, Tuning, Vector }
import ./helpers { Feel, Level, Pixels, Point, origin }

// Makes a spring at a value, and uses that as a target, a position and a velocity.
fn expect_accepted<V: Vector + Equal>(value: V, tuning: Tuning) {
  var spring = Spring.new(value, tuning, 0.01)
  expect spring.state_at(0s).position == value

  for i, target in [value.scaled(-1.0), value.scaled(0.0), value] {
    spring.set_target(target, i * 30ms)
    expect spring.target == target and spring.changed_at == i * 30ms
  }

  state = State { position: value.scaled(-1.0), velocity: value }
  spring.set_state(state, 1s)
  expect spring.state_at(1s) == state
}

test "an everyday spring accepts numbers and points of every size up to 1e305" {
  tuning = each(Feel.undamped, :bouncy, :critical, :sluggish).tuning()
  for exponent in -307..=305 {
    size = 10.0.powi(exponent)
    expect_accepted(size, tuning)
    expect_accepted(Point { x: -0.6 * size, y: 0.3 * size }, tuning)
  }
}

test "it accepts F32s and whole pixels of every size that their motion fits in" {
  tuning = each(Feel.all).tuning()
  for exponent in -37..=35 {
    expect_accepted(Level { value: F32(10.0.powi(exponent)) }, tuning)
  }

  for exponent in 0..=15 {
    expect_accepted(Pixels { x: 10.pow(exponent), y: -1 }, tuning)
  }
}

test "springs of every speed are accepted, and take numbers up to 1e150" {
  damping_ratio = each(0.0, 0.3, 1.0, 8.0)
  for exponent in -153..=153 {
    frequency = 10.0.powi(exponent)
    tuning = Tuning.new(frequency * frequency, 2.0 * damping_ratio * frequency)
    for size in [1e-150, 1.0, 1e150] { expect_accepted(size, tuning) }
  }
}

test "masses and dampings of every size are accepted" {
  for exponent in -300..=300 {
    size = 10.0.powi(exponent)
    expect_accepted(1.0, Tuning.new(170.0 * size, 12.0 * size, mass: size))
    expect_accepted(1.0, Tuning.new(170.0, size.sqrt()))
  }
}

test "the smallest change of target is a change" {
  from = each(0.0, 1.0, -255.0, 1e300)
  target = from.nextafter(F64.infinity())
  var spring = Spring.new(Point { x: 0.0, y: from }, Feel.firm.tuning(), 0.5)
  spring.set_target(Point { ..origin, y: target }, 1s)
  expect spring.target.y == target and spring.changed_at == 1s
}

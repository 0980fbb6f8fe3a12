import springs { Spring, State, Tuning }
import ./helpers { Feel, Level, Moves, Point, distance, origin, stiffness }

test "a new spring rests where it was put, at any time" {
  spring = Spring.new(7.5, each(Feel.all).tuning(), 0.01)
  now = each(
    Duration.from_seconds(Int.min_value()),
    -1s,
    0s,
    Duration.from_seconds(Int.max_value()),
  )
  expect spring.state_at(now) == State { position: 7.5, velocity: 0.0 }
}

test "a critically damped spring follows the textbook curve" {
  var spring = Spring.new(0.0, Tuning.new(4.0, 4.0), 0.01)
  spring.set_target(1.0, 10s)
  state = spring.state_at(11s)
  expect state.position.is_near(1.0 - 3.0 * (-2.0).exp(), 1e-15)
  expect state.velocity.is_near(4.0 * (-2.0).exp(), 1e-15)
}

// The plain version: Newton's law for a unit mass, in small Runge-Kutta steps.
data Mass { position: F64 = 0.0, velocity: F64 = 0.0 }

fn Mass.run(edit self, target: F64, damping: F64, ms: Int) {
  h = 1e-4
  for _ in 0..10 * ms {
    (x, v1) = (@position - target, @velocity)
    a1 = -stiffness * x - damping * v1
    v2 = v1 + a1 * h / 2.0
    a2 = -stiffness * (x + v1 * h / 2.0) - damping * v2
    v3 = v1 + a2 * h / 2.0
    a3 = -stiffness * (x + v2 * h / 2.0) - damping * v3
    v4 = v1 + a3 * h
    a4 = -stiffness * (x + v3 * h) - damping * v4
    @position += (v1 + 2.0 * v2 + 2.0 * v3 + v4) * h / 6.0
    @velocity += (a1 + 2.0 * a2 + 2.0 * a3 + a4) * h / 6.0
  }
}

test "a spring agrees with Newton's law in small steps" (feel: Feel, moves: Moves) {
  var spring = Spring.new(origin, feel.tuning(), 0.01), x = Mass {}, y = Mass {}, now = 0s
  for move in moves {
    target = move.target.point()
    spring.set_target(target, now)
    now += Duration.from_ms(move.wait_ms)
    x.run(target.x, feel.damping, move.wait_ms)
    y.run(target.y, feel.damping, move.wait_ms)

    state = spring.state_at(now)
    expect distance(state.position, Point { x: x.position, y: y.position }) <= 1e-8
    expect distance(state.velocity, Point { x: x.velocity, y: y.velocity }) <= 1e-7
  }
}

test "a new target doesn't move the value, even by rounding" {
  var spring = Spring.new(0.0, each(Feel.all).tuning(), 0.01)
  spring.set_target(0.1, 0s)
  before = spring.state_at(130ms)
  spring.set_target(1e9, 130ms)
  expect spring.state_at(130ms) == before
}

test "a new target changes only the acceleration" {
  var spring = Spring.new(0.0, each(Feel.all).tuning(), 0.01)
  spring.set_target(1.0, 0s)
  undisturbed = spring.state_at(130ms + 1us)
  spring.set_target(-1.0, 130ms)

  // The force changes by 200, which in a microsecond adds 2e-4 of speed and 1e-10 of distance.
  state = spring.state_at(130ms + 1us)
  expect (undisturbed.position - state.position).is_near(1e-10, 1e-13)
  expect (undisturbed.velocity - state.velocity).is_near(2e-4, 1e-7)
}

// Runs a loop that sets the target and reads the spring on each frame, and returns where it ends.
fn after_frames(feel: Feel, start: Duration, frame: Duration) -> State<F64> {
  var spring = Spring.new(0.0, feel.tuning(), 0.01), now = start
  for target in [5.0, -3.0, 0.1] {
    for _ in 0..200ms / frame {
      spring.set_target(target, now)
      _ = spring.state_at(now + frame / 2)
      now += frame
    }
  }

  spring.state_at(now)
}

test "the path is the same at any frame rate, and whenever the clock started" {
  feel = each(Feel.all)
  start = each(0s, -300ms, 24h * 365 * 30_000)
  expect after_frames(feel, start, each(250us, 8ms, 40ms)) == after_frames(feel, 0s, 200ms)
}

test "a jump across all of time ends at the target, unless there's no damping" {
  feel = each(Feel.all)
  var spring = Spring.new(0.0, feel.tuning(), 0.01)
  spring.set_target(3.0, Duration.from_seconds(Int.min_value()))
  state = spring.state_at(Duration.from_seconds(Int.max_value()))
  if feel is :undamped {
    expect (state.position - 3.0).hypot(state.velocity / 10.0).is_near(3.0, 1e-14)
  } else {
    expect state == State { position: 3.0, velocity: 0.0 }
  }
}

test "a time before the last change is refused" {
  var spring = Spring.new(0.0, Feel.bouncy.tuning(), 0.01)
  spring.set_target(1.0, 1s)
  later = spring.state_at(2s)
  expect spring.state_at(1s - 1us) fails :before_last_change
  expect spring.set_target(each(1.0, 2.0), 1s - 1us) fails :before_last_change
  expect spring.state_at(2s) == later
}

test "a vector that isn't finite, or whose motion would overflow, is refused" {
  bad = Point { x: 1.0, y: each(F64.nan(), F64.infinity(), -F64.infinity()) }
  expect Spring.new(bad, Feel.bouncy.tuning(), 0.01) fails :not_finite

  var spring = Spring.new(origin, Feel.bouncy.tuning(), 0.01)
  expect spring.set_target(bad, 1s) fails :not_finite
  expect spring.set_target(Point { x: 1e308, y: 0.0 }, 1s) fails :not_finite
  expect spring.state_at(0s) == State { position: origin, velocity: origin }
}

test "a motion that would overflow the vector's own floats is refused" {
  var spring = Spring.new(Level { value: 0.0 }, Feel.bouncy.tuning(), 0.01)
  expect spring.set_target(Level { value: 1e38 }, 0s) fails :not_finite
  expect Spring.new(
    Level { value: 0.0 },
    Tuning.new(each(1e-90, 1e90), 0.0),
    0.01,
  ) fails :not_finite

  spring.set_target(Level { value: 1e36 }, 0s)
  for ms in 0..1000 { expect spring.state_at(ms * 1ms).velocity.value.is_finite() }
}

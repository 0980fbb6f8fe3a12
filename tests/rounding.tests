// Vectors whose own rounding can be as large as the tolerance.
import springs { Spring, State, Tuning, Vector }
import ./helpers { Feel, Level, Pixels, Point, distance, everyday, origin, time_of, uncorrected }

// The offset's term rounds to 1, and the velocity's, which should cancel most of it, rounds to 0.
test "whole pixels whose terms round apart are on target once settled" {
  home = Pixels { x: 0 }
  var spring = everyday(home)
  spring.set_state(State { position: Pixels { x: 2 }, velocity: Pixels { x: -30 } }, 0s)
  expect spring.settles_at == 139_886us
  for ms in 0..500 {
    expect spring.state_at(139_886us + ms * 1ms).position == home
  }
}

type Few = Int where -6 <= it <= 6
type Speed = Int where -120 <= it <= 120

test "whole pixels stay within any tolerance once settled" (
  feel: Feel,
  place: (Few, Few),
  speed: (Speed, Speed),
) {
  home = Pixels { x: 100, y: -7 }
  position = Pixels { x: home.x + place.0, y: home.y + place.1 }
  for tolerance in [0.01, 0.5, 0.99, 1.0, 1.5, 4.0] {
    var spring = Spring.new(home, feel.tuning(), tolerance)
    spring.set_state(State { position, velocity: Pixels { x: speed.0, y: speed.1 } }, 0s)
    time = spring.settles_at else {
      expect feel is :undamped
      continue
    }

    for step in 0..40 {
      at = spring.state_at(time + step * step * 1ms).position
      expect F64(at.x - home.x).hypot(F64(at.y - home.y)) <= tolerance
    }
  }
}

// The decay is subnormal as an F32, so it can double, and adding the target can double it again.
test "an F32 from far away stays within a tolerance that's finer than its floats" {
  target = Level { value: 1e-8 }
  tolerance = 0.99 * 2.0.powi(-50)  // The F32s near the target are 2^-50 apart.
  for step in 0..100 {
    var spring = Spring.new(target, Tuning.new(1.0, 1e6), tolerance)
    position = Level { value: F32(1e29 * (1.0 + F64(step) / 10.0)) }
    spring.set_state(State { position, velocity: Level { value: 0.0 } }, 0s)
    time = time_of(spring.settles_at)
    expect spring.state_at(time).position == target
  }
}

test "a slow fade of whole levels goes straight up, and is near its target once settled" {
  tuning = Tuning.from_period(10m)
  var fader = Spring.new(Pixels { x: 0 }, tuning, 4.0), exact = Spring.new(0.0, tuning, 4.0)
  fader.set_target(Pixels { x: 40 }, 0s)
  exact.set_target(40.0, 0s)
  for second in 0..1200 {
    now = second * 1s
    expect fader.state_at(now + 1s).position.x - fader.state_at(now).position.x is 0 | 1
    if fader.is_settled(now) { expect exact.state_at(now).position.is_near(40.0, 4.0) }
  }
}

// Fixed-point arithmetic, which cuts a factor to eight binary places and then cuts the product.
data Fixed { x: Int, y: Int }

Fixed is Vector {
  fn plus(self, other: Fixed) -> Fixed { Fixed { x: @x + other.x, y: @y + other.y } }

  fn scaled(self, factor: F64) -> Fixed {
    parts = Int((factor * 256.0).trunc())
    Fixed { x: @x * parts / 256, y: @y * parts / 256 }
  }

  fn length(self) -> F64 { F64(@x).hypot(F64(@y)) }
}

fn point(x: Int, y: Int) -> Point { Point { x: F64(x), y: F64(y) } }

type Percent = Int where 1 <= it <= 300
data Throw { damping: Percent, x: i8, y: i8, dx: Few, dy: Few }
data Trial { tuning: Tuning, tolerance: F64, throw: Throw }

// Tries a throw, and the same start from rest, at periods from 10 ms to about three hours.
fn Throw.trials(self) -> List<Trial> {
  var trials = List<Trial>()
  for doublings in 0..=20 {
    tuning = Tuning.from_period((1 << doublings) * 10ms, F64(@damping) / 100.0)
    for tolerance in [0.5, 4.0, 30.0] {
      trials.push(Trial { tuning, tolerance, throw: self })
      trials.push(Trial { tuning, tolerance, throw: Throw { ..self, dx: 0, dy: 0 } })
    }
  }

  trials
}

// Returns a spring that's let go at time zero, and heads for the origin.
fn Trial.spring<V: Vector>(self, vector: fn(Int, Int) -> V) -> Spring<V> {
  var spring = Spring.new(vector(0, 0), @tuning, @tolerance)
  state = State { position: vector(@throw.x, @throw.y), velocity: vector(@throw.dx, @throw.dy) }
  spring.set_state(state, 0s)
  spring
}

// A settled read is corrected, so only the same throw in floats can show that a report was early.
test "however a vector rounds, its true motion has settled when it reports so" (throw: Throw) {
  for trial in throw.trials() {
    exact = trial.spring(point)
    pixels = trial.spring((x, y) => Pixels { x, y })
    fixed = trial.spring((x, y) => Fixed { x, y })
    for report in [pixels.settles_at, fixed.settles_at] {
      time = time_of(report)
      for step in 0..12 {
        // The other half of the tolerance is kept for rounding.
        position = uncorrected(exact, time + time * step / 16).position
        expect distance(position, origin) <= trial.tolerance / 2.0
      }
    }
  }
}

test "whole pixels stay by the true path at any speed, even as they settle" (throw: Throw) {
  for trial in throw.trials() {
    exact = trial.spring(point)
    pixels = trial.spring((x, y) => Pixels { x, y })
    time = time_of(pixels.settles_at)
    for step in 0..=16 {
      // Each coordinate is the sum of two rounded terms, so it can be a whole pixel out.
      now = time * step / 8
      at = pixels.state_at(now).position
      expect distance(point(at.x, at.y), uncorrected(exact, now).position) <= 2.0.sqrt()
    }
  }
}

// What happens just after a change, when a read no longer returns the state that was stored.
import springs { Spring, State, Tuning }
import ./helpers { Feel, Pixels, Point, Spot, distance, origin }

data Rates { frequency: F64, damping_ratio: F64 }

fn Rates.tuning(self) -> Tuning {
  Tuning.new(@frequency * @frequency, 2.0 * @damping_ratio * @frequency)
}

// Expects the path to leave `from` as Newton's law says. The mass never gains energy, which limits
// how fast its acceleration can change, and so how far it can get from the path of a steady force.
fn expect_smooth(spring: Spring<F64>, rates: Rates, from: State<F64>, now: Duration) {
  offset = from.position - spring.target
  friction = 2.0 * rates.damping_ratio * rates.frequency
  acceleration = -rates.frequency * rates.frequency * offset - friction * from.velocity
  top_speed = from.velocity.hypot(offset * rates.frequency)
  top_jerk = top_speed * (rates.frequency + friction).powi(2)
  rounding = 8.0 * F64.epsilon()

  for power in 0..24 {
    t = F64(1 << power) / 1e6
    state = spring.state_at(now + (1 << power) * 1us)

    // A subnormal's rounding doesn't shrink with it, and the terms below multiply it by the time.
    underflow = rounding * F64.smallest_normal() * (1.0 + t).powi(3)
    expect state.position.is_near(
      from.position + from.velocity * t + acceleration * t * t / 2.0,
      top_jerk * t * t * t / 6.0
        + rounding * (from.position.abs() + spring.target.abs() + top_speed * t)
        + underflow,
    )
    expect state.velocity.is_near(
      from.velocity + acceleration * t,
      top_jerk * t * t / 2.0
        + rounding * (from.velocity.abs() + top_speed * rates.frequency * t)
        + underflow,
    )
  }
}

const damping_ratios = [0.0, 0.05, 0.7, 0.9999999999999999, 1.0, 1.0000000000000002, 1.5, 40.0, 1e6]

type Ratio = Int where 0 <= it < 9
type Hundredths = Int where -999 <= it <= 999
type Decade = Int where -6 <= it <= 6
type Scale = Int where -200 <= it <= 200
data Amount { hundredths: Hundredths, decade: Decade }

fn Amount.times(self, scale: F64) -> F64 { F64(@hundredths) / 100.0 * 10.0.powi(@decade) * scale }

fn rates_for(speed: Decade, ratio: Ratio) -> Rates {
  Rates { frequency: 1.7 * 10.0.powi(speed), damping_ratio: damping_ratios[ratio] }
}

type Change = aim(Amount) | fling(Amount, Amount) | retune(Decade, Ratio)
type Changes = List<(Change, u16)> where 1 <= it.size <= 6

test "a value leaves every change smoothly, at any speed and size" (
  speed: Decade,
  ratio: Ratio,
  size: Scale,
  changes: Changes,
) {
  var rates = rates_for(speed, ratio)
  scale = 10.0.powi(size)
  var spring = Spring.new(0.0, rates.tuning(), scale / 100.0), now = -1s
  for (change, wait) in changes {
    now += Int(wait) * 13us
    var from = spring.state_at(now)
    match change {
      :aim(target) => {
        if target.times(scale) == spring.target { continue }
        spring.set_target(target.times(scale), now)
      }
      :fling(position, velocity) => {
        from = State { position: position.times(scale), velocity: velocity.times(scale) }
        spring.set_state(from, now)
      }
      :retune(new_speed, new_ratio) => {
        if rates_for(new_speed, new_ratio) == rates { continue }
        rates = rates_for(new_speed, new_ratio)
        spring.set_tuning(rates.tuning(), now)
      }
    }

    expect_smooth(spring, rates, from, now)
  }
}

test "a motion that has died away to subnormals leaves a new tuning smoothly" {
  (fast, slow) = (rates_for(6, 2), rates_for(2, 0))
  var spring = Spring.new(0.0, fast.tuning(), 1e-190)
  spring.set_state(
    State { position: Amount { hundredths: 13, decade: 1 }.times(10.0.powi(-188)), velocity: 0.0 },
    0s,
  )
  from = spring.state_at(247us)
  spring.set_tuning(slow.tuning(), 247us)
  expect_smooth(spring, slow, from, 247us)
}

test "a value turns around smoothly at every size, whether or not it has settled" {
  rates = Rates { frequency: 10.0, damping_ratio: each(0.4, 1.0, 3.0) }
  tolerance = each(1e-300, 1e300)
  for exponent in -250..=250 {
    size = 10.0.powi(exponent)
    var spring = Spring.new(0.0, rates.tuning(), tolerance)
    spring.set_target(size, 0s)
    from = spring.state_at(130ms)
    spring.set_target(-2.0 * size, 130ms)
    expect_smooth(spring, rates, from, 130ms)
  }
}

test "each part of a point follows the path of a number" (feel: Feel, targets: [Spot; 4]) {
  var point = Spring.new(origin, feel.tuning(), 0.5)
  var x = Spring.new(0.0, feel.tuning(), 1e-9), y = Spring.new(0.0, feel.tuning(), 1e9)
  for i, spot in targets {
    now = i * 70ms
    point.set_target(spot.point(), now)
    x.set_target(spot.point().x, now)
    y.set_target(spot.point().y, now)
    for wait in [1us, 2us, 1ms, 16ms, 3s] {
      state = point.state_at(now + wait)
      (of_x, of_y) = (x.state_at(now + wait), y.state_at(now + wait))
      expect distance(state.position, Point { x: of_x.position, y: of_y.position }) <= 1e-12
      expect distance(state.velocity, Point { x: of_x.velocity, y: of_y.velocity }) <= 1e-11
    }
  }
}

test "whole pixels follow the path of a number to within a pixel" (
  feel: Feel,
  from: i8,
  speed: i16,
) {
  var pixels = Spring.new(Pixels { x: 20 }, feel.tuning(), 0.5)
  var number = Spring.new(20.0, feel.tuning(), 0.5)
  pixels.set_state(State { position: Pixels { x: from }, velocity: Pixels { x: speed } }, 0s)
  number.set_state(State { position: F64(from), velocity: F64(speed) }, 0s)
  expect pixels.state_at(1us).position == Pixels { x: from }
  for step in 0..60 {
    (rounded, exact) = (pixels.state_at(step * step * 1ms), number.state_at(step * step * 1ms))
    expect F64(rounded.position.x).is_near(exact.position, 1.0)
    expect F64(rounded.velocity.x).is_near(exact.velocity, 1.0)
  }
}

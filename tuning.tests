fn Response.entries(self) -> [F64; 4] {
  [@offset_from_offset, @offset_from_velocity, @velocity_from_offset, @velocity_from_velocity]
}

// The expected values are the equation's matrix exponential, from mpmath at 60 digits.
fn expect_response(tuning: Tuning, seconds: F64, expected: [F64; 4], relative_error: F64 = 1e-14) {
  for i, entry in tuning.response(seconds).entries() {
    expect entry.is_near(expected[i], relative_error * expected[i].abs())
  }
}

test "an underdamped spring has the exact solution" {
  expect_response(Tuning.new(170.0, 10.0), 0.25, [
    -0.26847997543834196, 0.0031125429099812234, -0.529132294696808, -0.2996054045381542,
  ])
}

test "an undamped spring has the exact solution" {
  expect_response(
    Tuning.new(100.0, 0.0),
    3.0,
    [0.15425144988758405, -0.09880316240928617, 9.880316240928618, 0.15425144988758405],
    1e-13,
  )
}

test "an overdamped spring has the exact solution" {
  expect_response(Tuning.new(100.0, 50.0), 0.25, [
    0.6204918406158979, 0.012950287706860979, -1.295028770686098, -0.02702254472715105,
  ])
}

test "critical damping has the exact solution, as do the floats on either side of it" {
  damping = each(19.999999999999996, 20.0, 20.000000000000004)
  expect_response(Tuning.new(100.0, damping), 0.25, [
    0.2872974951836458, 0.0205212496559747, -2.05212496559747, -0.12312749793584819,
  ])
}

test "damping that's nearly critical isn't rounded to critical" {
  expect_response(Tuning.new(100.0, 19.999999), 2.0, [
    4.328395125113867e-8, 4.122283885166268e-9, -4.1222838851662674e-7, -3.916172232990279e-8,
  ])
  expect_response(Tuning.new(100.0, 20.000001), 2.0, [
    4.328450089210522e-8, 4.122330604648424e-9, -4.1223306046484243e-7, -3.9162115323193875e-8,
  ])
}

test "a very heavily damped spring still creeps in" {
  expect_response(Tuning.new(1.0, 1e9), 1e9, [
    0.36787944117144233, 3.6787944117144234e-10, -3.6787944117144234e-10, -3.6787944117144234e-19,
  ])
}

test "a spring is still in phase after an hour of swinging" {
  expect_response(
    Tuning.new(100.0, 0.001),
    3600.0,
    [-0.14587294310312693, -0.007775565035597406, 0.7775565035597406, -0.1458651675380913],
    1e-10,
  )
}

test "mass, and a period with a damping ratio, are other ways to give the same spring" {
  expected = Tuning.new(100.0, 10.0).response(0.1).entries()
  expect_response(Tuning.new(400.0, 40.0, mass: 4.0), 0.1, expected)
  expect_response(
    Tuning.from_period(1s, 0.5),
    0.1,
    Tuning.new(tau * tau, tau).response(0.1).entries(),
  )
  expect Tuning.from_period(300ms).regime is :critical
}

test "constants that no spring could have are refused" {
  bad = each(-1.0, F64.nan(), F64.infinity())
  expect Tuning.new(bad, 1.0) fails :bad_stiffness
  expect Tuning.new(1.0, bad) fails :bad_damping
  expect Tuning.new(1.0, 1.0, bad) fails :bad_mass
  expect Tuning.from_period(1s, bad) fails :bad_damping
  expect Tuning.new(0.0, 1.0) fails :bad_stiffness
  expect Tuning.new(1.0, 1.0, 0.0) fails :bad_mass
  expect Tuning.from_period(each(0s, -1s)) fails :bad_period
}

test "constants whose rates don't fit in a float are refused" {
  expect Tuning.new(1e300, 1.0, 1e-100) fails :out_of_range
  expect Tuning.new(1e-300, 1.0, 1e100) fails :out_of_range
  expect Tuning.new(1e-310, 0.0) fails :out_of_range
  expect Tuning.new(1.0, 1e200) fails :out_of_range
}

test "the most extreme springs never gain energy, however long they run" {
  stiffness = each(1e-307, 1e-20, 1.0, 1e20, 1e308)
  tuning = Tuning.new(stiffness, each(0.0, 1e-300, 1.0, 2.0 * stiffness.sqrt(), 2e154))
  response = tuning.response(each(0.0, 1e-6, 1.0, 2e12))
  frequency = stiffness.sqrt()
  expect response.offset_from_offset.hypot(response.velocity_from_offset / frequency) <= 1.0 + 1e-14
  expect response.velocity_from_velocity.hypot(response.offset_from_velocity * frequency)
    <= 1.0 + 1e-14
}

const damping_ratios = [
  1e-6, 0.05, 0.5, 0.9, 0.999, 0.9999999999999999, 1.0, 1.0000000000000002, 1.001, 1.1, 3.0, 1e3,
]

fn tuned(frequency: F64, damping_ratio: F64) -> Tuning {
  Tuning.new(frequency * frequency, 2.0 * damping_ratio * frequency)
}

// The radius has to hold whichever ways the two vectors point, so this adds their terms' lengths.
test "from the settling time on, no offset is outside the radius" {
  damping_ratio = each(damping_ratios)
  for frequency in [1e-100, 1e-3, 1.0, 25.0, 1e9, 1e100] {
    tuning = tuned(frequency, damping_ratio)
    for distance in [0.0, 0.5, 0.99, 1.01, 3.0, 1e3, 1e100] {
      for reach in [0.0, 0.02, 0.6, 1.01, 2.8, 10.0, 1e4, 1e100] {
        drift_speed = reach * frequency
        settled = tuning.settling_time(distance, drift_speed, 1.0)
        expect settled >= 0.0 and settled.is_finite()
        for step in 0..30 {
          response = tuning.response(settled + F64(step * step) / 50.0 / frequency)
          drift = response.offset_from_velocity
          swing = response.offset_from_offset - tuning.decay_rate * drift
          expect swing.abs() * distance + drift.abs() * drift_speed <= 1.0 + 1e-12
        }
      }
    }
  }
}

type Matrix = [F64; 4]

fn product(a: Matrix, b: Matrix) -> Matrix {
  [
    a[0] * b[0] + a[1] * b[2],
    a[0] * b[1] + a[1] * b[3],
    a[2] * b[0] + a[3] * b[2],
    a[2] * b[1] + a[3] * b[3],
  ]
}

// The plain version, which has no regimes: the matrix exponential for a natural frequency of 1. It
// sums a Taylor series for a short step, and doubles that until it's the whole time.
fn plain_response(damping_ratio: F64, time: F64) -> Matrix {
  var step = time, doublings = 0
  while step * (1.0 + 2.0 * damping_ratio) > 1.0 {
    step /= 2.0
    doublings += 1
  }

  var sum: Matrix = [1.0, 0.0, 0.0, 1.0], term = sum
  for n in 1..=25 {
    h = step / F64(n)
    term = product(term, [0.0, h, -h, -2.0 * damping_ratio * h])
    for i in 0..4 { sum[i] += term[i] }
  }

  for _ in 0..doublings { sum = product(sum, sum) }
  sum
}

// The error is relative to the motion that's left, so that it counts even after a long decay. Most
// of what's allowed is for the plain version, whose rounding grows with its number of steps.
fn expect_plain(tuning: Tuning, frequency: F64, damping_ratio: F64, times: [F64]) {
  for time in times {
    expected = plain_response(damping_ratio, time)
    left = expected[0].abs() + expected[1].abs() + expected[3].abs()
    error = 1e-14 * (1.0 + time * (1.0 + 2.0 * damping_ratio) + time * time) * left
    units = [1.0, frequency, 1.0 / frequency, 1.0]
    for i, entry in tuning.response(time / frequency).entries() {
      expect (entry * units[i]).is_near(expected[i], error)
    }
  }
}

const swings = [1e-9, 1e-3, 0.4, 1.0, 3.0, 11.0, 80.0]

test "springs of every speed and mass agree with the matrix exponential" {
  damping_ratio = each(damping_ratios)
  for exponent in -140..=140 by 4 {
    frequency = 1.3 * 10.0.powi(exponent)
    for mass in [1e-20, 0.3, 1.0, 7.0, 1e20] {
      damping = 2.0 * damping_ratio * frequency * mass
      tuning = Tuning.new(frequency * frequency * mass, damping, mass)
      expect_plain(tuning, frequency, damping_ratio, swings)
    }
  }
}

test "springs of every period agree with the matrix exponential" {
  damping_ratio = each(damping_ratios)
  for power in 0..=37 {
    micros = 3.pow(power)
    tuning = Tuning.from_period(micros * 1us, damping_ratio)
    expect_plain(tuning, tau * 1e6 / F64(micros), damping_ratio, swings)
  }
}

test "the motion isn't cut short while a float can still hold it" {
  damping_ratio = each(0.9, 1.0, 1.001)
  expect_plain(tuned(10.0, damping_ratio), 10.0, damping_ratio, [150.0, 400.0, 690.0])
}

// The expected values solve (1 + u) * exp(-u) = share, by bisection at 60 digits.
test "a fade is the critically damped spring that leaves its share" {
  (share, rate) = each(
    (5e-324, 751.0628918746461),
    (1e-100, 235.72541016192412),
    (0.01, 6.638352067993813),
    (0.5, 1.6783469900166605),
    (0.99, 0.148554740253266),
    (0.9999999999999999, 1.4901161267862523e-8),
  )
  tuning = Tuning.from_fade(1s, share)
  expect tuning.decay_rate.is_near(rate, 1e-15 * (1.0 + rate))
  expect tuning == from_rates(tuning.decay_rate, tuning.decay_rate) and tuning.regime is :critical
}

test "a fade of any length leaves just its share, however near that is to 0 or 1" {
  time = each(1us, 17ms, 3s, Duration.from_seconds(Int.max_value()))
  small = List.filled_by(304, i => 10.0.powi(-1 - i))
  middling = List.filled_by(999, i => F64(i + 1) / 1000.0)
  large = List.filled_by(53, i => 1.0 - 0.5.powi(i + 1))
  for share in small + middling + large {
    tuning = Tuning.from_fade(time, share)
    left = tuning.response(time.float_seconds()).offset_from_offset

    // `response` drops a subnormal factor, which it would have multiplied by the rate.
    underflow = tuning.decay_rate * F64.smallest_normal()
    expect left.is_near(share, 1e-15 * (1.0 - share.ln()) * share + underflow)
  }
}

test "a fade whose time isn't positive, or whose share isn't between 0 and 1, is refused" {
  expect Tuning.from_fade(each(0s, -1s), 0.01) fails :bad_fade_time
  expect Tuning.from_fade(3s, each(0.0, 1.0, F64.nan(), -0.5, 2.0, F64.infinity())) fails :bad_share
}

import springs { Spring, Tuning }
import ./helpers { Feel, Level, Moves, distance, origin, time_of, uncorrected }

test "a new spring has settled, and a new target disturbs it" {
  var spring = Spring.new(0.0, Feel.bouncy.tuning(), 0.5)
  expect spring.is_settled(-1h) and spring.is_settled(1s)
  spring.set_target(100.0, 1s)
  expect not spring.is_settled(0s) and not spring.is_settled(1s)

  time = time_of(spring.settles_at)
  expect not spring.is_settled(time - 1us) and spring.is_settled(time) and spring.is_settled(1h)
}

test "a spring that's flying past its target hasn't settled" {
  var spring = Spring.new(0.0, Feel.ringing.tuning(), 0.5)
  spring.set_target(100.0, 0s)
  expect spring.state_at(160ms).position.is_near(100.0, 0.5)
  expect not spring.is_settled(160ms)
}

test "setting the same target again doesn't disturb a spring" {
  var spring = Spring.new(0.0, Feel.firm.tuning(), 0.5)
  spring.set_target(100.0, 0s)
  time = time_of(spring.settles_at)
  spring.set_target(100.0, each(100ms, time, 1h))
  expect spring.settles_at == time
}

test "a spring with no damping settles only if its swing is within the tolerance" {
  var spring = Spring.new(0.0, Feel.undamped.tuning(), 0.5)
  spring.set_target(0.1, 0s)
  expect spring.is_settled(0s)
  spring.set_target(0.6, 0s)
  expect spring.settles_at is none and not spring.is_settled(24h * 365)
}

test "a spring that would settle after the end of time never reports it" {
  var slow = Spring.new(0.0, Tuning.new(1.0, each(1e-12, 1e-320, 1e100)), 0.5)
  slow.set_target(100.0, 0s)
  expect slow.settles_at is none

  end = Duration.from_seconds(Int.max_value())
  var late = Spring.new(0.0, Feel.firm.tuning(), 0.5)
  late.set_target(100.0, end - 1ms)
  expect not late.is_settled(end)
}

type Digits = Int where -2 <= it <= 16

test "once settled, a spring stays within its tolerance" (
  feel: Feel,
  moves: Moves,
  digits: Digits,
) {
  tolerance = 10.0.powi(-digits)
  var spring = Spring.new(origin, feel.tuning(), tolerance), now = 0s
  for move in moves {
    spring.set_target(move.target.point(), now)
    now += Duration.from_ms(move.wait_ms)
    time = spring.settles_at else {
      expect feel is :undamped
      continue
    }

    for step in 0..100 {
      expect distance(uncorrected(spring, time + step * step * 1ms).position, spring.target)
        <= tolerance
    }
  }
}

test "rounding doesn't carry a settled spring outside its tolerance" {
  // Near this target, one F32 is 1 from the next, so an offset over 0.5 rounds to more than 0.99.
  target = Level { value: 10_000_000.0 }
  var spring = Spring.new(Level { value: 0.0 }, each(Feel.ringing, :critical, :soft).tuning(), 0.99)
  spring.set_target(target, 0s)
  for step in 0..1000 {
    expect uncorrected(spring, time_of(spring.settles_at) + step * 1ms).position == target
  }
}

test "a spring settles from a huge distance to a tiny tolerance" {
  tolerance = each(1e-23, 1e-300, F64.smallest_normal())
  var spring = Spring.new(1e300, each(Feel.bouncy, :critical, :sluggish).tuning(), tolerance)
  spring.set_target(0.0, 0s)
  for step in 0..1000 {
    expect uncorrected(spring, time_of(spring.settles_at) + step * 1ms).position.abs() <= tolerance
  }
}

// The latest is `firm`, whose overshoot only just fits in the tolerance.
test "the report of an everyday move isn't very late" {
  feel = each(Feel.all.filter(feel => feel != :undamped))
  var spring = Spring.new(0.0, feel.tuning(), 0.5)
  spring.set_target(300.0, 0s)

  var last_outside = time_of(spring.settles_at)
  while spring.state_at(last_outside).position.is_near(300.0, 0.5) { last_outside -= 1ms }
  expect time_of(spring.settles_at) <= last_outside * 8 / 5
}

test "a tolerance that's zero, negative, subnormal or not finite is refused" {
  tolerance = each(0.0, 5e-324, -1.0, F64.nan(), F64.infinity())
  expect Spring.new(0.0, Feel.firm.tuning(), tolerance) fails :bad_tolerance
}

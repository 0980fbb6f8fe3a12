import springs { Cue, CuedSpring, Spring, State, Tuning }
import ./helpers { Feel, everyday, is_at, rounds_to, time_of }

test "a bouncy panel is made firm on its way" {
  var panel = everyday(0.0, damping_ratio: 0.5)
  panel.set_target(300.0, 0s)
  before = panel.state_at(100ms)
  expect rounds_to(before.position, 194.1983) and rounds_to(before.velocity, 2426.2055)
  expect rounds_to(panel.state_at(250ms).position, 346.9358)

  panel.set_tuning(Tuning.from_period(400ms, 1.0), 100ms)
  expect panel.state_at(100ms) == before
  expect rounds_to(panel.state_at(250ms).position, 300.8378)
  expect panel.state_at(99ms) fails :before_last_change
}

test "the tuning that a spring already has changes nothing" {
  feel = each(Feel.all)
  var spring = Spring.new(0.0, feel.tuning(), 0.5)
  spring.set_target(300.0, 0s)
  before = spring
  spring.set_tuning(feel.tuning(), 100ms)
  expect spring == before
}

test "a new tuning disturbs a settled spring" {
  var spring = Spring.new(0.0, Tuning.from_period(10ms, 0.1), 0.5)
  spring.set_target(300.0, 0s)
  time = time_of(spring.settles_at)

  // It's still moving, and a slack spring lets it coast away.
  spring.set_tuning(Tuning.from_period(1m), time)
  expect not spring.is_settled(time) and not spring.state_at(time + 1s).position.is_near(300.0, 0.5)
  expect spring.is_settled(1h)
}

test "a tuning that's too early, or would make the motion overflow, is refused" {
  var spring = Spring.new(0.0, Feel.bouncy.tuning(), 0.5)
  spring.set_target(1e300, 1s)
  before = spring
  expect spring.set_tuning(each(Feel.bouncy, :soft).tuning(), 0s) fails :before_last_change
  expect spring.set_tuning(Tuning.new(each(1e-40, 1e40), 0.0), 1.1s) fails :not_finite
  expect spring == before
}

test "a slower fade turns leftover speed into overshoot, unless the value is stopped by hand" {
  var light = CuedSpring.new(everyday(0.0))
  light.add_cue(Cue { time: 1s, target: 255.0, tuning: Tuning.from_fade(1s, 0.01) }, 0s)
  light.add_cue(Cue { time: 2s, target: 0.0, tuning: Tuning.from_fade(10m, 0.01) }, 0s)
  turning = light.state_at(2s)
  expect rounds_to(turning.position, 252.4500) and rounds_to(turning.velocity, 14.7116)
  expect is_at(light, 60s, 667.3210)

  light.set_state(State { ..turning, velocity: 0.0 }, 2s)
  expect is_at(light, 60s, 218.1630) and is_at(light, 602s, 2.5245)
}

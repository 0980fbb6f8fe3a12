test "a spring that's fed cues all day holds only those that are waiting" {
  var spring = CuedSpring.new(Spring.new(0.0, Tuning.from_period(1s), 0.5))
  swing = each(255, 0)  // With none, no cue is a change.
  for second in 0..24 * 60 * 60 {
    now = second * 1s
    spring.add_cue(Cue { time: now + 3s, target: F64(second % 2 * swing) }, now)
    expect spring.stages.size == min(second + 1, 3)
  }
}

test "a cue keeps a tuning that's equal to its own, as `set_tuning` does, down to a zero's sign" {
  var spring = CuedSpring.new(Spring.new(0.0, Tuning.from_period(1s, -0.0), 0.5))
  spring.add_cue(Cue { time: 1s, target: 1.0, tuning: Tuning.from_period(1s, 0.0) }, 0s)
  expect spring.tuning_at(1s).decay_rate.bits() == spring.tuning_at(0s).decay_rate.bits()
}

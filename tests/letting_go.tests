// Calls whose times arrive out of order, around a cue that has fallen due.
import springs { Cue, CuedSpring, Tuning }
import ./helpers { everyday, is_at }

fn cued_for_5s(target: F64) -> CuedSpring<F64> {
  var light = CuedSpring.new(everyday(0.0))
  light.add_cue(Cue { time: 5s, target }, 0s)
  light
}

test "a cancel that's stamped early can't undo a move that was also made by hand" {
  var light = cued_for_5s(255.0)
  settles_at = light.settles_at()
  light.set_target(255.0, 5.005s)
  expect light.changed_at() == 5s and light.settles_at() == settles_at
  expect light.cancel_cues(4.995s) fails :before_last_change

  light.cancel_cues(5s)
  expect is_at(light, 5.1s, 118.7239)
  expect light.is_settled(10s) and is_at(light, 10s, 255.0)
}

test "a target that's stamped early can't get in ahead of a cue that changed nothing" {
  var light = cued_for_5s(0.0)
  later = Cue { time: 60s, target: 100.0 }
  light.add_cue(later, 5s)
  expect light.changed_at() == 5s
  expect light.state_at(4.99s) fails :before_last_change
  expect light.set_target(255.0, 4.99s) fails :before_last_change

  light.set_target(255.0, 5s)
  expect is_at(light, 5.1s, 118.7239) and light.waiting_at(5.1s) == [later]
}

test "letting go of a last cue that changed nothing leaves the time of settling" {
  var light = cued_for_5s(0.0)
  expect light.settles_at() == 5s
  light.cancel_cues(6s)
  expect light.settles_at() == 5s and not light.is_settled(5s - 1us)
}

test "reading lets go of nothing" {
  var light = cued_for_5s(0.0)
  _ = light.state_at(6s)
  light.set_target(255.0, 4.99s)
  expect is_at(light, 5s, 2.8351) and is_at(light, 5.1s, 12.6934) and is_at(light, 10s, 0.0)
}

test "with no cues, the target or tuning that a spring has changes nothing, and nor does a cancel" {
  var light = CuedSpring.new(everyday(0.0))
  light.set_target(255.0, 0s)
  before = light
  light.set_target(255.0, 150ms)
  light.set_tuning(Tuning.from_period(400ms), 150ms)
  light.cancel_cues(150ms)
  expect light == before and light.changed_at() == 0s and is_at(light, 100ms, 118.7239)
}

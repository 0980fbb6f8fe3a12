// Which calls let go of the cues that are due, and what that means for a call that's stamped early.
import springs { Cue, CuedSpring, Tuning }
import ./helpers { blackout, everyday, is_at, the_show }

fn cued_for_5s(target: F64) -> CuedSpring<F64> {
  var light = CuedSpring.new(everyday(0.0))
  light.add_cue(Cue { time: 5s, target }, 0s)
  light
}

test "adding a cue lets go of those that are due, and doesn't otherwise move the last change" {
  var show = the_show()
  encore = Cue { time: 9s, target: 9.0 }
  show.add_cue(encore, 3s)
  expect show.changed_at() == 2s and show.waiting_at(2s) == [blackout, encore]
  expect show.state_at(1s) fails :before_last_change
  expect show.target_at(1s) fails :before_last_change
  expect show.tuning_at(1s) fails :before_last_change
  expect show.waiting_at(1s) fails :before_last_change
  expect show.add_cue(Cue { time: each(0s, 9s), target: 1.0 }, 1s) fails :before_last_change
  expect show.add_cue(Cue { time: 2.5s, target: 1.0 }, 2s) succeeds
}

test "a call that changes nothing else lets go of the due cues, and leaves the path from there on" {
  var aimed = the_show(), retuned = the_show(), cancelled = the_show()
  aimed.set_target(255.0, 3s)
  retuned.set_tuning(Tuning.from_fade(3s, 0.01), 3s)
  cancelled.cancel_cues(4s)

  (show, last_due) = each((aimed, 2s), (retuned, 2s), (cancelled, 4s))
  expect show.changed_at() == last_due and show.settles_at() == the_show().settles_at()
  expect show.waiting_at(last_due) == the_show().waiting_at(last_due)
  for now in [last_due, last_due + 1us, 4.5s, 20s] {
    expect show.state_at(now) == the_show().state_at(now)
  }
}

test "a cancel that's stamped early can't undo a move that was also made by hand" {
  var light = cued_for_5s(255.0)
  settles_at = light.settles_at()
  light.set_target(255.0, 5.005s)
  expect light.changed_at() == 5s and light.settles_at() == settles_at
  expect light.cancel_cues(4.995s) fails :before_last_change

  light.cancel_cues(5s)
  expect is_at(light, 5.1s, 118.7239)
  expect light.is_settled(10s) and is_at(light, 10s, 255.0)
}

test "a target that's stamped early can't get in ahead of a cue that changed nothing" {
  var light = cued_for_5s(0.0)
  later = Cue { time: 60s, target: 100.0 }
  light.add_cue(later, 5s)
  expect light.changed_at() == 5s
  expect light.state_at(4.99s) fails :before_last_change
  expect light.set_target(255.0, 4.99s) fails :before_last_change

  light.set_target(255.0, 5s)
  expect is_at(light, 5.1s, 118.7239) and light.waiting_at(5.1s) == [later]
}

test "letting go of a last cue that changed nothing leaves the time of settling" {
  var light = cued_for_5s(0.0)
  expect light.settles_at() == 5s
  light.cancel_cues(6s)
  expect light.settles_at() == 5s and not light.is_settled(5s - 1us)
}

test "reading lets go of nothing" {
  var light = cued_for_5s(0.0)
  _ = light.state_at(6s)
  light.set_target(255.0, 4.99s)
  expect is_at(light, 5s, 2.8351) and is_at(light, 5.1s, 12.6934) and is_at(light, 10s, 0.0)
}

test "with no cues, the target or tuning that a spring has changes nothing, and nor does a cancel" {
  var light = CuedSpring.new(everyday(0.0))
  light.set_target(255.0, 0s)
  before = light
  light.set_target(255.0, 150ms)
  light.set_tuning(Tuning.from_period(400ms), 150ms)
  light.cancel_cues(150ms)
  expect light == before and light.changed_at() == 0s and is_at(light, 100ms, 118.7239)
}

test "a call doesn't let go of a cue that's added afterward, by a call that's stamped earlier" {
  var light = CuedSpring.new(everyday(0.0))
  light.set_target(0.0, 6s)
  cue = Cue { time: 5s, target: 255.0 }
  light.add_cue(cue, 4s)
  expect light.waiting_at(4s) == [cue] and is_at(light, 5.1s, 118.7239)

  light.cancel_cues(4.5s)
  expect light.state_at(10s).position == 0.0
}

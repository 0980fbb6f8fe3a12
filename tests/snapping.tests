import ../springs { Cue, CuedSpring, Spring, State, Tuning }
import ./helpers { Pixels, Point, Steps, everyday, origin, rounds_to, time_of }

const year = 24h * 365

// A spring that's sent from zero to full at time zero.
fn sent_to_full(damping_ratio: F64 = 1.0, snaps: Bool = true) -> Spring<F64> {
  var spring = everyday(0.0, damping_ratio: damping_ratio, snaps: snaps)
  spring.set_target(255.0, 0s)
  spring
}

fn is_near(state: State<F64>, position: F64, velocity: F64) -> Bool {
  rounds_to(state.position, position) and rounds_to(state.velocity, velocity)
}

fn at_rest(position: F64) -> State<F64> { State { position, velocity: 0.0 } }

test "a fader moves as usual, and is exactly at full once it has settled" {
  spring = sent_to_full()
  expect is_near(spring.state_at(100ms), 118.7239, 1307.9519)
  expect rounds_to(spring.state_at(550ms).position, 254.5649) and not spring.is_settled(550ms)

  now = each(time_of(spring.settles_at), 600ms, year)
  expect spring.is_settled(now) and spring.state_at(now) == at_rest(255.0)
}

test "a spring doesn't snap unless it's asked to" {
  var spring = Spring.new(0.0, Tuning.from_period(400ms), 0.5)
  spring.set_target(255.0, 0s)
  expect not spring.snaps and spring == sent_to_full(snaps: false)
  expect spring.is_settled(600ms) and is_near(spring.state_at(600ms), 254.7855, 3.0465)
}

test "a fader that's sent on snaps to its new target" {
  var spring = sent_to_full()
  spring.set_target(100.0, 150ms)
  expect rounds_to(spring.state_at(300ms).position, 136.2200)
  expect rounds_to(spring.state_at(650ms).position, 100.4276)
  expect spring.is_settled(700ms) and spring.state_at(700ms) == at_rest(100.0)
}

test "passing through the target doesn't make a spring snap" {
  spring = sent_to_full(damping_ratio: 0.5)
  expect is_near(spring.state_at(154ms), 255.0477, 1194.6450)
  expect rounds_to(spring.state_at(231ms).position, 296.5735)
  expect spring.state_at(1s) == at_rest(255.0)
}

test "a point that's flung comes back to exactly where it was" {
  home = Point { x: 0.1, y: 0.2 }
  var spring = Spring.new(home, Tuning.new(170.0, 12.0), 0.5, snaps: true)
  let_go = State { position: Point { x: 80.0, y: 10.0 }, velocity: Point { x: 900.0, y: 0.0 } }
  spring.set_state(let_go, 2s)

  at = spring.state_at(2.1s).position
  expect rounds_to(at.x, 77.6015) and rounds_to(at.y, 4.9128)
  expect spring.state_at(4s) == State { position: home, velocity: origin }
}

test "a spring that never settles never snaps" {
  spring = sent_to_full(damping_ratio: 0.0)
  expect spring.settles_at is none
  expect is_near(spring.state_at(10.05s), 74.6878, 2832.3379)
}

test "a new snapping spring has settled at every time, with no sign on its zero velocity" {
  spring = everyday(-3.0, snaps: true)
  now = each(spring.changed_at, -1h, 0s, year)
  expect spring.snaps and spring.is_settled(now) and spring.state_at(now) == at_rest(-3.0)
  expect spring.state_at(now).velocity.bits() == 0
}

test "a move that's within the tolerance doesn't jump as it's made, but snaps just after" {
  var spring = sent_to_full()
  spring.set_target(255.1, 1s)
  expect spring.state_at(1s) == at_rest(255.0) and not spring.is_settled(1s)
  expect spring.state_at(1s + 1us) == at_rest(255.1) and spring.is_settled(1s + 1us)

  nudge = State { position: 255.0, velocity: 0.01 }
  spring.set_state(nudge, 2s)
  expect spring.state_at(2s) == nudge and not spring.is_settled(2s)
  expect spring.state_at(2s + 1us) == at_rest(255.1)
}

test "a spring that's placed at rest on its target still takes a microsecond to snap" {
  var spring = everyday(0.0, snaps: true)
  spring.set_state(at_rest(0.0), 1s)
  expect spring.changed_at == 1s and not spring.is_settled(1s) and spring.is_settled(1s + 1us)
}

// Without snapping, this spring is still moving as it settles, and a slack tuning lets it coast.
test "a change after the snap starts from rest on the target" {
  var spring = sent_to_full(damping_ratio: 0.1)
  time = time_of(spring.settles_at)
  spring.set_tuning(Tuning.from_period(1m), time)
  expect spring.state_at(time + each(0s, 1us, 1s)) == at_rest(255.0)
}

test "a fader that's retuned on every frame reports settling once it has snapped" {
  var spring = sent_to_full()
  for frame in 1..=1000 {
    now = frame * 16ms
    spring.set_tuning(Tuning.from_period(400ms + frame * 1us), now)
    expect spring.changed_at == now and spring.is_settled(now) == (frame >= 37)
    if frame == 36 { expect rounds_to(spring.state_at(now).position, 254.6985) }
    if frame >= 37 { expect spring.state_at(now) == at_rest(255.0) }
  }
}

test "a very stiff spring is within the tolerance before it snaps" {
  var spring = Spring.new(0.0, Tuning.from_period(1us), 0.5, snaps: true)
  spring.set_target(255.0, 0s)
  expect spring.state_at(time_of(spring.settles_at) - 1us).position.is_near(255.0, 0.5)
}

// The solution rounds to a pixel from home here, which a spring that doesn't snap would correct.
test "whole pixels are within the tolerance before they snap" {
  home = Pixels { x: 0 }
  var spring = everyday(home, snaps: true)
  spring.set_state(State { position: Pixels { x: 2 }, velocity: Pixels { x: -30 } }, 0s)
  before = time_of(spring.settles_at) - 1us
  expect spring.solution_at(before).position != home and spring.state_at(before).position == home
}

test "a vector that rounds comes to rest on one of its steps" {
  (zero, target) = (Steps { count: 0.0 }, Steps { count: 7.0 })
  var spring = everyday(zero, snaps: true)
  spring.set_target(target, 0s)
  expect spring.state_at(time_of(spring.settles_at)) == State { position: target, velocity: zero }
}

test "a change at the end of time leaves no time to snap in" {
  end = Duration.from_seconds(Int.max_value())
  var spring = sent_to_full()
  spring.set_target(255.1, end)
  expect spring.state_at(end) == at_rest(255.0) and spring.settles_at is none
}

// A light with one cue, to fade up to full.
fn light() -> CuedSpring<F64> {
  var spring = CuedSpring.new(everyday(0.0, period: 1s, snaps: true))
  spring.add_cue(Cue { time: 2s, target: 255.0, tuning: Tuning.from_fade(3s, 0.01) }, 0s)
  spring
}

test "a cued fade ends exactly on its target" {
  spring = light()
  expect rounds_to(spring.state_at(3s).position, 165.3765)
  expect rounds_to(spring.state_at(5s).position, 252.4500)
  expect spring.snaps() and spring.is_settled(7s) and spring.state_at(7s) == at_rest(255.0)
}

test "a light snaps between cues, though it isn't settled while one is waiting" {
  var spring = light()
  spring.add_cue(Cue { time: 10s, target: 0.0 }, 0s)
  now = each(7s, 10s)
  expect spring.state_at(now) == at_rest(255.0) and not spring.is_settled(now)
  expect spring.is_settled(20s) and spring.state_at(20s) == at_rest(0.0)
}

test "a last cue that's within the tolerance isn't reported as settled until it has snapped" {
  var spring = light()
  spring.add_cue(Cue { time: 10s, target: 254.9 }, 0s)
  expect spring.state_at(10s) == at_rest(255.0) and not spring.is_settled(10s)
  expect spring.settles_at() == 10s + 1us and spring.state_at(10s + 1us) == at_rest(254.9)
}

test "a light that has snapped is settled as it's retuned, by a cue or by hand" {
  var spring = light()
  slack = Tuning.from_period(1m)
  spring.add_cue(Cue { time: 10s, target: 255.0, tuning: slack }, now: each(0s, 10s))
  expect spring.settles_at() == 10s and spring.tuning_at(10s) == slack

  spring.set_tuning(Tuning.from_period(1s), 11s)
  expect spring.is_settled(11s) and spring.state_at(11s) == at_rest(255.0)
}

test "a retuned light isn't settled while a cue is waiting" {
  var spring = light()
  spring.add_cue(Cue { time: 20s, target: 255.0 }, 0s)
  spring.set_tuning(Tuning.from_period(1m), 10s)
  expect not spring.is_settled(10s) and spring.settles_at() == 20s
}

import springs { Cue, CueInThePast, CuedSpring, Spring, State, Tuning, Vector }
import ./helpers { Point, blackout, everyday, fade_up, is_at, origin, rounds_to, the_show }

fn expect_the_show(show: CuedSpring<F64>) {
  for (now, figure) in [(6s, 16.1974), (1s, 0.0), (3s, 165.3765), (4s, 238.4428), (5s, 87.0735)] {
    expect is_at(show, now, figure)
  }

  expect not show.is_settled(1s) and show.target_at(1s) == 0.0
  expect show.waiting_at(1s) == [fade_up(), blackout]
  expect show.target_at(3s) == 255.0 and show.waiting_at(3s) == [blackout]
  expect show.settles_at() is some(time) and time > 6s
  expect show.is_settled(20s)
}

test "a show follows its cues, whatever order it's read in" { expect_the_show(the_show()) }

test "a cue is due from its time on, and one with no tuning keeps the one in force" {
  show = the_show()
  expect show.waiting_at(2s - 1us).size == 2 and show.waiting_at(2s).size == 1
  expect show.target_at(2s - 1us) == 0.0 and show.target_at(2s) == 255.0
  expect show.tuning_at(2s - 1us) == Tuning.from_period(1s)
  expect show.tuning_at(each(2s, 4s, 1h)) == Tuning.from_fade(3s, 0.01)
}

test "a cue for the same time as a waiting one replaces it, tuning and all" {
  var show = the_show()
  show.add_cue(Cue { time: 2s, target: 128.0 }, 1s)
  expect show.waiting_at(1s).size == 2
  expect is_at(show, 3s, 126.2591) and is_at(show, 4.5s, 22.9084)
}

test "a cue for the present takes effect at once, after one that's due then" {
  var show = the_show()
  show.add_cue(Cue { time: 2s, target: 128.0 }, 2s)
  expect show.target_at(2s) == 128.0 and show.tuning_at(2s) == Tuning.from_fade(3s, 0.01)
  expect show.changed_at() == 2s and show.waiting_at(2s) == [blackout]
}

test "a cue in the past or with a bad number is refused, and the show goes on" {
  var show = the_show()
  expect show.add_cue(Cue { time: 2.5s, target: 9.0 }, 3s) fails CueInThePast {}
  for target in [F64.nan(), 1e308, F64.infinity()] {
    expect show.add_cue(Cue { time: each(3s, 4s, 5s), target }, 3s) fails :not_finite
  }

  expect_the_show(show)
  expect show == the_show()
}

test "a spring at rest isn't settled while a cue waits, even one that changes nothing" {
  var spring = CuedSpring.new(everyday(0.0, period: 1s))
  expect spring.is_settled(1s)
  spring.add_cue(Cue { time: 1h, target: each(0.0, 0.1) }, 1s)
  expect not spring.is_settled(1s) and not spring.is_settled(1h - 1us)
  expect spring.settles_at() == 1h and spring.is_settled(1h)
}

test "a cue is refused if it would make a later one overflow" {
  var spring = CuedSpring.new(everyday(0.0, period: 1s))
  spring.add_cue(Cue { time: 2s, target: 1e300 }, 0s)
  before = spring
  stiff = Cue { time: 1s, target: 0.0, tuning: Tuning.new(1e40, 0.0) }
  expect spring.add_cue(stiff, 1s) fails :not_finite
  expect spring == before
}

test "a cue's target is only checked with its own tuning" {
  var spring = CuedSpring.new(Spring.new(0.0, Tuning.new(1e40, 0.0), 0.5))
  spring.add_cue(Cue { time: 1s, target: 1e300, tuning: Tuning.from_period(1s) }, 0s)
  expect spring.state_at(1h).position == 1e300
}

test "a spring follows 10,000 cues" {
  var spring = CuedSpring.new(everyday(0.0, period: 1s))
  for i in 1..=10_000 {
    spring.add_cue(Cue { time: i * 500ms, target: F64(i % 2 * 255) }, 0s)
  }

  expect is_at(spring, 4999.75s, 130.9817) and is_at(spring, 5000.25s, 124.0183)
  expect spring.is_settled(5000s + 24h * 365)
}

test "a target that's set by hand comes after the due cues, and the waiting ones take over" {
  var show = the_show()
  show.set_target(100.0, 3s)
  expect is_at(show, 3s, 165.3765) and rounds_to(show.state_at(3s).velocity, 136.5898)
  expect is_at(show, 4s, 137.9199) and is_at(show, 6s, 7.6832)
  expect show.state_at(2.5s) fails :before_last_change
}

test "a waiting cue with no tuning keeps one that's set by hand" {
  var show = the_show()
  show.set_tuning(Tuning.from_period(200ms), 3s)
  expect is_at(show, 3s, 165.3765) and show.changed_at() == 3s
  expect show.tuning_at(5s) == Tuning.from_period(200ms) and show.is_settled(5s)
}

test "a point is placed by hand between two cues" {
  var spring = CuedSpring.new(everyday(origin))
  bouncy = Tuning.from_period(400ms, 0.5)
  spring.add_cue(Cue { time: 50ms, target: Point { x: 300.0, y: 400.0 } }, 0s)
  spring.add_cue(Cue { time: 200ms, target: Point { x: 0.0, y: 400.0 }, tuning: bouncy }, 0s)
  placed = State { position: Point { x: 10.0, y: 0.0 }, velocity: Point { x: 0.0, y: -500.0 } }
  spring.set_state(placed, 100ms)
  for (now, x, y) in [(200ms, 145.0193, 175.8396), (400ms, -11.1170, 444.7196)] {
    at = spring.state_at(now).position
    expect rounds_to(at.x, x) and rounds_to(at.y, y)
  }
}

test "once its cues are cancelled, a value carries on to the target in force" {
  var show = the_show()
  show.cancel_cues(3s)
  expect is_at(show, 5s, 252.45) and show.target_at(5s) == 255.0
  expect show.waiting_at(2.5s).is_empty()
  expect show.state_at(2.5s) == the_show().state_at(2.5s)
  expect show.state_at(1s) fails :before_last_change
  expect show.cancel_cues(1s) fails :before_last_change
}

test "a change by hand is refused if it would make a waiting cue overflow" {
  var spring = CuedSpring.new(everyday(0.0, period: 1s))
  spring.add_cue(Cue { time: 500ms, target: 1.0 }, 0s)
  spring.add_cue(Cue { time: 2s, target: 1e200, tuning: Tuning.new(1e200, 0.0) }, 0s)
  before = spring
  expect spring.set_target(1e250, 1s) fails :not_finite
  expect spring.set_state(State { position: 1e250, velocity: 0.0 }, 1s) fails :not_finite
  expect spring == before

  spring.add_cue(Cue { time: 2s, target: 1e300 }, 0s)
  replaced = spring
  expect spring.set_tuning(Tuning.new(1e40, 0.0), 1s) fails :not_finite
  expect spring == replaced

  // With the cue gone, there's nothing wrong with those numbers.
  spring.cancel_cues(1s)
  expect spring.set_target(1e250, 1s) succeeds
  expect spring.set_tuning(Tuning.new(1e40, 0.0), 1s) succeeds
}

test "cancelling a cue that would never settle lets the spring settle, at negative times too" {
  var spring = CuedSpring.new(everyday(0.0))
  spring.add_cue(Cue { time: -2s, target: 255.0 }, -3s)
  spring.add_cue(Cue { time: 1s, target: 0.0, tuning: Tuning.from_period(400ms, 0.0) }, -3s)
  expect spring.settles_at() is none
  expect is_at(spring, -1.9s, 118.7239) and is_at(spring, 1.2s, -255.0)

  spring.cancel_cues(0s)
  expect spring.changed_at() == -2s and spring.is_settled(0s) and is_at(spring, 1.2s, 255.0)
}

test "a cued spring carries on from a moving one, and leaves that one alone" {
  var plain = everyday(0.0)
  plain.set_target(255.0, 0s)
  var cued = CuedSpring.new(plain)
  expect cued.changed_at() == 0s and cued.tolerance() == 0.5
  expect cued.settles_at() == plain.settles_at and is_at(cued, 100ms, 118.7239)

  cued.add_cue(Cue { time: 150ms, target: 100.0 }, 0s)
  expect is_at(cued, 300ms, 136.2200) and rounds_to(plain.state_at(300ms).position, 241.9144)
}

// A vector that owns its memory.
data Channels { levels: List<F64> }

Channels is Vector {
  fn plus(self, other: Channels) -> Channels {
    Channels { levels: List.filled_by(@levels.size, i => @levels[i] + other.levels[i]) }
  }

  fn scaled(self, factor: F64) -> Channels {
    Channels { levels: @levels.map(level => level * factor) }
  }

  fn length(self) -> F64 { @levels.sum(level => level * level).sqrt() }
}

test "a saved copy keeps the cues that the first spring cancels, though its vector owns memory" {
  (green, red) = (Channels { levels: [0.0, 255.0, 40.0] }, Channels { levels: [255.0, 0.0, 40.0] })
  var first = CuedSpring.new(everyday(green, snaps: true))
  first.add_cue(Cue { time: 1s, target: red }, 0s)
  saved = first
  first.cancel_cues(0s)

  for i, figure in [118.7239, 136.2761, 40.0] {
    expect rounds_to(saved.state_at(1.1s).position.levels[i], figure)
  }

  expect saved.is_settled(3s) and saved.state_at(3s).position == red
  expect first.state_at(each(1.1s, 3s)).position == green
}

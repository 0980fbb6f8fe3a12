// Holds each move of a snapping spring to the same move on a spring that doesn't snap.
import springs { Spring, State, Vector }
import ./helpers { Feel, Level, Pixels, Spot }

type Change = aim(Spot) | retune(Feel) | fling(Spot, Spot)

// When the next change comes. A snap is most likely to go wrong just as it's due.
type Wait = no_time | briefly(u8) | until_just_before | until_settled | a_minute
type Changes = List<(Change, Wait)> where it.size <= 8

// From far finer than the spots to wider than all of them.
type Decade = Int where -9 <= it <= 3

fn Wait.end<V: Vector>(self, spring: Spring<V>, now: Duration) -> Duration {
  settles_at = spring.settles_at else now
  match self {
    :no_time => now
    :briefly(ms) => now + Duration.from_ms(ms)
    :until_just_before => max(now, settles_at - 1us)
    :until_settled => max(now, settles_at)
    :a_minute => now + 1m
  }
}

// Checks the move that a spring began at its last change.
fn expect_like_its_twin<V: Vector + Equal>(spring: Spring<V>, from: State<V>, zero: V) {
  start = spring.changed_at
  var twin = Spring.new(spring.target, spring.tuning, spring.tolerance)
  twin.set_state(from, start)

  at_rest = State { position: spring.target, velocity: zero }
  var times = List.filled_by(30, power => start + (2.pow(power) - 1) * 1us)
  expect (spring.settles_at is none) == (twin.settles_at is none)
  if spring.settles_at is some(time) and twin.settles_at is some(twin_time) {
    expect twin_time <= time <= twin_time + 1ms
    times += [time, time + 1us]
    if time == start {
      expect from == at_rest
    } else {
      last_step = spring.target.plus(spring.state_at(time - 1us).position.scaled(-1.0))
      expect last_step.length() <= spring.tolerance
      times.push(time - 1us)
    }
  }

  for now in times {
    expect spring.state_at(now) == if spring.is_settled(now) { at_rest } else { twin.state_at(now) }
  }
}

fn expect_snapping<V: Vector + Equal>(
  feel: Feel,
  decade: Decade,
  changes: Changes,
  vector: fn(Spot) -> V,
) {
  zero = vector(Spot { x: 0, y: 0 })
  var spring = Spring.new(zero, feel.tuning(), 0.5 * 10.0.powi(decade), snaps: true), now = 0s
  for (change, wait) in changes {
    before = spring
    var from = spring.state_at(now)
    match change {
      :aim(target) => spring.set_target(vector(target), now)
      :retune(new_feel) => spring.set_tuning(new_feel.tuning(), now)
      :fling(position, velocity) => {
        from = State { position: vector(position), velocity: vector(velocity) }
        spring.set_state(from, now)
      }
    }

    // Only a change that gives it somewhere to go makes a caller start drawing again.
    is_moved = change is :fling(_, _) or spring.target != before.target
    expect spring.is_settled(now) == (before.is_settled(now) and not is_moved)

    expect spring.snaps
    if spring.changed_at == now { expect_like_its_twin(spring, from, zero) }
    now = wait.end(spring, now)
  }
}

test "a snapping point moves as its twin does, until a short last step onto its target" (
  feel: Feel,
  decade: Decade,
  changes: Changes,
) {
  expect_snapping(feel, decade, changes, spot => spot.point())
}

test "a snapping vector that rounds moves as its twin does, until a short last step" (
  feel: Feel,
  decade: Decade,
  changes: Changes,
) {
  expect_snapping(feel, decade, changes, spot => Pixels { x: 15 * spot.x, y: spot.y })
  expect_snapping(feel, decade, changes, spot => Level { value: F32(spot.point().x) })
}

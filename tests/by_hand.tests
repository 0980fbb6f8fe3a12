// Compares a spring that has cues with the queue that a caller would otherwise keep, making each
// change by hand on a plain Spring. The two have to agree exactly.
import springs { Cue, CueInThePast, CuedSpring, Spring, SpringError, State, Tuning, Vector }
import ./helpers { Feel, Level, Pixels, Spot }

// The cues are in the order that they were added. `made` has the times of those that are gone.
type Queue<V: Vector> { spring: Spring<V>, cues: List<Cue<V>> = [], made: List<Duration> = [] }

fn Queue.changed_at(self) -> Duration {
  var latest = @spring.changed_at
  for time in @made { latest = max(latest, time) }
  latest
}

fn Queue.waiting_at(self, now: Duration) -> List<Cue<V>> {
  @cues.filter(cue => cue.time > now).sorted_by(cue => cue.time)
}

// Returns the queue once the cues that are due have been made, or fails if the time is too early.
fn Queue.run_to(self, now: Duration) -> Queue<V> {
  if now < @changed_at() { fail SpringError.before_last_change }

  var spring = copy @spring, made = copy @made
  for cue in @cues.filter(cue => cue.time <= now).sorted_by(cue => cue.time) {
    if cue.tuning is some(tuning) { spring.set_tuning(tuning, cue.time) }
    spring.set_target(cue.target, cue.time)
    made.push(cue.time)
  }

  Queue { spring, cues: @waiting_at(now), made }
}

// There are few times, so that they often coincide. They're far enough apart for some to settle in.
type Tick = Int where 0 <= it <= 9
const tick = 300ms

type Call = add(Tick, Spot, Feel?) | cancel | aim(Spot) | retune(Feel) | fling(Spot, Spot)
type Calls = List<(Call, Tick)> where it.size <= 16
type Outcome = accepted | too_early | in_the_past

// The present creeps forward with each call, and often steps back.
fn present(calls_made: Int, lead: Tick) -> Duration { (calls_made + lead - 4) / 3 * tick }

fn cue_for<V: Vector>(time: Tick, target: V, feel: Feel?) -> Cue<V> {
  Cue {
    time: time * tick,
    target,
    tuning: if feel is some(chosen) { chosen.tuning() } else { none },
  }
}

fn Queue.make<V: Vector + Equal>(
  edit self,
  call: Call,
  now: Duration,
  vector: fn(Spot) -> V,
) -> Outcome {
  var next = @run_to(now) catch :before_last_change { return :too_early }
  match call {
    :add(time, target, feel) => {
      if time * tick < now { return :in_the_past }
      next.cues.retain(cue => cue.time != time * tick)
      next.cues.push(cue_for(time, vector(target), feel))
      next = next.run_to(now)
    }
    :cancel => next.cues.clear()
    :aim(target) => next.spring.set_target(vector(target), now)
    :retune(feel) => next.spring.set_tuning(feel.tuning(), now)
    :fling(from, push) => {
      next.spring.set_state(State { position: vector(from), velocity: vector(push) }, now)
    }
  }

  self = next
  :accepted
}

fn make<V: Vector>(
  edit spring: CuedSpring<V>,
  call: Call,
  now: Duration,
  vector: fn(Spot) -> V,
) -> Outcome {
  match call {
    :add(time, target, feel) => spring.add_cue(cue_for(time, vector(target), feel), now)
    :cancel => spring.cancel_cues(now)
    :aim(target) => spring.set_target(vector(target), now)
    :retune(feel) => spring.set_tuning(feel.tuning(), now)
    :fling(from, push) => {
      spring.set_state(State { position: vector(from), velocity: vector(push) }, now)
    }
  } catch error {
    match error {
      SpringError(:before_last_change) => return :too_early
      CueInThePast(_) => return :in_the_past
      else => panic("a good number was refused")
    }
  }

  :accepted
}

// Each tick, the microseconds on either side of it, and a time between.
const read_times = List
    .filled_by(12, i => i * tick)
    .flat_map(time => [time + 110ms, time - 1us, time, time + 1us])
  + [1m]

fn expect_same<V: Vector + Equal>(spring: CuedSpring<V>, queue: Queue<V>) {
  expect spring.changed_at() == queue.changed_at() and spring.snaps() == queue.spring.snaps
  for now in read_times {
    by_hand = queue.run_to(now) catch :before_last_change {
      expect spring.state_at(now) fails :before_last_change
      expect not spring.is_settled(now)
      continue
    }

    expect spring.state_at(now) == by_hand.spring.state_at(now)
    expect spring.target_at(now) == by_hand.spring.target
    expect spring.tuning_at(now) == by_hand.spring.tuning
    expect spring.waiting_at(now) == by_hand.cues
    expect spring.is_settled(now) == (by_hand.cues.is_empty() and by_hand.spring.is_settled(now))
  }
}

// Adding or cancelling leaves the path alone up to the cue's time, wherever it can still be read.
fn expect_same_until<V: Vector + Equal>(
  spring: CuedSpring<V>,
  before: CuedSpring<V>,
  until: Duration,
) {
  for now in read_times {
    if spring.changed_at() <= now <= until { expect spring.state_at(now) == before.state_at(now) }
  }
}

fn expect_by_hand<V: Vector + Equal>(feel: Feel, snaps: Bool, calls: Calls, vector: fn(Spot) -> V) {
  var queue = Queue { spring: Spring.new(vector(Spot { x: 0, y: 0 }), feel.tuning(), 0.5, snaps) }
  var spring = CuedSpring.new(queue.spring)
  for i, (call, lead) in calls {
    now = present(i, lead)
    before = spring
    expect make(edit spring, call, now, vector) == queue.make(call, now, vector)
    expect_same(spring, queue)

    if call is :add(time, _, _) { expect_same_until(spring, before, time * tick) }
    if call is :cancel and before.waiting_at(max(now, before.changed_at())) is [first, ..] {
      expect_same_until(spring, before, first.time)
    }
  }
}

test "a point with cues takes the path that it would by hand" (feel: Feel, calls: Calls) {
  expect_by_hand(feel, each(false, true), calls, spot => spot.point())
}

test "a vector that rounds takes the same path with cues as by hand" (feel: Feel, calls: Calls) {
  snaps = each(false, true)
  expect_by_hand(feel, snaps, calls, spot => Pixels { x: 40 * spot.x, y: spot.y })
  expect_by_hand(feel, snaps, calls, spot => Level { value: F32(spot.point().x) })
}

// This doesn't use the queue, which could share a mistake about when cues are let go.
test "once a call has passed a cue, no later one gets in ahead of it" (feel: Feel, calls: Calls) {
  var spring = CuedSpring.new(Spring.new(0.0, feel.tuning(), 0.5, snaps: each(false, true)))
  var cue_times = List<Duration>(), passed = List<Duration>()
  for i, (call, lead) in calls {
    // There are only three targets, so many of the calls and cues change nothing.
    now = present(i, lead)
    if make(edit spring, call, now, spot => F64(spot.x / 2)) is not :accepted { continue }
    expect passed.all(time => time <= now)

    if call is :add(time, _, _) { cue_times.push(time * tick) }
    passed += cue_times.filter(time => time <= now)
    if call is :cancel { cue_times.clear() }
    expect passed.all(time => time <= spring.changed_at()) and spring.changed_at() <= now
  }
}

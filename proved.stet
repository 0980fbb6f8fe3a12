// The claims that span several calls, or that hold only for some vectors. This file is only here
// for its proofs, so nothing runs it, and the package's users can't import it. Each function is
// named for what it proves. Its sections are the vectors, the path, settling, snapping, cues,
// accepting, cost, and the lemmas.
import cost
import ./springs { Cue, CuedSpring, Spring, State, Tuning, Vector }

// ---- The vectors that generic claims are proved for ----

pub data Point { x: F64, y: F64 }

Point is Vector {
  fn plus(self, other: Point) -> Point { Point { x: @x + other.x, y: @y + other.y } }
  fn scaled(self, factor: F64) -> Point { Point { x: @x * factor, y: @y * factor } }
  fn length(self) -> F64 { (@x * @x + @y * @y).sqrt() }
}

pub data Pixels { count: F64 }

Pixels is Vector {
  fn plus(self, other: Pixels) -> Pixels { Pixels { count: @count + other.count } }
  fn scaled(self, factor: F64) -> Pixels { Pixels { count: (@count * factor).round() } }
  fn length(self) -> F64 { @count.abs() }
}

// A generic function's claims are proved, for all arguments, at each type that it's called with. So
// the `prove_` functions make every such call, and their order and values don't matter. A call
// that's left out of them isn't proved for all three vectors, and nothing warns of that.
pub fn prove_each_vector(number: F64, point: Point, pixels: Pixels, tuning: Tuning, now: Duration) {
  prove_vector(number, tuning, now)
  prove_vector(point, tuning, now)
  prove_vector(pixels, tuning, now)
}

fn prove_vector<V: Vector>(value: V, tuning: Tuning, now: Duration) {
  var plain = Spring.new(value, tuning, 0.5), cued = CuedSpring.new(plain)
  prove_spring_calls(edit plain, now)
  prove_cued_calls(edit cued, now)

  // These are this file's own generic claims.
  _ = a_snap_ends_at_rest(plain, now)
  _ = a_cued_snap_ends_at_rest(cued, now)
  _ = a_snapping_move_matches_its_twin(edit plain, :aim(value), now, now)
  a_cue_is_as_if_by_hand(edit plain, Cue { time: now, target: value })
}

fn prove_spring_calls<V: Vector>(edit spring: Spring<V>, now: Duration) {
  spring.set_target(spring.target, now)
  spring.set_tuning(spring.tuning, now)
  spring.set_state(spring.state_at(now), now)
}

fn prove_cued_calls<V: Vector>(edit spring: CuedSpring<V>, now: Duration) {
  spring.add_cue(Cue { time: now, target: spring.target_at(now) }, now)
  spring.cancel_cues(now)
  spring.set_target(spring.target_at(now), now)
  spring.set_tuning(spring.tuning_at(now), now)
  spring.set_state(spring.state_at(now), now)
  _ = (spring.waiting_at(now), spring.is_settled(now), spring.tolerance())
}

// ---- The path ----

// However many frames there are, and whenever they come, they leave the spring as it was.
pub fn frames_change_nothing(edit spring: Spring<F64>, frames: [Duration]) {
  claim identical(spring, old spring)

  target = spring.target
  for now in frames {
    spring.set_target(target, now)
    _ = spring.state_at(now)
  }
}

// Skipping a target that's the same never loses one that's different.
pub fn a_target_takes_effect(edit spring: Spring<F64>, target: F64, now: Duration) {
  claim if succeeds { spring.target == target }

  proof no_difference_means_equal(target, spring.target)
  spring.set_target(target, now)
}

pub fn a_new_target_carries_on(
  edit spring: Spring<F64>,
  target: F64,
  now: Duration,
  later: Duration,
) {
  claim if succeeds and target != old spring.target and later > now {
    carries_on(spring, (old spring).state_at(now), now, later)
  }

  proof no_difference_means_equal(target, spring.target)
  spring.set_target(target, now)
  proof follows_its_start(spring, later)
}

pub fn a_new_state_carries_on(
  edit spring: Spring<F64>,
  state: State<F64>,
  now: Duration,
  later: Duration,
) {
  claim if succeeds and later > now { carries_on(spring, state, now, later) }

  spring.set_state(state, now)
  proof follows_its_start(spring, later)
}

pub fn a_new_tuning_carries_on(
  edit spring: Spring<F64>,
  tuning: Tuning,
  now: Duration,
  later: Duration,
) {
  claim if succeeds and tuning != old spring.tuning and later > now {
    carries_on(spring, (old spring).state_at(now), now, later)
  }

  spring.set_tuning(tuning, now)
  proof follows_its_start(spring, later)
}

// The whole path after a change carries on from the state at that moment, and depends on nothing
// else but the target, the tuning and the time since. Only a spring that snaps ever stops short.
spec fn carries_on(spring: Spring<F64>, from: State<F64>, now: Duration, later: Duration) -> Bool {
  seconds = F64(later.micros() - now.micros()) / 1e6
  expected = carried_on(from, spring.target, spring.tuning, seconds)
  actual = spring.state_at(later) catch _ { return false }
  if spring.snaps and spring.is_settled(later) {
    identical(actual.position, spring.target) and actual.velocity == 0.0
  } else if spring.is_settled(if spring.snaps { later + 1us } else { later })
      and not ((expected.position - spring.target).abs() <= spring.tolerance) {
    identical(actual, State { ..expected, position: spring.target })
  } else {
    identical(actual, expected)
  }
}

// Where a mass is a while after it was in a state, given that `response` solves its equation.
spec fn carried_on(from: State<F64>, target: F64, tuning: Tuning, seconds: F64) -> State<F64> {
  response = tuning.response(seconds)
  offset = from.position - target
  State {
    position: target
      + (offset * response.offset_from_offset + from.velocity * response.offset_from_velocity),
    velocity: offset * response.velocity_from_offset
      + from.velocity * response.velocity_from_velocity,
  }
}

// ---- Settling ----

// This measures the distance for itself, and not by the package's helpers.
pub proof fn a_settled_number_stays_near(spring: Spring<F64>, now: Duration, later: Duration) {
  require spring.is_settled(now), now <= later

  claim spring.state_at(later) succeeds
  claim (spring.state_at(later).position - spring.target).abs() <= spring.tolerance

  subtracts(spring.state_at(later).position, spring.target)
}

pub proof fn no_report_predates_a_change(spring: Spring<F64>, now: Duration) {
  claim if spring.is_settled(now) { now >= spring.changed_at }
}

pub proof fn a_report_is_never_taken_back(spring: Spring<F64>, now: Duration, later: Duration) {
  require now <= later

  claim if spring.is_settled(now) { spring.is_settled(later) }
}

// ---- Snapping ----

fn a_snap_ends_at_rest<V: Vector>(spring: Spring<V>, now: Duration) -> State<V> {
  claim if spring.snaps and spring.is_settled(now) { succeeds and rests_on(result, spring.target) }

  spring.state_at(now)
}

fn a_cued_snap_ends_at_rest<V: Vector>(spring: CuedSpring<V>, now: Duration) -> State<V> {
  claim if spring.snaps() and spring.is_settled(now) {
    succeeds and rests_on(result, spring.target_at(now))
  }

  if spring.is_settled(now) {
    // The read comes from one plain spring, which has settled too, so the claim above applies.
    _ = a_snap_ends_at_rest(spring.spring_at(now), now)
  }

  spring.state_at(now)
}

spec fn rests_on<V: Vector>(state: State<V>, target: V) -> Bool {
  identical(state.position, target) and state.velocity.length() == 0.0
}

type Call<V: Vector> = aim(V) | retune(Tuning) | fling(State<V>)

// Changes a spring, and returns one that doesn't snap, making the same move from the same state.
fn a_snapping_move_matches_its_twin<V: Vector>(
  edit spring: Spring<V>,
  call: Call<V>,
  now: Duration,
  later: Duration,
) -> Spring<V> {
  claim if succeeds and is_snapping_move(old spring, spring, call) {
    settles_just_after(spring, result)
  }

  claim if succeeds
      and is_snapping_move(old spring, spring, call)
      and now <= later < end_of_time
      and not spring.is_settled(later) {
    identical(spring.state_at(later), result.state_at(later))
  }

  claim if succeeds
      and is_snapping_move(old spring, spring, call)
      and spring.settles_at is some(time) {
    is_a_short_step(spring.state_at(time - 1us).position, spring.target, spring.tolerance)
  }

  match call {
    :aim(target) => spring.set_target(target, now)
    :retune(tuning) => spring.set_tuning(tuning, now)
    :fling(state) => spring.set_state(state, now)
  }

  var twin = Spring.new(spring.target, spring.tuning, spring.tolerance)
  twin.set_state(spring.state_at(now), now)

  // The next step relies on this, and takes a long search without it.
  prove if is_snapping_move(old spring, spring, call) { settles_just_after(spring, twin) }

  // Just before the snap it reads as its twin does, which has settled by then.
  prove if is_snapping_move(old spring, spring, call) and spring.settles_at is some(time) {
    twin.is_settled(time - 1us)
      and identical(spring.state_at(time - 1us), twin.state_at(time - 1us))
  }

  twin
}

// Retuning a spring that has snapped starts no move, and `set_tuning` claims that it stays settled.
spec fn is_snapping_move<V: Vector>(before: Spring<V>, after: Spring<V>, call: Call<V>) -> Bool {
  before.snaps
    and not identical(before, after)
    and not (call is :retune(_) and before.is_settled(after.changed_at))
}

const end_of_time = Duration.from_seconds(Int.max_value())

spec fn settles_just_after<V: Vector>(snapping: Spring<V>, plain: Spring<V>) -> Bool {
  if plain.settles_at is some(time) and time < end_of_time {
    snapping.settles_at == time + 1us
  } else {
    snapping.settles_at is none
  }
}

spec fn is_a_short_step<V: Vector>(from: V, to: V, limit: F64) -> Bool {
  identical(from, to) or from.plus(to.scaled(-1.0)).length() <= limit
}

// ---- Cues ----

// A cue does to a spring just what its two calls do, made by hand at its time.
fn a_cue_is_as_if_by_hand<V: Vector>(edit spring: Spring<V>, cue: Cue<V>) {
  claim if succeeds { identical(spring, (old spring).after(cue)) }

  if cue.tuning is some(tuning) { spring.set_tuning(tuning, cue.time) }
  spring.set_target(cue.target, cue.time)
}

// ---- Accepting good numbers, and refusing bad ones ----

pub proof fn a_good_spring_is_made(position: F64, tuning: Tuning, tolerance: F64) {
  require is_ordinary(position), tuning.is_ordinary(), 1e-300 <= tolerance <= 1e300

  claim Spring.new(position, tuning, tolerance) succeeds

  no_difference_means_equal(position, position)
}

pub fn a_good_target_is_accepted(edit spring: Spring<F64>, target: F64, now: Duration) {
  spec before = old spring

  claim if can_change(before, now) and is_in_range(before.state_at(now), target) { succeeds }
  claim if not target.is_finite() { fails }

  proof no_difference_means_equal(target, target)
  spring.set_target(target, now)
}

pub fn a_good_state_is_accepted(edit spring: Spring<F64>, state: State<F64>, now: Duration) {
  claim if can_change(old spring, now) and is_in_range(state, old spring.target) { succeeds }
  claim if not (state.position.is_finite() and state.velocity.is_finite()) { fails }

  proof no_difference_means_equal(state.position, state.position)
  proof no_difference_means_equal(state.velocity, state.velocity)
  spring.set_state(state, now)
}

pub fn a_good_tuning_is_accepted(edit spring: Spring<F64>, tuning: Tuning, now: Duration) {
  spec before = old spring

  claim if can_change(before, now)
      and tuning.is_ordinary()
      and is_in_range(before.state_at(now), before.target) {
    succeeds
  }

  spring.set_tuning(tuning, now)
}

pub proof fn a_target_is_finite(spring: Spring<F64>) { claim spring.target.is_finite() }

// Far larger numbers are accepted too, but the prover can't follow a product beyond 1e60.
spec fn is_ordinary(x: F64) -> Bool { x.abs() <= 1e40 }

spec fn can_change(spring: Spring<F64>, now: Duration) -> Bool {
  spring.tuning.is_ordinary() and now >= spring.changed_at
}

spec fn is_in_range(state: State<F64>, target: F64) -> Bool {
  is_ordinary(state.position) and is_ordinary(state.velocity) and is_ordinary(target)
}

// ---- Cost ----

// The limit doesn't depend on the time, so a long jump has the same one as a short jump.
pub fn a_read_is_cheap(spring: Spring<F64>, now: Duration) -> State<F64> {
  claim cost.steps() <= 100
  claim never allocates

  spring.state_at(now)
}

pub fn a_move_is_cheap(edit spring: Spring<F64>, state: State<F64>, target: F64, now: Duration) {
  claim cost.steps() <= 200
  claim never allocates

  spring.set_state(state, now)
  spring.set_target(target, now)
}

// A spring with no cues is still a plain value, which can be copied and changed without allocating.
pub fn retuning_a_copy_is_cheap(spring: Spring<F64>, tuning: Tuning, now: Duration) -> Spring<F64> {
  claim cost.steps() <= 200
  claim never allocates

  var changed = copy spring
  changed.set_tuning(tuning, now)
  changed
}

pub fn a_cued_read_never_allocates(spring: CuedSpring<F64>, now: Duration) -> State<F64> {
  claim never allocates

  spring.state_at(now)
}

// Letting go of cues doesn't allocate, and nor does dropping the rest.
pub fn cancelling_never_allocates(edit spring: CuedSpring<F64>, now: Duration) {
  claim never allocates

  spring.cancel_cues(now)
}

// ---- Lemmas ----

proof fn follows_its_start(spring: Spring<F64>, later: Duration) {
  claim if later > spring.changed_at {
    carries_on(spring, spring.state_at(spring.changed_at), spring.changed_at, later)
  }

  if later <= spring.changed_at { return }
  subtracts(spring.state_at(spring.changed_at).position, spring.target)
  subtracts(spring.solution_at(later).position, spring.target)
}

// A spring subtracts by adding a negation.
proof fn subtracts(a: F64, b: F64) { claim identical(a + b * -1.0, a - b) }

// This is how `set_target` tells whether a number is the target that it already has.
proof fn no_difference_means_equal(a: F64, b: F64) {
  claim if (a + b * -1.0).abs() == 0.0 { a == b }
  claim if a.is_finite() { (a + a * -1.0).abs() == 0.0 }
}

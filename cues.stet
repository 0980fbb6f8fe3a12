// Springs whose moves are planned ahead.
//
// Beside each cue is the Spring that there would be if it and the cues before it were made by hand.
// So a read only has to find the last cue that's due, and any overflow is met when it's planned.

import ./springs { Spring, SpringError, State, Tuning, Vector }

// A move that's due from its time on. With no tuning, it keeps the one in force when it falls due.
pub data Cue<V: Vector> { time: Duration, target: V, tuning: Tuning? = none }

// This isn't a case of SpringError, since callers' matches on that would stop compiling.
pub data CueInThePast {}

CueInThePast is Shown {
  fn text(self) -> Text { "the cue is dated before the present" }
}

// A spring that takes cues. It's a type of its own because it owns memory, and callers rely on a
// Spring being a plain value that's copied without allocating.
pub type CuedSpring<V: Vector> {
  // The spring as of the last change, before any of the cues.
  start: Spring<V>,
  // In order of time, with no two at the same time.
  stages: Deque<Stage<V>>,
}

// A cue, and the spring from then until the next one.
type Stage<V: Vector> { cue: Cue<V>, spring: Spring<V> }

// Carries on from a spring, which may be moving, with no cues yet.
pub fn CuedSpring.new(take spring: Spring<V>) -> CuedSpring<V> {
  CuedSpring { start: spring, stages: Deque() }
}

pub fn CuedSpring.tolerance(self) -> F64 { @start.tolerance }

// The earliest time that the spring accepts. A cue only moves it once a call has let go of that
// cue.
pub fn CuedSpring.changed_at(self) -> Duration { @start.changed_at }

// Returns the position and velocity, given every cue that's due by then. Times can come in any
// order.
pub fn CuedSpring.state_at(self, now: Duration) -> State<V> fails SpringError {
  @spring_after(@count_due(now)).state_at(now)
}

pub fn CuedSpring.target_at(self, now: Duration) -> V fails SpringError {
  @check_time(now)
  @spring_after(@count_due(now)).target
}

pub fn CuedSpring.tuning_at(self, now: Duration) -> Tuning fails SpringError {
  @check_time(now)
  @spring_after(@count_due(now)).tuning
}

// Returns the cues that aren't due yet, in order of time.
pub fn CuedSpring.waiting_at(self, now: Duration) -> List<Cue<V>> fails SpringError {
  @check_time(now)
  @cues_from(@count_due(now))
}

// When it will report that it has settled, which is never before its last cue. It's none if it
// never will.
pub fn CuedSpring.settles_at(self) -> Duration? {
  last = @stages.last() else return @start.settles_at
  max(last.cue.time, try last.spring.settles_at)
}

// If this is true, no cue is waiting, and the position is within the tolerance of the target from
// `now` until the spring is disturbed.
pub fn CuedSpring.is_settled(self, now: Duration) -> Bool {
  @settles_at() is some(time) and now >= time
}

// Plans a move for `now` or later, in place of any waiting cue for the same time. The cues after it
// are planned again, so it's quickest to add them in order.
pub fn CuedSpring.add_cue(edit self, cue: Cue<V>, now: Duration) fails SpringError | CueInThePast {
  @check_time(now)
  if cue.time < now { fail CueInThePast {} }

  // A cue that's already due isn't replaced, even by one for the same time.
  kept = @count_due(max(now, cue.time - 1us))
  planned = plan(@spring_after(kept), [cue] + @cues_from(@count_due(cue.time)))

  while @stages.size > kept { @stages.pop_back() }
  for stage in take planned { @stages.push_back(stage) }
  @let_go(now)
}

// Drops every cue that's waiting at `now`. The value carries on to the target in force then.
pub fn CuedSpring.cancel_cues(edit self, now: Duration) fails SpringError {
  @check_time(now)
  due = @count_due(now)
  if due < @stages.size { self = CuedSpring.new(@spring_after(due)) }
}

// These three are as for a Spring. They come after the cues that are due by `now`, and the waiting
// ones take over from the new path.
pub fn CuedSpring.set_target(edit self, target: V, now: Duration) fails SpringError {
  @check_time(now)
  var spring = copy @spring_after(@count_due(now))
  if spring.has_target(target) { return }

  spring.set_target(target, now)
  @restart(spring, now)
}

pub fn CuedSpring.set_tuning(edit self, tuning: Tuning, now: Duration) fails SpringError {
  @check_time(now)
  var spring = copy @spring_after(@count_due(now))
  if tuning == spring.tuning { return }

  spring.set_tuning(tuning, now)
  @restart(spring, now)
}

pub fn CuedSpring.set_state(edit self, state: State<V>, now: Duration) fails SpringError {
  @check_time(now)
  var spring = copy @spring_after(@count_due(now))
  spring.set_state(state, now)
  @restart(spring, now)
}

// Starts again from a spring that was changed at `now`, with the cues that are waiting then.
fn CuedSpring.restart(edit self, take start: Spring<V>, now: Duration) fails SpringError {
  stages = Deque.of(plan(start, @cues_from(@count_due(now))))
  self = CuedSpring { start, stages }
}

fn CuedSpring.check_time(self, now: Duration) fails SpringError {
  if now < @changed_at() { fail :before_last_change }
}

// A time past the last cue takes one step, and any other takes a binary search.
fn CuedSpring.count_due(self, now: Duration) -> Size {
  if @stages.last() is some(last) and last.cue.time <= now { return @stages.size }

  var low = 0, high = @stages.size
  while low < high {
    middle = low + (high - low) / 2
    if @stages[middle].cue.time <= now { low = middle + 1 } else { high = middle }
  }

  low
}

// The spring once a number of cues have been made.
fn CuedSpring.spring_after(self, count: Size) -> read Spring<V> {
  require count <= @stages.size

  if count == 0 { @start } else { @stages[count - 1].spring }
}

fn CuedSpring.cues_from(self, first: Size) -> List<Cue<V>> {
  require first <= @stages.size

  List.filled_by(@stages.size - first, i => @stages[first + i].cue)
}

// Forgets the cues that are due, and keeps the spring that they led to.
fn CuedSpring.let_go(edit self, now: Duration) {
  due = @count_due(now)
  @start = @spring_after(due)
  for _ in 0..due { @stages.pop_front() }
}

// Makes each cue in turn, and fails if any of them would be refused.
fn plan<V: Vector>(from: Spring<V>, cues: [Cue<V>]) -> List<Stage<V>> fails SpringError {
  var spring = copy from, stages = List<Stage<V>>()
  for cue in cues {
    spring = spring.steered(cue.target, cue.tuning else spring.tuning, cue.time)
    stages.push(Stage { cue, spring })
  }

  stages
}

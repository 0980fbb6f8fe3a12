// Springs whose moves are planned ahead.
//
// Beside each cue is the Spring that there would be if it and the cues before it were made by hand.
// So a read only has to find the last cue that's due, and any overflow is met when it's planned.

part proofs/cues

import ./springs { Change, CueInThePast, Spring, SpringError, State, Tuning, Vector, is_negatable }

// A move that's due from its time on. With no tuning, it keeps the one in force when it falls due.
pub data Cue<V: Vector> { time: Duration, target: V, tuning: Tuning? = none }

internal inline fn Cue.change(self) -> Change<V> { Change { target: @target, tuning: @tuning } }

// A spring that takes cues. It's a type of its own because it owns memory, and callers rely on a
// Spring being a plain value that's copied without allocating.
pub type CuedSpring<V: Vector> {
  // The spring as of the last change, before any of the cues.
  start: Spring<V>,
  // This is later than the start's own if the last cue that was let go changed nothing.
  last_change: Duration,
  stages: Deque<Stage<V>>,
}
  claim @start.changed_at <= @last_change
  claim every stage in @stages.items() { @last_change < stage.cue.time }
  claim is_in_order(cues_of(@stages.items()))
  claim is_plan(@start, @stages.items())
  claim every pub method { @snaps() == (old self).snaps() }
  claim every pub method { @changed_at() >= (old self).changed_at() }

// A cue, and the spring from then until the next one.
type Stage<V: Vector> { cue: Cue<V>, spring: Spring<V> }

spec fn cues_of<V: Vector>(stages: [Stage<V>]) -> [Cue<V>] { stages.map(stage => stage.cue) }

spec fn is_in_order<V: Vector>(cues: [Cue<V>]) -> Bool {
  every j in 0..cues.size {
    every i in 0..j { cues[i].time < cues[j].time }
  }
}

// Each stage's spring is what its cue makes of the one before, so none is ever out of date.
spec fn is_plan<V: Vector>(start: Spring<V>, stages: [Stage<V>]) -> Bool {
  every i in 0..stages.size {
    follows(if i == 0 { start } else { stages[i - 1].spring }, stages[i])
  }
}

spec fn follows<V: Vector>(before: Spring<V>, stage: Stage<V>) -> Bool {
  made = before.after(stage.cue) catch _ { return false }
  identical(stage.spring, made)
}

// Up to and including a time, a changed spring reads as it did, wherever it can still be read.
spec fn keeps_path<V: Vector>(
  before: CuedSpring<V>,
  after: CuedSpring<V>,
  until: Duration,
) -> Bool {
  before.changed_at() <= after.changed_at() <= until and every time: Duration {
    if after.changed_at() <= time <= until {
      identical(after.state_at(time), before.state_at(time))
    }
  }
}

// The cues that were due at a call are out of any later call's reach, since the last change never
// moves back, and every call refuses a time before it.
spec fn secures_due_cues<V: Vector>(
  before: CuedSpring<V>,
  after: CuedSpring<V>,
  now: Duration,
) -> Bool {
  every i in 0..before.stages.size {
    if before.stages[i].cue.time <= now { before.stages[i].cue.time <= after.changed_at() }
  }
}

// Carries on from a spring, which may be moving, with no cues yet.
pub fn CuedSpring.new(take spring: Spring<V>) -> CuedSpring<V> {
  claim result.snaps() == (old spring).snaps

  CuedSpring { last_change: spring.changed_at, start: spring, stages: Deque() }
}

pub fn CuedSpring.tolerance(self) -> F64 { @start.tolerance }

pub fn CuedSpring.snaps(self) -> Bool { @start.snaps }

// The earliest time that the spring accepts. A cue only moves it once a call has let go of that
// cue, and then does so even if it changed nothing.
pub fn CuedSpring.changed_at(self) -> Duration { @last_change }

// Returns the position and velocity, given every cue that's due by then. Times can come in any
// order.
pub fn CuedSpring.state_at(self, now: Duration) -> State<V> fails SpringError {
  claim fails == (now < @changed_at())

  @spring_at(now).state_at(now)
}

pub fn CuedSpring.target_at(self, now: Duration) -> V fails SpringError { @spring_at(now).target }

pub fn CuedSpring.tuning_at(self, now: Duration) -> Tuning fails SpringError {
  @spring_at(now).tuning
}

// Returns the cues that aren't due yet, in order of time.
pub fn CuedSpring.waiting_at(self, now: Duration) -> List<Cue<V>> fails SpringError {
  @check_time(now)
  @cues_after(now)
}

// When it will report that it has settled, which is never before its last cue. It's none if it
// never will.
pub fn CuedSpring.settles_at(self) -> Duration? {
  last = @stages.last() else return max(@last_change, try @start.settles_at)
  max(last.cue.time, try last.spring.settles_at)
}

// If this is true, no cue is waiting, and the position is within the tolerance of the target from
// `now` until the spring is disturbed.
pub fn CuedSpring.is_settled(self, now: Duration) -> Bool {
  claim if result { now >= @changed_at() and @waiting_at(now).is_empty() }
  claim if result { @spring_at(now).is_settled(now) }

  proof cues_keep_snapping(self, @stages.size)
  @settles_at() is some(time) and now >= time
}

// Plans a move for `now` or later, in place of any waiting cue for the same time. The cues after it
// are planned again, so it's quickest to add them in order.
pub fn CuedSpring.add_cue(edit self, cue: Cue<V>, now: Duration) fails SpringError | CueInThePast {
  claim if succeeds { is_negatable(cue.target) }
  claim (fails :before_last_change) == (now < (old self).changed_at())
  claim (fails CueInThePast) == ((old self).changed_at() <= now and cue.time < now)
  claim if fails { identical(self, old self) }
  claim if succeeds { keeps_path(old self, self, until: cue.time) }
  claim if succeeds { @count_due(now) == 0 }
  claim if succeeds { secures_due_cues(old self, self, now) }
  claim if succeeds and cue.time == now { @changed_at() == now }

  @check_time(now)
  if cue.time < now { fail CueInThePast {} }

  if cue.time == now {
    // It comes after any cue that's already due, even one for the same time. Like those, it counts
    // as the last change even if it sets nothing new.
    @make(cue.change(), now)
    @last_change = now
  } else {
    @insert(cue)
    @let_go(now)
  }
}

// Drops every cue that's waiting at `now`. The value carries on to the target in force then.
pub fn CuedSpring.cancel_cues(edit self, now: Duration) fails SpringError {
  claim fails == (now < (old self).changed_at())
  claim if fails { identical(self, old self) }
  claim if succeeds { @count_due(now) == @stages.size }
  claim if succeeds { secures_due_cues(old self, self, now) }
  claim if succeeds and (old self).waiting_at(now).first() is some(first) {
    keeps_path(old self, self, until: first.time)
  }

  @check_time(now)
  @let_go(now)
  @stages = Deque()
}

// These three are as for a Spring. They come after the cues that are due by `now`, and let go of
// those even if they change nothing else. The waiting ones take over from the new path.
pub fn CuedSpring.set_target(edit self, target: V, now: Duration) fails SpringError {
  claim if succeeds { is_negatable(target) }
  claim if succeeds { identical(@state_at(now), (old self).state_at(now)) }
  claim if succeeds { secures_due_cues(old self, self, now) }
  claim (fails :before_last_change) == (now < (old self).changed_at())
  claim if fails { identical(self, old self) }

  @make(Change { target }, now)
}

pub fn CuedSpring.set_tuning(edit self, tuning: Tuning, now: Duration) fails SpringError {
  claim if @snaps() and (old self).is_settled(now) { @is_settled(now) }
  claim if succeeds { identical(@state_at(now), (old self).state_at(now)) }
  claim if succeeds { secures_due_cues(old self, self, now) }
  claim (fails :before_last_change) == (now < (old self).changed_at())
  claim if fails { identical(self, old self) }

  @make(Change { tuning }, now)
}

pub fn CuedSpring.set_state(edit self, state: State<V>, now: Duration) fails SpringError {
  claim if succeeds {
    is_negatable(state.position) and is_negatable(state.velocity)
  }

  claim if succeeds { identical(@state_at(now), state) }
  claim if succeeds { secures_due_cues(old self, self, now) }
  claim (fails :before_last_change) == (now < (old self).changed_at())
  claim if fails { identical(self, old self) }

  @make(Change { state }, now)
}

// Makes a change at the present, after the cues that are due, and lets go of those.
inline fn CuedSpring.make(edit self, change: Change<V>, now: Duration) fails SpringError {
  claim if succeeds { @changed_at() <= now and @count_due(now) == 0 }

  changed = @spring_at(now).try_change(change, now, (take start) => @restarted(start, now))
  self = changed else return @let_go(now)
}

// Starts again from a spring that was changed at `now`, with the cues that are waiting then.
fn CuedSpring.restarted(self, take start: Spring<V>, now: Duration) -> CuedSpring<V>
    fails SpringError {
  proved require start.changed_at <= now
  claim if succeeds {
    identical(result.start, old start) and result.changed_at() == now
  }

  claim if succeeds { result.count_due(now) == 0 }
  claim never fails :before_last_change

  stages = Deque.of(plan(start, @cues_after(now)))
  CuedSpring { start, last_change: now, stages }
}

// Puts a cue in its place, and plans the later ones again.
fn CuedSpring.insert(edit self, cue: Cue<V>) fails SpringError {
  proved require cue.time > @changed_at()
  claim if succeeds { keeps_path(old self, self, until: cue.time) }
  claim identical(@start, old @start) and @last_change == old @last_change
  claim if fails { identical(self, old self) }
  claim never fails :before_last_change

  kept = @count_due(cue.time - 1us)
  planned = plan(@spring_after(kept), [cue] + @cues_after(cue.time))
  cue.change().check_negatable()
  replace_tail(edit @stages, kept, planned)
  proof new_tail_keeps_path(old self, self, cue.time)
}

// Forgets the cues that are due, and keeps the spring that they led to.
fn CuedSpring.let_go(edit self, now: Duration) {
  spec before = old self

  claim identical(@start, before.spring_after(before.count_due(now)))
  claim identical(@stages.items(), before.stages.items()[before.count_due(now)..])
  claim before.changed_at() <= @changed_at() <= max(now, before.changed_at())
  claim secures_due_cues(before, self, now)
  claim @snaps() == before.snaps() and @settles_at() == before.settles_at()
  claim every time: Duration {
    if @changed_at() <= time { identical(@state_at(time), before.state_at(time)) }
  }

  due = @count_due(now)
  if due == 0 { return }

  @start = @stages[due - 1].spring
  @last_change = @stages[due - 1].cue.time
  for done in 0..due {
    invariant identical(@stages.items(), before.stages.items()[done..])

    @stages.pop_front()
  }

  proof rest_keeps_path(before, self, now)
}

fn CuedSpring.check_time(self, now: Duration) fails SpringError {
  if now < @changed_at() { fail :before_last_change }
}

// The spring that's in force at a time.
internal fn CuedSpring.spring_at(self, now: Duration) -> read Spring<V> fails SpringError {
  claim if succeeds { result.changed_at <= now and result.snaps == @snaps() }

  @check_time(now)
  proof cues_keep_snapping(self, @count_due(now))
  @spring_after(@count_due(now))
}

// The spring once a number of cues have been made.
fn CuedSpring.spring_after(self, count: Size) -> read Spring<V> {
  require count <= @stages.size

  if count == 0 { @start } else { @stages[count - 1].spring }
}

// A time past the last cue takes one step, and any other takes a binary search.
fn CuedSpring.count_due(self, now: Duration) -> Size {
  claim result <= @stages.size
  claim every i in 0..@stages.size { (i < result) == (@stages[i].cue.time <= now) }

  if @stages.last() is some(last) and last.cue.time <= now { return @stages.size }

  var low = 0, high = @stages.size
  while low < high {
    invariant low == 0 or @stages[low - 1].cue.time <= now
    invariant high == @stages.size or @stages[high].cue.time > now

    middle = low + (high - low) / 2
    if @stages[middle].cue.time <= now { low = middle + 1 } else { high = middle }
  }

  low
}

fn CuedSpring.cues_after(self, time: Duration) -> List<Cue<V>> {
  claim result.size == @stages.size - @count_due(time)
  claim every i in 0..result.size { identical(result[i], @stages[@count_due(time) + i].cue) }
  claim every cue in result { cue.time > time }
  claim is_in_order(result)

  due = @count_due(time)
  List.filled_by(@stages.size - due, i => @stages[due + i].cue)
}

// Makes each cue in turn, and fails if any of their motions could overflow.
fn plan<V: Vector>(from: Spring<V>, cues: [Cue<V>]) -> List<Stage<V>> fails SpringError {
  proved require is_in_order(cues), every cue in cues { cue.time > from.changed_at }
  claim if succeeds {
    is_plan(from, result) and is_in_order(cues_of(result)) and result.size == cues.size
  }

  claim if succeeds {
    every i in 0..cues.size { identical(result[i].cue, cues[i]) }
  }

  claim never fails :before_last_change

  var spring = copy from, stages = List<Stage<V>>()
  for at, cue in cues {
    invariant stages.size == at and is_plan(from, stages)
    invariant identical(spring, if at == 0 { from } else { stages[at - 1].spring })
    invariant every i in 0..at { identical(stages[i].cue, cues[i]) }

    spring = spring.after(cue)
    stages.push(Stage { cue, spring })
  }

  stages
}

fn replace_tail<V: Vector>(edit items: Deque<Stage<V>>, kept: Size, take tail: List<Stage<V>>) {
  proved require kept <= items.size
  claim identical(items.items(), (old items).items()[..kept] + old tail)

  while items.size > kept { items.pop_back() }

  for at, item in take tail {
    invariant identical(items.items(), (old items).items()[..kept] + (old tail)[..at])

    items.push_back(item)
  }
}

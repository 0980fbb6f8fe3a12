part of cues

// No cue alters whether a spring snaps.
proof fn cues_keep_snapping<V: Vector>(spring: CuedSpring<V>, count: Size) {
  require count <= spring.stages.size

  claim spring.spring_after(count).snaps == spring.snaps()

  if count > 0 { cues_keep_snapping(spring, count - 1) }
}

proof fn rest_keeps_path<V: Vector>(before: CuedSpring<V>, after: CuedSpring<V>, now: Duration) {
  spec due = before.count_due(now)

  require due > 0, after.changed_at() == before.stages[due - 1].cue.time
  require identical(after.start, before.spring_after(due))
  require identical(after.stages.items(), before.stages.items()[due..])

  claim every time: Duration {
    if after.changed_at() <= time { identical(after.state_at(time), before.state_at(time)) }
  }

  prove every time: Duration {
    if after.changed_at() <= time { identical(after.state_at(time), before.state_at(time)) }
  } by {
    spec count = before.count_due(time)
    prove count <= due
      or after.stages[count - due - 1].cue.time == before.stages[count - 1].cue.time
    prove count < due
      or count == before.stages.size
      or after.stages[count - due].cue.time == before.stages[count].cue.time
  }
}

// The stages before a time are the same, and the next one starts from where they lead at that time.
proof fn new_tail_keeps_path<V: Vector>(
  before: CuedSpring<V>,
  after: CuedSpring<V>,
  until: Duration,
) {
  spec kept = before.count_due(until - 1us)

  require after.changed_at() == before.changed_at(), before.changed_at() < until
  require identical(after.start, before.start)
  require kept < after.stages.size, after.stages[kept].cue.time == until
  require identical(after.stages.items()[..kept], before.stages.items()[..kept])

  claim keeps_path(before, after, until)

  prove every time: Duration {
    if before.changed_at() <= time <= until {
      identical(after.state_at(time), before.state_at(time))
    }
  } by {
    count_is(after, time - 1us, before.count_due(time - 1us))

    // Both springs' states come from the cues before that time, which they share.
    a_cue_starts_from_the_path(before, time)

    // That holds for the changed spring too, even at its new cue's time.
    a_cue_starts_from_the_path(after, time)
  }
}

// The state at a time depends only on the cues that are dated before it.
proof fn a_cue_starts_from_the_path<V: Vector>(spring: CuedSpring<V>, time: Duration) {
  require spring.changed_at() <= time

  claim identical(
    spring.state_at(time),
    spring.spring_after(spring.count_due(time - 1us)).state_at(time),
  )

  prove spring.count_due(time) <= spring.count_due(time - 1us) + 1
}

proof fn count_is<V: Vector>(spring: CuedSpring<V>, time: Duration, count: Size) {
  require count <= spring.stages.size
  require count == 0 or spring.stages[count - 1].cue.time <= time
  require count == spring.stages.size or spring.stages[count].cue.time > time

  claim spring.count_due(time) == count
}

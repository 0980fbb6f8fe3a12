# Reviews

## 2027-01-06, at 7c09c29

**No bug found.** Six known gaps could hurt a user, and are listed below for the owner.

### What was tried

The callers were in another project, and aren't committed.

- README.md's four examples, and the demo.
- 1,500 drawn lists of cues, cancels, targets, tunings and flings on points, with many ties in time, against a separate 70-digit model. Ratios went from 0 to 10,000, and to within 1e-15 of critical. Without snapping, the error was under 1e-13 of the motion's size, and no report of settling was early. With it, every settled read was exactly on the right target, at rest.
- 20,000 single moves, with and without snapping, at sizes from 1e-100 to 1e100. Reads agreed until the snap, settling was a microsecond later, and no last step was over the tolerance.
- 435,200 reads with constants, states and tolerances from 5e-324 to 1e307. None gave a NaN or an infinity, or was settled outside its tolerance. Changes at both ends of a `Duration`'s range work too.
- One program that doesn't snap, built before and after the ticket. Its 40 million reads gave the same digest in the same time.
- Vectors that are lists, integers and rounded floats, one spring following another, and a million cues in order (0.3 s).

### For the owner to decide

README.md, NOTES.md or the comment on `Vector` allows each of these, so none is counted as a bug. Unless it says otherwise, a spring has a period of 400 ms, a ratio of 1 and a tolerance of 0.5, and starts at rest at zero.

1. **Should a snapping spring that's changed on every frame ever report settling?** It's never settled at the moment of a change, so a loop that changes it and then asks `is_settled(now)` keeps drawing. Only NOTES.md mentions that rule.
   - Two springs rest at 100. A plain one is sent to 0, and every 16 ms the other is sent to where the first is. Both have settled at 768 ms, but if the follower snaps, that takes 45.12 s.
   - A spring is sent to 255, and its period is made a microsecond longer every 16 ms. It's settled on frame 37. If it snaps, it still isn't after 100,000 frames.
2. **May a vector that rounds have a target between its steps?** The comment on `Vector` says no, since `scaled(-1.0)` has to be exact. But README.md's advice on vectors leaves that out, and tests/snapping.tests gives its `Steps` a target of 7.3. With `Steps`, and no error:
   - Sent to 7.3 at 0 s and to 7 at 5 s, it's still at 7.3 at 10 s, even if it snaps.
   - Sent to 7.3 every 8 ms, which should change nothing after the first time, it's at 0.3 after 8 s.
   - With a target of 7.3 and a tolerance of 0.75, and placed at 4 with a velocity of 19, it reports settling at 205.49 ms. It's at 6.3 then, which is outside the tolerance.
3. **Should a type that's too narrow be refused?** A saturating `u8` fader at 200 that's sent to 0 stays at 200, and says that it has settled, even if it snaps. An `i16` that's sent to 1000 panics.
4. **Must whole numbers keep moving through changes?** README.md warns of a stall when the target moves on every frame, but a slow fade suffers from changes that are far apart too. An integer level on `from_fade(30m, 0.01)` has a cue every 30 s, to 254 and 255 in turn. After 30 minutes it's at 60, where a float is at 251.95.
5. **Should a snapping spring smooth a target that creeps?** This is NOTES.md's open question. At a high rate of updates, the creep can be fast. With a period of 10 s, and a target that rises by 0.13 every millisecond, it's at 130 after a second, where a plain spring is at 6.3. A faster ramp, of 0.2 every millisecond, is smoothed in full, and is only at 15.8 after 1.2 s.
6. **Do cues need to be quick to add out of order?** Adding 10,000 in reverse takes 6 to 8 s, and 20,000 take 26 to 34 s.

The ticket's "no sooner, and at most a millisecond later" holds for moves from the same state, and not for the same list of calls, since a snap alters where the next move starts. A spring that's sent to 255 at 0 s and to 254.7 at 600 ms settles at 600 ms, or at 663.9 ms if it snaps. With 255.24 in place of 254.7, it settles at 677.2 ms, or at 637.2 ms if it snaps. That seems to follow from what the ticket asks for.

## 2027-01-06, a second review, at 7b1e3e8

**No bug found.** Five more gaps could hurt a user, and are listed below for the owner.

### What was tried

This looked where the review above didn't: other targets, vectors that own memory, and calls whose times arrive out of order. The callers aren't committed.

- The package's tests pass as JavaScript and as Wasm. `stet release` passes, and so does a `must not panic` caller that wraps a `Vec3<F32>`.
- 600 drawn lists of 20 calls, from JavaScript and Wasm, against an 80-digit model. They had masses from 0.001 to 1,000, fades from a microsecond to hours, and clocks that start at Unix time or near 2^53, 2^59 and -2^60 microseconds. The two builds agreed exactly. Without snapping, the error was under 1e-10 of the motion's size, and no settled read was outside the tolerance. With it, every settled read was on its target, at rest.
- 200 lists of 500 calls, with refusals and with copies saved and restored. A sparse `Map` vector and a 512-channel array gave the same digests as an `F64`. With the `Map`, a million calls took no more memory than 10,000.
- Feeding cues behind 1,023 to 65,537 waiting ones takes about 0.5 µs a cue at most. Reads from 1 ms to 30,000 years ahead don't get steadily slower. The slowest took 140 ns, against 33 ns at the start, and came just as the decay underflows.
- A maximum norm with a NaN in either part, fades of a microsecond, and `F32` fades whose target changes on every frame. At 40 frames a second, a two-hour `F32` fade stays within 0.3 of an `F64`'s. At 1,000 it's 8 short of 254, which is gap 4 above in a milder form.

### For the owner to decide

None of these breaks a rule of SPEC.md, README.md or NOTES.md. The springs are as in the list above, and the numbers carry on from it.

7. **Should a call with a slightly old time undo a later one?** NOTES.md says that a cue or a target that's already in force doesn't move `changed_at`. So README.md's advice to pass `max(now, changed_at)` doesn't keep calls in order, and a move can be lost with no error.
   - A spring has a cue for 5 s to 255. It's also sent to 255 by hand at 5.005 s, and then its cues are cancelled at 4.995 s. At 10 s it's settled at 0, so the target that was set by hand is gone too. With 254 by hand, and that advice, it ends at 254.
   - A dark light has a blackout cue for 5 s, to 0. At 5 s it's given a cue for 60 s, and then it's sent to 255 at 4.99 s. At 10 s it's at 255. Without the cue for 60 s, the blackout still happens, and it's at 0.
8. **Should README.md warn that a slower tuning turns leftover speed into a large overshoot?** It's the true motion, but a lighting desk wouldn't expect it from a fade.
   - One cue at 1 s goes to 255 on `from_fade(1s, 0.01)`, and one at 2 s goes to 0 on `from_fade(10m, 0.01)`. The fade down rises to 682.7, and is above 255 until 269 s, even if the spring snaps.
   - A spring that doesn't snap is sent to 255, and has settled at 600 ms. Given only `from_fade(10m, 0.01)` then, it's at 356.1 at 90 s.
9. **Should a new spring's times be ones that JavaScript can hold?** Its `changed_at` and `settles_at` are -2^60 microseconds. A caller's `export fn` that returns either one builds with `--lib js` or `--lib wasm`, but the call throws `Aborted`: "The value isn't a Duration that a number of milliseconds can hold exactly." Python gets the value. The package exports nothing itself, so for now a caller has to clamp those times.
10. **Should a phone app be able to pass on every error?** `export fn check(period: Duration) fails TuningError { _ = Tuning.from_period(period) }` doesn't build for Swift, Kotlin, Python, Rust or Go. The error is `not-exportable`, for a type that's in a private module. `FadeError` and `CueInThePast` are the same, while `SpringError` works. A caller can catch them and fail with a type of its own.
11. **Does a change by hand need to be quick for a large vector with many cues?** README.md gives 3 ms with 10,000 waiting. For one vector of 512 channels, a single `set_target` takes 165 ms, which is several frames.

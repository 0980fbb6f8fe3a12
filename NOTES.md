# Notes

## Open questions about the spec
None.

## Rules that must always hold
1. My value is where a real mass on a damped spring would be, whether the spring bounces, eases in, or is a hair from critical damping, up to my vector's rounding at each change and read. The only departure is a snap that I asked for.
2. Changing the target or the tuning, by hand or by a cue, never makes my value jump or jerk: its position and velocity carry on from what they were.
3. How often I look, and when, never changes the path.
4. Looking a year ahead costs no more than looking a frame ahead.
5. Once I'm told that a spring has settled, it stays within my tolerance, and stays settled, until I disturb it, however my vector rounds. The real mass has settled by then too, and no cue is waiting.
6. A bad number, a bad time or a value that my vector can't negate exactly is refused, and a refusal leaves my spring and its cues as they were. I never get a NaN or an infinity back, and no read fails because of a cue.
7. A good number at a good time is accepted, unless it's so large that the motion could overflow, now or after a waiting cue.
8. A spring with cues takes exactly the path that it would take if I made each change by hand at its time, for any vector. So adding, replacing or cancelling a cue never changes the path up to that cue's time.
9. Once I've set, cued or cancelled anything, no later call can drop, or get in ahead of, a cue that the spring had at my call and that was due by then. A cue that's added afterward, by a call that's stamped earlier, waits like any other.
10. A spring that's fed cues all day doesn't grow, and one that takes no cues never allocates.
11. A spring snaps only if I asked for that when I made it, and no change or cue alters that. Until it settles, it moves just as one that doesn't snap would from the same state. It settles no sooner than that one, and at most a millisecond later, and is then exactly on its target, and at rest. The snap is never longer than my tolerance, and a move that never settles never snaps.

## Other rules

### Times and changes
- A new spring accepts any time, even a negative one, and has settled at all of them.
- `is_settled` is false, and doesn't fail, for a time before the last change.
- Two targets are the same if the vector's `length` of their difference is zero, and two tunings if they're `==`. Setting the same one moves `changed_at` only as far as the cues that it lets go of.
- `set_state` is always a change, even if it's given the state that the spring is in.

### Settling and snapping
- Damping may be zero. Such a spring reports settling only if its whole swing is well within the tolerance.
- When rounding makes a spring give its target in place of its position, its velocity is still the solution's. Only a snap stops it.
- A snapping spring that's retuned after it has snapped has that moment as both `changed_at` and `settles_at`. Any other change takes the snap's extra microsecond, even if `set_state` leaves the spring at rest on its target. If that microsecond is past the end of a `Duration`'s range, it never settles.
- A snapping spring snaps between cues, as it would by hand, though it doesn't report that it has settled while one is waiting.
- After a snap, a float's velocity is a plain zero, and never a negative one.

### Refusals
- A call fails with `:not_negatable` only if nothing else is wrong with it, not even an overflow at a waiting cue.
- If a cue is dated before its present, and that present is before the last change, the error is `:before_last_change`.
- Only the values that a caller gives have to negate exactly. A change carries on from any state that the spring reached by itself.
- A tolerance has to be finite and at least the smallest normal float, about 2.2e-308. Zero is refused.
- A tuning is refused if its natural frequency is outside about 1e-154 to 1e154 per second, or its damping per unit of mass is over about 1e154.

### Fades and cues
- If a fade's share is under about 1e-298, even less than that may be left at the fade time, since the solution underflows.
- A cue's target and tuning take effect together, so only the motion with both is checked for overflow.
- A cue for the target and the tuning that are in force when it falls due doesn't restart the motion. It still waits, and keeps the spring from being settled until its time.
- A cue that's dated at the present comes after one that's due at that same time, and doesn't replace it.
- A cue that replaces another replaces all of it, so the old one's tuning is gone too.

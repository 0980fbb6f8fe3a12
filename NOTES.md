# Notes

## Open questions about the spec
- **What is a spring's state before its last change?** The spec says "whatever time the caller passes in", and also that a spring follows one path. A spring keeps no history, and running its present motion backward would give a path that it never took. So it refuses a time before its last change, whether to read or to change it. Any other time is accepted, in any order.
- **Does the tolerance cover velocity too?** It's taken to be a distance from the target, and nothing else.
- **Do whole numbers have to follow a target that keeps changing?** A spring keeps its state in the caller's type, so each change rounds it. On a 400 ms spring at 120 frames a second, a pixel value whose target flips between 8 and 9 never leaves 0. Nor does a 60 s fader at 43 frames a second whose target flips between 254 and 255. An `F32` on a ten-minute spring with such a change every millisecond is still 0.6 short after 50 minutes. README.md advises floats. The alternative is to ask the caller for a finer type to keep the state in.
- **Should a type that's too narrow be refused?** It's taken not to be a vector, and README.md warns of it, but nothing checks. A saturating `u8` fader at 200 ignores a target of 0, and jumps to 250 when it's given 50. An `i16` that's sent 1000 pixels on a 400 ms spring panics in the overflow check. A new error could refuse most unsigned values, but to know a type's range would take a fourth function on `Vector`.

## Rules that must always hold
1. My value is where a real mass on a damped spring would be, whether the spring bounces, eases in, or is a hair from critical damping, up to my vector's rounding at each change and read.
2. Changing the target never makes my value jump or jerk: its position and velocity carry on from what they were.
3. How often I look, and when, never changes the path.
4. Looking a year ahead costs no more than looking a frame ahead.
5. Once I'm told that a spring has settled, it stays within my tolerance, and stays settled, until I disturb it, however my vector rounds. The real mass has settled by then too.
6. A bad number or time is refused, and leaves my spring as it was. I never get a NaN or an infinity back.
7. A good number at a good time is accepted, unless it's so large that the motion could overflow.

## Other rules
- A new spring accepts any time, even a negative one, and has settled at all of them.
- `is_settled` is false, and doesn't fail, for a time before the last change.
- Setting the target that a spring already has isn't a change, so it doesn't move `changed_at`. Two targets are the same if the vector's `length` of their difference is zero.
- `set_state` is always a change, even if it's given the state that the spring is in.
- When a settled spring's position is replaced by its target, its velocity is still the solution's.
- Damping may be zero. Such a spring reports settling only if its whole swing is well within the tolerance.
- A tolerance has to be finite and at least the smallest normal float, about 2.2e-308. Zero is refused.
- A tuning is refused if its natural frequency is outside about 1e-154 to 1e154 per second, or its damping per unit of mass is over about 1e154.

// Times long cue lists. The limits leave room for a busy machine, and are still far below what it
// would take to visit every cue on each call.
import springs { Cue, CuedSpring, Spring, Tuning }

const many = 10_000

fn cue(number: Int) -> Cue<F64> { Cue { time: number * 500ms, target: F64(number % 2 * 255) } }

fn with_cues(count: Int) -> CuedSpring<F64> {
  var spring = CuedSpring.new(Spring.new(0.0, Tuning.from_period(1s), 0.5))
  for number in 1..=count { spring.add_cue(cue(number), 0s) }
  spring
}

fn best_time<E>(work: fn() fails E) -> Duration fails E {
  var best = 1h
  for _ in 0..5 {
    started = Clock.monotonic()
    work()
    best = min(best, Clock.monotonic() - started)
  }

  best
}

fn time_to_read(count: Int, past: Int) -> Duration {
  spring = with_cues(count)
  best_time(() => {
    for i in 0..many {
      position = spring.state_at(past * 500ms + i * 1us).position
      if not (0.0 <= position <= 255.0) { panic("the fader is at {position}") }
    }
  })
}

fn is_under(name: Str, time: Duration, limit: Duration) -> Bool {
  Console.print("{name}: {time}, against a limit of {limit}")
  time < limit
}

fn main() -> u8 {
  adding = best_time(() => { _ = with_cues(many) })

  // Each of these cues lets go of one, with 10,000 waiting behind it.
  feeding = best_time(() => {
    var spring = with_cues(many)
    for number in 1..=many { spring.add_cue(cue(many + number), number * 500ms) }
  })

  few = time_to_read(4, past: 2)
  results = [
    is_under("adding", adding, 250ms),
    is_under("feeding", feeding, 500ms),
    is_under("reading past them", time_to_read(many, past: many), few * 20),
    is_under("reading halfway", time_to_read(many, past: many / 2), few * 20),
  ]

  if results.has(false) { 1 } else { 0 }
}

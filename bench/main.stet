// Times a read after jumps of different lengths, a change of target, and springs with cues.
import random
import springs { Cue, CuedSpring, Spring, Tuning }
import extra/timing

const jumps = [("a frame", 16ms), ("a second", 1s), ("an hour", 1h), ("a century", 24h * 36_525)]
const dampings = [("undamped", 0.0), ("underdamped", 8.0), ("critical", 20.0), ("overdamped", 50.0)]

fn moving_spring(damping: F64) -> Spring<F64> {
  var spring = Spring.new(0.0, Tuning.new(100.0, damping), tolerance: 0.5)
  spring.set_target(255.0, 0s)
  spring
}

fn times_around(jump: Duration) -> timing.Inputs<Duration> {
  timing.inputs(List.filled_by(64, i => jump + i * 100us))
}

fn with_cues(count: Int) -> CuedSpring<F64> {
  var spring = CuedSpring.new(moving_spring(20.0))
  for i in 1..=count {
    spring.add_cue(Cue { time: i * 500ms, target: F64(i % 2 * 255) }, 0s)
  }

  spring
}

// Enough times, scattered over all of the cues, that the processor can't learn the searches.
fn times_among(cues: Int) -> timing.Inputs<Duration> {
  var rng = random.new(1)
  timing.inputs(List.filled_by(1 << 16, _ => rng.below(cues * 500) * 1ms))
}

fn main() {
  moving = dampings.map(((name, damping)) => (name, moving_spring(damping)))
  reads = jumps.map(((name, jump)) => (name, times_around(jump)))
  frames = times_around(16ms)
  shows = [4, 10_000].map(count => {
    (
      count,
      with_cues(count),
      times_around(count * 500ms),
      times_around(count * 250ms),
      times_among(count),
    )
  })

  many = timing.inputs([10_000])

  report = timing.run(timing.Options { time_per_case: 100ms }, (edit bench) => {
    for (regime, spring) in moving {
      for (jump, times) in reads {
        bench.time("{regime}: read after {jump}", times, now => spring.state_at(now))
      }

      bench.time("{regime}: new target", frames, now => {
        var changed = copy spring
        changed.set_target(100.0, now)
        (changed.settles_at, changed.state_at(now))
      })
    }

    for (count, spring, past, halfway, scattered) in shows {
      bench.time("{count} cues: read past them", past, now => spring.state_at(now))
      bench.time("{count} cues: read halfway", halfway, now => spring.state_at(now))
      bench.time("{count} cues: read anywhere", scattered, now => spring.state_at(now))
    }

    bench.time("add 10000 cues in order", many, count => with_cues(count).settles_at())
  })

  Console.print(report.text())
}

// Times a read after jumps of different lengths, and a change of target.
import springs { Spring, Tuning }
import extra/timing

const jumps = [("a frame", 16ms), ("a second", 1s), ("an hour", 1h), ("a century", 24h * 36_525)]
const dampings = [("undamped", 0.0), ("underdamped", 8.0), ("critical", 20.0), ("overdamped", 50.0)]

fn moving_spring(damping: F64) -> Spring<F64> {
  var spring = Spring.new(0.0, Tuning.new(100.0, damping), tolerance: 0.5)
  spring.set_target(255.0, 0s)
  spring
}

fn times_around(jump: Duration) -> timing.Inputs<Duration> {
  timing.inputs(List.filled_by(64, i => jump + i * 100us))
}

fn main() {
  moving = dampings.map(((name, damping)) => (name, moving_spring(damping)))
  reads = jumps.map(((name, jump)) => (name, times_around(jump)))
  frames = times_around(16ms)

  report = timing.run(timing.Options { time_per_case: 100ms }, (edit bench) => {
    for (regime, spring) in moving {
      for (jump, times) in reads {
        bench.time("{regime}: read after {jump}", times, now => spring.state_at(now))
      }

      bench.time("{regime}: new target", frames, now => {
        var changed = copy spring
        changed.set_target(100.0, now)
        (changed.settles_at, changed.state_at(now))
      })
    }
  })

  Console.print(report.text())
}

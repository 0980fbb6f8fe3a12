// A caller that passes each of the package's errors on to another language.
import springs {
  Cue, CueInThePast, CuedSpring, FadeError, Spring, SpringError, Tuning, TuningError,
}

fn tuning() -> Tuning {
  Tuning.from_period(400ms) catch _ { panic("the period is positive") }
}

export fn zero_tolerance() fails SpringError { _ = Spring.new(0.0, tuning(), 0.0) }

export fn zero_period() fails TuningError { _ = Tuning.from_period(0s) }

export fn zero_fade_time() fails FadeError { _ = Tuning.from_fade(0s, 0.01) }

export fn late_cue() fails SpringError | CueInThePast {
  var light = CuedSpring.new(Spring.new(0.0, tuning(), 0.5))
  light.add_cue(Cue { time: 1s, target: 255.0 }, now: 2s)
}

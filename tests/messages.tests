// What a user reads when an app shows one of the errors.
import springs { Cue, CuedSpring, Tuning }
import ./helpers { everyday }

fn message<E: Shown>(call: fn() fails E) -> Text {
  call() catch error { return "{error}" }
  panic("the call was accepted")
}

test "an early read and a cue in the past each say which time is wrong" {
  var spring = CuedSpring.new(everyday(0.0))
  spring.set_target(255.0, 0s)
  expect message(() => { _ = spring.state_at(-1s) })
    == "the time is before the spring's last change"
  expect message(() => spring.add_cue(Cue { time: 1s, target: 0.0 }, 2s))
    == "the cue is dated before the present"
}

test "a period and a fade time of zero each say what they have to be" {
  expect message(() => { _ = Tuning.from_period(0s) }) == "a spring's period must be more than zero"
  expect message(() => { _ = Tuning.from_fade(0s, 0.01) }) == "a fade's time must be more than zero"
}

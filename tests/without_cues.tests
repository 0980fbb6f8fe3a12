// What programs that use no cues rely on. These would stop compiling if it changed.
import springs { Spring, SpringError, Tuning, TuningError }

fn pair<T: Plain>(value: T) -> [T; 2] { [value, value] }

test "a spring is a plain value" {
  both = pair(Spring.new(3.0, Tuning.from_period(1s), 0.5))
  expect both[1].target == 3.0
}

test "a match on the errors needs no arms for fades or cues" (
  of_spring: SpringError,
  of_tuning: TuningError,
) {
  match of_spring {
    :before_last_change | :not_finite | :bad_tolerance | :not_negatable => {}
  }

  match of_tuning {
    :bad_stiffness | :bad_damping | :bad_mass | :bad_period | :out_of_range => {}
  }
}

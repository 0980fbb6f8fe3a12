import ../springs { Cue, CuedSpring, Spring, State, Tuning, Vector }

pub data Point { x: F64, y: F64 }

pub Point is Vector {
  fn plus(self, other: Point) -> Point { Point { x: @x + other.x, y: @y + other.y } }
  fn scaled(self, factor: F64) -> Point { Point { x: @x * factor, y: @y * factor } }
  fn length(self) -> F64 { @x.hypot(@y) }
}

pub const origin = Point { x: 0.0, y: 0.0 }

pub fn distance(a: Point, b: Point) -> F64 { (a.x - b.x).hypot(a.y - b.y) }

// A vector with coarser rounding and a smaller range than the spring's own.
pub data Level { value: F32 }

pub Level is Vector {
  fn plus(self, other: Level) -> Level { Level { value: @value + other.value } }
  fn scaled(self, factor: F64) -> Level { Level { value: @value * F32(factor) } }
  fn length(self) -> F64 { F64(@value.abs()) }
}

// A vector of whole pixels, whose rounding doesn't shrink as its values do.
pub data Pixels { x: Int, y: Int = 0 }

pub Pixels is Vector {
  fn plus(self, other: Pixels) -> Pixels { Pixels { x: @x + other.x, y: @y + other.y } }

  fn scaled(self, factor: F64) -> Pixels {
    Pixels { x: Int((F64(@x) * factor).round()), y: Int((F64(@y) * factor).round()) }
  }

  fn length(self) -> F64 { F64(@x).hypot(F64(@y)) }
}

// It rounds its products, but can be given any float.
pub data Steps { count: F64 }

pub Steps is Vector {
  fn plus(self, other: Steps) -> Steps { Steps { count: @count + other.count } }
  fn scaled(self, factor: F64) -> Steps { Steps { count: (@count * factor).round() } }
  fn length(self) -> F64 { @count.abs() }
}

// A point for a test to generate. There are few, so that a target is sometimes set twice.
pub type Coordinate = Int where -2 <= it <= 2
pub data Spot { x: Coordinate, y: Coordinate }

pub fn Spot.point(self) -> Point { Point { x: 33.3 * F64(@x), y: 0.7 * F64(@y) } }

// A target, and how long it is until the next one.
pub data Move { target: Spot, wait_ms: u8 }
pub type Moves = List<Move> where it.size <= 12

pub const stiffness = 100.0

pub table Feel | damping: F64 {
  undamped     | 0.0
  ringing      | 0.5
  bouncy       | 8.0
  firm         | 18.0
  barely_under | 19.999999999999996
  critical     | 20.0
  barely_over  | 20.000000000000004
  soft         | 22.0
  sluggish     | 150.0
}

pub fn Feel.tuning(self) -> Tuning { Tuning.new(stiffness, @damping) }

// The spring that most figures are given for. It's at rest, with a tolerance of 0.5.
pub fn everyday<V: Vector>(
  position: V,
  period: Duration = 400ms,
  damping_ratio: F64 = 1.0,
  snaps: Bool = false,
) -> Spring<V> {
  Spring.new(position, Tuning.from_period(period, damping_ratio), 0.5, snaps)
}

pub fn fade_up() -> Cue<F64> {
  Cue { time: 2s, target: 255.0, tuning: Tuning.from_fade(3s, 0.01) }
}

pub const blackout = Cue { time: 4s, target: 0.0 }

// A light that fades up from 2 s, and is blacked out at 4 s.
pub fn the_show() -> CuedSpring<F64> {
  var show = CuedSpring.new(everyday(0.0, period: 1s))
  show.add_cue(blackout, 0s)
  show.add_cue(fade_up(), 0s)
  show
}

// Unwraps the `settles_at` of a spring that has to settle.
pub fn time_of(settles_at: Duration?) -> Duration {
  settles_at else panic("the spring never settles")
}

// Reads a spring, and expects that `state_at` didn't have to correct the solution. That correction
// would otherwise hide a report of settling that comes too early.
pub fn uncorrected<V: Vector + Equal>(spring: Spring<V>, now: Duration) -> State<V> {
  state = spring.state_at(now)
  if now > spring.changed_at { expect state == spring.solution_at(now) }
  state
}

// Compares a number with a figure that's given to four decimal places.
pub fn rounds_to(x: F64, figure: F64) -> Bool { x.is_near(figure, 0.00005) }

pub fn is_at(spring: CuedSpring<F64>, now: Duration, figure: F64) -> Bool {
  rounds_to(spring.state_at(now).position, figure)
}

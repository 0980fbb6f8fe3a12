// Slides a phone's panel open on three differently tuned springs, and draws where each one goes.
import springs { Spring, State, Tuning, Vector }

data Point { x: F64, y: F64 }

// These three functions are all that a spring needs of a type.
Point is Vector {
  fn plus(self, other: Point) -> Point { Point { x: @x + other.x, y: @y + other.y } }
  fn scaled(self, factor: F64) -> Point { Point { x: @x * factor, y: @y * factor } }
  fn length(self) -> F64 { @x.hypot(@y) }
}

const closed = Point { x: 0.0, y: 0.0 }
const open = Point { x: 300.0, y: 40.0 }

table Style  | damping_ratio: F64 {
  bouncy     | 0.4
  critical   | 1.0
  overdamped | 1.6
}

const frame = 40ms
const lane_width = 26

fn main() {
  var panels = Style.all.map(style => {
    Spring.new(closed, Tuning.from_period(400ms, style.damping_ratio), tolerance: 0.5)
  })

  Console.print("o is the panel, | is its target, and # is a panel that has settled.\n")
  print_row("ms", Style.all.map(style => style.name.pad_end(lane_width)))

  var now = 0s
  loop {
    for edit panel in panels { handle_touch(edit panel, now) }
    print_row("{now.ms()}", panels.map(panel => lane(panel, now)))

    // An app would stop asking for frames here.
    if panels.all(panel => panel.is_settled(now)) { break }
    now += frame
  }
}

// The user opens the panel, thinks better of it on the way, and then flicks it open after all.
fn handle_touch(edit panel: Spring<Point>, now: Duration) {
  if now == 0s { panel.set_target(open, now) }
  if now == 160ms { panel.set_target(closed, now) }
  if now == 560ms {
    position = panel.state_at(now).position
    panel.set_state(State { position, velocity: Point { x: 2500.0, y: 0.0 } }, now)
    panel.set_target(open, now)
  }
}

fn lane(panel: Spring<Point>, now: Duration) -> Text {
  var cells = List.filled(lane_width, u8(' '))
  cells[column(panel.target)] = '|'
  cells[column(panel.state_at(now).position)] = if panel.is_settled(now) { '#' } else { 'o' }
  cells.utf8_lossy()
}

fn column(point: Point) -> Int {
  (5.0 + point.x / 20.0).round().to_int_clamped(0, lane_width - 1)
}

fn print_row(time: Str, lanes: [Text]) {
  Console.print("{time.pad_start(4)}  {lanes.join("").trim_end()}")
}

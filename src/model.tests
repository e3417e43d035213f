// Compares the whole command with a slow model of SPEC.md, which calls none of the program's code.
// The model counts distance in ticks of 0.01 mile, and readings in whole inches.
import server/scenarios { run_command }
import ./main

const spacing = 2
const twist_length = 3

table Step | ticks: Int {
  on_time  | 2
  early    | 1
  late     | 3
  dropped  | 4
}

type Offset = Int where -3 <= it <= 3

// A gauge is an offset from the nominal one.
data Drawn { step: Step, gauge: Offset?, cant: Offset? }
data Point { tick: Int, gauge: Offset?, cant: Offset? }

const limits_file = """
  check,length_ft,over_in,speed_mph
  wide_gauge,,2,10
  wide_gauge,,1,40
  narrow_gauge,,1,25
  cant,,2,30
  twist,158.4,1,50
  twist,158.4,3,5
  """

table Kind | title: Str       | behind: Int {
  wide     | "wide gauge"     | 0
  narrow   | "narrow gauge"   | 0
  cant     | "cant"           | 0
  twist    | "158.4 ft twist" | 3
}

// Deviations are in sixths of an inch, which makes the cant between two samples a whole number.
fn speed_for(kind: Kind, sixths: Int) -> Int? {
  match kind {
    :wide if sixths > 12 => 10
    :wide if sixths > 6 => 40
    :narrow if sixths > 6 => 25
    :cant if sixths > 12 => 30
    :twist if sixths > 18 => 5
    :twist if sixths > 6 => 50
    else => none
  }
}

fn is_gap(before: Point, after: Point) -> Bool { after.tick - before.tick >= 2 * spacing }

// The cant at a tick, if it was measured there or close by on both sides.
fn cant_at(points: [Point], tick: Int) -> Int? {
  before = try points.last_where(point => point.tick <= tick)
  after = try points.first_where(point => point.tick >= tick)
  if is_gap(before, after) { return none }
  low = 6 * (try before.cant)
  high = 6 * (try after.cant)
  if before.tick == after.tick { return low }
  low + (high - low) * (tick - before.tick) / (after.tick - before.tick)
}

fn deviation(points: [Point], point: Point, kind: Kind) -> Int? {
  match kind {
    :wide => 6 * (try point.gauge)
    :narrow => -6 * (try point.gauge)
    :cant => 6 * (try point.cant).abs()
    :twist => {
      for tick in point.tick - twist_length..point.tick { _ = try cant_at(points, tick) }
      (6 * (try point.cant) - (try cant_at(points, point.tick - twist_length))).abs()
    }
  }
}

data Found { kind: Kind, from: Int, to: Int, worst: Point, sixths: Int, speed: Int }

fn model_defects(points: [Point]) -> List<Found> {
  var all = List<Found>()
  for kind in Kind.all {
    for at, point in points {
      sixths = deviation(points, point, kind) else continue
      speed = speed_for(kind, sixths) else continue
      var found = Found {
        kind,
        from: point.tick - kind.behind,
        to: point.tick,
        worst: point,
        sixths,
        speed,
      }

      if all.last() is some(last)
          and last.kind == kind
          and last.to == points[at - 1].tick
          and not is_gap(points[at - 1], point) {
        found = Found {
          ..if sixths > last.sixths { found } else { last },
          from: last.from,
          to: point.tick,
        }

        _ = all.pop()
      }

      all.push(found)
    }
  }

  all.sorted_by(found => found.from)
}

// Going up from 0 on A, or down from 500.1 on C, the car meets a repeat and then a skip.
fn line_file(is_up: Bool) -> Str {
  if is_up {
    "section,from_mp,to_mp\nA,0,0.1\nB,0.05,0.12\nC,5,1000"
  } else {
    "section,from_mp,to_mp\nA,0,400\nB,499.98,500.05\nC,500,500.1"
  }
}

fn place(tick: Int, is_up: Bool) -> Text {
  (hundredths, section) = match (is_up, tick) {
    (true, 0..=9) => (tick, "A")
    (true, 10..=16) => (5 + tick - 10, "B")
    (true, _) => (500 + tick - 17, "C")
    (false, 0..=9) => (50010 - tick, "C")
    (false, 10..=16) => (50005 - (tick - 10), "B")
    (false, _) => (40000 - (tick - 17), "A")
  }

  "{hundredths / 100}.{(hundredths % 100).zero_pad(2)}00 {section}"
}

fn feet(ticks: Int) -> Text {
  "{ticks * 528 / 10}.{ticks * 528 % 10}".without_trailing_zeros()
}

fn stretch(from: Int, to: Int, is_up: Bool) -> Text {
  "{place(from, is_up)} {place(to, is_up)} {feet(from)} {feet(to - from)} ft"
}

fn defect_row(found: Found, is_up: Bool) -> Text {
  worst = match found.kind {
    :wide | :narrow => "{56 + (found.worst.gauge else panic("it was measured"))}"
    :cant => "{found.worst.cant else panic("it was measured")}"
    :twist => "{found.sixths / 6}{["", ".1667", ".3334", ".5", ".6667", ".8334"][found.sixths % 6]}"
  }

  "{stretch(found.from, found.to, is_up)} {found.kind.title} {worst} in "
    + "{place(found.worst.tick, is_up)} {found.speed} mph"
}

// Looks at each tick, and halfway between each two, and groups those that have the same speed.
fn speed_rows(all: [Found], last_tick: Int, is_up: Bool) -> List<Text> {
  speeds = List.filled_by(2 * last_tick + 1, half => {
    (
      half,
      all.filter(found => 2 * found.from <= half <= 2 * found.to).map(found => found.speed).min(),
    )
  })

  speeds.chunks_by(pair => pair.1).filter_map(same => {
    "{stretch(same[0].0 / 2, (same[same.size - 1].0 + 1) / 2, is_up)} {try same[0].1} mph"
  })
}

// What lies between each two readings that follow each other, and beyond the outer ones.
fn holes(points: [Point], has_data: fn(Point) -> Bool) -> List<(Int, Int)> {
  var found = List<(Int, Int)>()
  edges =
    points.filter(point => has_data(point) or point == points.first() or point == points.last())
  if points.size == 1 and not has_data(points[0]) { found.push((0, 0)) }
  for k in 1..edges.size {
    between = points.filter(point => edges[k - 1].tick <= point.tick <= edges[k].tick)
    if not between.all(point => has_data(point)) or is_gap(edges[k - 1], edges[k]) {
      found.push((edges[k - 1].tick, edges[k].tick))
    }
  }

  found
}

fn unmeasured_rows(points: [Point], is_up: Bool) -> List<Text> {
  var missing = Map<(Int, Int), List<Text>>()
  for hole in holes(points, point => point.gauge is not none) {
    missing.get_or_insert(hole, []).push("gauge")
  }

  for hole in holes(points, point => point.cant is not none) {
    missing.get_or_insert(hole, []).push("cant, twist")
  }

  ticks = List.filled_by(points[points.size - 1].tick + 1, tick => tick)
  for same in ticks.chunks_by(tick => cant_at(points, tick) is not none) {
    if cant_at(points, same[0]) is not none and same.size <= twist_length {
      missing.get_or_insert((same[0], same[same.size - 1]), []).push(Kind.twist.title)
    }
  }

  missing.keys().sorted().map(span => "{stretch(span.0, span.1, is_up)} {missing[span].join(", ")}")
}

// The rows of one of the report's tables, with single spaces.
fn rows_of(report: Str, title: Str) -> List<Text> {
  for part in report.split_text("\n\n") {
    if part.starts_with(title) {
      lines = part.lines()
      return lines[min(2, lines.size)..].map(line => line.words().list().join(" "))
    }
  }

  panic("the report has every table")
}

fn cell(inches: Int?) -> Text {
  if inches is some(known) { "{known}" } else { "" }
}

test "the report matches the model" (first: Drawn, others: List<Drawn>, is_up: Bool)
    with scenarios {
  var points: List<Point> = [Point { tick: 0, gauge: first.gauge, cant: first.cant }]
  for drawn in others {
    tick = points[points.size - 1].tick + drawn.step.ticks
    points.push(Point { tick, gauge: drawn.gauge, cant: drawn.cant })
  }

  rows = points.map(
    point => "{feet(point.tick)},{cell(point.gauge.map(by => 56 + by))},{cell(point.cant)}\n"
  )
  survey_file = "distance_ft,gauge_in,cant_in\n{rows.join("")}"
  files = [("s", survey_file.bytes), ("l", limits_file.bytes), ("m", line_file(is_up).bytes)]
  start = if is_up { "--start 0 --direction up" } else { "--start 500.1 --direction down" }
  scenarios.run(main.main, autostart: false, files: files, () => {
    outcome = run_command("s --limits l --mileposts m --gauge 56 --spacing {feet(spacing)} {start}")
    expect outcome.exit_code == 0

    all = model_defects(points)
    last_tick = points[points.size - 1].tick
    expect rows_of(outcome.stdout, "DEFECTS") == all.map(found => defect_row(found, is_up))
    expect rows_of(outcome.stdout, "SPEED LIMITS") == speed_rows(all, last_tick, is_up)
    expect rows_of(outcome.stdout, "UNMEASURED") == unmeasured_rows(points, is_up)
  })
}

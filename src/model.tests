// Compares the whole command with a slow model of SPEC.md, which calls none of the program's code.
// The model counts distance in ticks of 0.01 mile, and readings in whole inches.
import random
import server/scenarios { run_command, write_file }
import ./main

const spacing = 2

// Deviations are in sixths of 0.0001 in, which makes the cant between two samples a whole number.
const inch = 60_000

table Step | ticks: Int {
  on_time  | 2
  early    | 1
  late     | 3
  dropped  | 4
}

type Offset = Int where -3 <= it <= 3

// A gauge is an offset from the nominal one.
data Drawn { step: Step, gauge: Offset?, cant: Offset? }

// `design` is in 0.0001 in, and signed as the survey is.
data Point { tick: Int, gauge: Offset?, cant: Offset?, design: Int = 0 }

type TwistTicks = Int where 1 <= it <= 7
type Kind = wide | narrow | cant | total | twist(TwistTicks)

fn Kind.behind(self) -> Int {
  if self is :twist(ticks) { ticks } else { 0 }
}

fn Kind.title(self) -> Text {
  match self {
    :wide => "wide gauge"
    :narrow => "narrow gauge"
    :cant => "cant"
    :total => "total cant"
    :twist(ticks) => "{feet(ticks)} ft twist"
  }
}

// A row of the limits file. There are few speeds, so that neighbors often have the same one.
type Over = Int where 0 <= it <= 3
type Speed = Int where it is 0 | 5 | 10 | 25 | 30 | 40 | 50
data Row { kind: Kind, over: Over, speed: Speed }

// What the odometer reads at the first sample, in thousandths of a foot.
type Odometer = Int where -999_000_000_000 <= it <= 999_000_000_000

// A section of the line, whose lowest milepost is `low` ticks. They are close, so many repeat.
type Low = Int where -5 <= it <= 10
type SectionTicks = Int where 1 <= it <= 8
data Piece { low: Int, ticks: Int }

type Slack = Int where 0 <= it <= 9

// Where the samples are, which only changes how the report labels them. The car passes the short
// sections in this order, and then a long one.
data Trip {
  odometer: Odometer,
  is_up: Bool,
  short: List<(Low, SectionTicks)>,
  long_low: Low,
  ticks_before: Slack,  // how much of the line is behind the first sample
  ticks_after: Slack,   // and at least how much is beyond the last
}

// A point of the curves file, some ticks up the line from the one before. Its cant is a few
// ten-thousandths off a whole inch, so that readings come close to limits, and ramps have halves.
type RampTicks = Int where 1 <= it <= 8
data Bend { after: RampTicks, cant: Offset, extra: Offset, names_section: Bool }
data Plan { is_left_positive: Bool, first_tick: Slack, bends: List<Bend> }

// A point that is `along` ticks from the line's low end. Its cant is in 0.0001 in.
data Stake { along: Int, cant: Int, names_section: Bool }

// A trip, with its sections made long enough for a survey.
data Laid { trip: Trip, pieces: List<Piece>, last_tick: Int, plan: Plan? }

// Which of the files lack their last line break. That may add a warning, and changes nothing else.
data Unended { survey: Bool = false, limits: Bool = false, line: Bool = false }

// The length for --join, which is on or a thousandth of a foot off some number of ticks.
type JoinTicks = Int where 0 <= it <= 15
type Hair = Int where -1 <= it <= 1
data Reach { ticks: JoinTicks, hair: Hair }

fn Reach.thousandths(self) -> Int { max(@ticks * 52_800 + @hair, 1) }
fn Reach.text(self) -> Text { decimal(@thousandths(), 3).without_trailing_zeros() }

// The checks that the table has, in the order that it first names them.
fn kinds_in(limits: [Row]) -> List<Kind> { Set.of(limits.map(row => row.kind)).keys() }

fn speed_for(limits: [Row], kind: Kind, sixths: Int) -> Int? {
  exceeded = limits.filter(row => row.kind == kind and sixths > inch * row.over)
  (try exceeded.max_by(row => row.over)).speed
}

fn is_gap(before: Point, after: Point) -> Bool { after.tick - before.tick >= 2 * spacing }

// The cant at a tick, if it was measured there or close by on both sides.
fn cant_at(points: [Point], tick: Int) -> Int? {
  before = try points.last_where(point => point.tick <= tick)
  after = try points.first_where(point => point.tick >= tick)
  if is_gap(before, after) { return none }
  low = inch * (try before.cant)
  high = inch * (try after.cant)
  if before.tick == after.tick { return low }
  low + (high - low) * (tick - before.tick) / (after.tick - before.tick)
}

// The twist over the length that starts at a tick, if all of it was measured.
fn twist_from(points: [Point], start: Int, length: Int) -> Int? {
  for tick in start..start + length { _ = try cant_at(points, tick) }
  ((try cant_at(points, start + length)) - (try cant_at(points, start))).abs()
}

// A deviation, and the tick at which it was taken.
data Taken { tick: Int, sixths: Int }

// What a sample is judged by. For twist, that is each length that ends since the sample before it,
// and has a sample at either end.
fn taken_at(points: [Point], at: Int, kind: Kind) -> List<Taken> {
  point = points[at]
  since = if at > 0 { points[at - 1].tick } else { point.tick - 1 }
  List
    .filled_by(point.tick - since, k => since + 1 + k)
    .filter(tick => points.any(other => other.tick == tick or other.tick == tick - kind.behind()))
    .filter_map(tick => Taken { tick, sixths: try deviation(points, point, tick, kind) })
}

fn deviation(points: [Point], point: Point, tick: Int, kind: Kind) -> Int? {
  match kind {
    :wide => inch * (try point.gauge)
    :narrow => -inch * (try point.gauge)
    :cant => (inch * (try point.cant) - 6 * point.design).abs()
    :total => inch * (try point.cant).abs()
    :twist(length) => try twist_from(points, tick - length, length)
  }
}

data Found { kind: Kind, from: Int, to: Int, worst: Point, taken: Taken, speed: Int }

fn model_defects(points: [Point], limits: [Row]) -> List<Found> {
  var all = List<Found>()
  for kind in kinds_in(limits) {
    for at, point in points {
      candidates = taken_at(points, at, kind)
      taken = candidates.max_by(one => (one.sixths, -one.tick)) else continue
      speed = speed_for(limits, kind, taken.sixths) else continue
      var found = Found {
        kind,
        from: candidates[0].tick - kind.behind(),
        to: point.tick,
        worst: point,
        taken,
        speed,
      }

      if all.last() is some(last)
          and last.kind == kind
          and last.to == points[at - 1].tick
          and not is_gap(points[at - 1], point) {
        found = Found {
          ..if taken.sixths > last.taken.sixths { found } else { last },
          from: last.from,
          to: point.tick,
        }

        _ = all.pop()
      }

      all.push(found)
    }
  }

  all.sorted_by(found => found.from)
}

// Takes each defect in the order that they are listed, and adds it to any before it that is in
// reach.
fn model_joined(parts: [Found], points: [Point], reach: Reach) -> List<Found> {
  var all = List<Found>()
  for part in parts {
    is_gauge = part.kind is :wide | :narrow
    missing = holes(points, point => (if is_gauge { point.gauge } else { point.cant }) is not none)
    near = all.find_where(other => {
      other.kind == part.kind
        and (part.from - other.to) * 52_800 <= reach.thousandths()
        and not missing.any(((from, to)) => other.from < to and from < part.to)
    })

    if near is some(at) {
      worse = if part.taken.sixths > all[at].taken.sixths { part } else { all[at] }
      all[at] = Found { ..worse, from: all[at].from, to: part.to }
    } else {
      all.push(part)
    }
  }

  all
}

fn laid_out(trip: Trip, last_tick: Int, plan: Plan? = none) -> Laid {
  short = trip.short.map(((low, ticks)) => Piece { low, ticks })
  left = trip.ticks_before + last_tick + trip.ticks_after - short.sum(piece => piece.ticks)
  Laid {
    trip,
    pieces: short + [Piece { low: trip.long_low, ticks: max(left, 1) }],
    last_tick,
    plan,
  }
}

fn line_ticks(laid: Laid) -> Int { laid.pieces.sum(piece => piece.ticks) }

// The plan's points that are on the line, with the last one made level.
fn stakes_of(plan: Plan, laid: Laid) -> List<Stake> {
  var along = min(plan.first_tick, line_ticks(laid))
  var stakes: List<Stake> = [Stake { along, cant: 0, names_section: true }]
  for bend in plan.bends {
    along += bend.after
    if along > line_ticks(laid) { break }
    stakes.push(Stake {
      along,
      cant: 10_000 * bend.cant + bend.extra,
      names_section: bend.names_section,
    })
  }

  stakes[stakes.size - 1].cant = 0
  stakes
}

// When the car is at the stake, or would be.
fn tick_of(stake: Stake, laid: Laid) -> Int {
  (if laid.trip.is_up { stake.along } else { line_ticks(laid) - stake.along })
    - laid.trip.ticks_before
}

// What the car would read at a tick on perfect track, or none if it isn't between two points.
fn design_at(tick: Int, laid: Laid) -> Int? {
  plan = try laid.plan
  stakes = stakes_of(plan, laid)
  behind =
    try stakes.filter(stake => tick_of(stake, laid) <= tick).max_by(stake => tick_of(stake, laid))
  ahead =
    try stakes.filter(stake => tick_of(stake, laid) > tick).min_by(stake => tick_of(stake, laid))
  ticks = tick_of(ahead, laid) - tick_of(behind, laid)
  exact = behind.cant * ticks + (ahead.cant - behind.cant) * (tick - tick_of(behind, laid))
  var cant = exact.sign() * ((2 * exact.abs() + ticks) / (2 * ticks))
  if not laid.trip.is_up { cant = -cant }
  if not plan.is_left_positive { cant = -cant }
  cant
}

// The milepost and section, once the car has gone this far into a section.
fn label(laid: Laid, section: Int, gone: Int) -> Text {
  piece = laid.pieces[section]
  milepost = piece.low + if laid.trip.is_up { gone } else { piece.ticks - gone }
  "{decimal(milepost * 100, 4)} S{section}"
}

fn place(tick: Int, laid: Laid) -> Text {
  var gone = laid.trip.ticks_before + tick, section = 0
  while section < laid.pieces.size - 1 and gone >= laid.pieces[section].ticks {
    gone -= laid.pieces[section].ticks
    section += 1
  }

  label(laid, section, gone)
}

fn decimal(units: Int, places: Int) -> Text {
  one = Int(10).pow(places)
  "{if units < 0 { "-" } else { "" }}{units.abs() / one}.{(units.abs() % one).zero_pad(places)}"
}

fn feet(ticks: Int) -> Text { decimal(ticks * 528, 1).without_trailing_zeros() }

fn inches(units: Int) -> Text { decimal(units, 4).without_trailing_zeros() }

fn odometer_at(tick: Int, laid: Laid) -> Text {
  decimal(laid.trip.odometer + tick * 52_800, 3).without_trailing_zeros()
}

fn stretch(from: Int, to: Int, laid: Laid) -> Text {
  "{place(from, laid)} {place(to, laid)} {odometer_at(from, laid)} {feet(to - from)} ft"
}

fn speed_cell(speed: Int) -> Text {
  if speed > 0 { "{speed} mph" } else { "STOP" }
}

fn defect_row(found: Found, laid: Laid) -> Text {
  worst = match found.kind {
    :wide | :narrow => "{56 + (found.worst.gauge else panic("it was measured"))}"
    :cant | :total => "{found.worst.cant else panic("it was measured")}"
    :twist(_) => inches(found.taken.sixths.ceil_div(6))
  }

  design = if laid.plan is none {
    ""
  } else if found.kind is :cant {
    "{inches(found.worst.design)} in "
  } else {
    "- "
  }

  "{stretch(found.from, found.to, laid)} {found.kind.title()} {worst} in {design}"
    + "{place(found.taken.tick, laid)} {speed_cell(found.speed)}"
}

// Looks at each tick, and halfway between each two, and groups those that have the same speed.
fn speed_rows(all: [Found], laid: Laid) -> List<Text> {
  speeds = List.filled_by(2 * laid.last_tick + 1, half => {
    (
      half,
      all.filter(found => 2 * found.from <= half <= 2 * found.to).map(found => found.speed).min(),
    )
  })

  speeds.chunks_by(pair => pair.1).filter_map(same => {
    "{stretch(same[0].0 / 2, (same[same.size - 1].0 + 1) / 2, laid)} {speed_cell(try same[0].1)}"
  })
}

// What lies between each two readings that follow each other, and beyond the outer ones.
fn holes(points: [Point], has_data: fn(Point) -> Bool) -> List<(Int, Int)> {
  var found = List<(Int, Int)>()
  edges =
    points.filter(point => has_data(point) or point == points.first() or point == points.last())
  if points.size == 1 and not has_data(points[0]) { found.push((0, 0)) }
  for k in 1..edges.size {
    between = points.filter(point => edges[k - 1].tick <= point.tick <= edges[k].tick)
    if not between.all(point => has_data(point)) or is_gap(edges[k - 1], edges[k]) {
      found.push((edges[k - 1].tick, edges[k].tick))
    }
  }

  found
}

fn unmeasured_rows(points: [Point], limits: [Row], laid: Laid) -> List<Text> {
  var missing = Map<(Int, Int), List<Text>>()
  for hole in holes(points, point => point.gauge is not none) {
    missing.get_or_insert(hole, []).push("gauge")
  }

  for hole in holes(points, point => point.cant is not none) {
    missing.get_or_insert(hole, []).push("cant, twist")
  }

  ticks = List.filled_by(points[points.size - 1].tick + 1, tick => tick)
  for same in ticks.chunks_by(tick => cant_at(points, tick) is not none) {
    for kind in kinds_in(limits) {
      if cant_at(points, same[0]) is not none and same.size <= kind.behind() {
        missing.get_or_insert((same[0], same[same.size - 1]), []).push(kind.title())
      }
    }
  }

  missing.keys().sorted().map(span => "{stretch(span.0, span.1, laid)} {missing[span].join(", ")}")
}

// Looks at each tick, and halfway between each two, and groups those that are within a twist's
// length of missing cant.
fn unchecked_rows(points: [Point], limits: [Row], laid: Laid) -> List<Text> {
  missing = holes(points, point => point.cant is not none)
  halves = List.filled_by(2 * laid.last_tick + 1, half => half)
  var rows = List<(Int, Text)>()
  for kind in kinds_in(limits) {
    :twist(length) = kind else continue
    is_near = halves.map(half => {
      missing.any(((from, to)) => 2 * (from - length) <= half <= 2 * (to + length))
    })

    for same in halves.chunks_by(half => is_near[half]) {
      if is_near[same[0]] {
        rows.push((same[0], "{stretch(same[0] / 2, same[same.size - 1] / 2, laid)} {kind.title()}"))
      }
    }
  }

  rows.sorted_by(row => row.0).map(row => row.1)
}

fn jump_rows(laid: Laid) -> List<Text> {
  var rows = List<Text>(), tick = -laid.trip.ticks_before
  for section in 1..laid.pieces.size {
    left = laid.pieces[section - 1]
    entered = laid.pieces[section]
    tick += left.ticks
    at = label(laid, section - 1, left.ticks)
    becomes = label(laid, section, 0)
    if tick < 0 or tick > laid.last_tick or at.cut(' ').0 == becomes.cut(' ').0 { continue }

    // The file lists the sections in the order that a car going up meets them.
    repeats = if laid.trip.is_up {
      laid.pieces[..section].any(piece => ticks_on(piece).has_any(ticks_on(entered)))
    } else {
      laid.pieces[section..].any(piece => ticks_on(piece).has_any(ticks_on(left)))
    }

    rows.push("{at} {becomes} {odometer_at(tick, laid)} {if repeats { "repeat" } else { "jump" }}")
  }

  rows
}

fn ticks_on(piece: Piece) -> Set<Int> { Set.of(List.filled_by(piece.ticks, k => piece.low + k)) }

fn warning_lines(points: [Point], limits: [Row], laid: Laid, unended: Unended) -> List<Text> {
  var doubts = List<Text>()

  // Two early steps together are no gap, so the row between them could be dropped unnoticed.
  steps = List.filled_by(points.size - 1, k => points[k + 1].tick - points[k].tick)
  if steps.count(step => step < spacing) > steps.count(step => step >= spacing) {
    doubts.push("most samples are closer than --spacing, so missing rows may go unnoticed")
  }

  for kind in kinds_in(limits) {
    if 0 < kind.behind() < spacing {
      doubts.push(
        "{kind.title()} is shorter than --spacing, so it may be worse than the samples show"
      )
    }
  }

  if unended.survey {
    doubts.push("the survey doesn't end in a line break, so it may have been cut off")
  }

  if laid.plan is some(plan) {
    ticks = stakes_of(plan, laid).map(stake => tick_of(stake, laid))
    is_inside = points.any(
      point => ticks.any(tick => tick < point.tick) and ticks.any(tick => tick > point.tick)
    )
    if not is_inside {
      doubts.push(
        "no sample lies between the first and last curve points, so cant is measured from level"
      )
    }
  }

  doubts.map(doubt => "WARNING        {doubt}")
}

// All that the heading has after it says what was and wasn't checked.
fn end_of_heading(report: Str, checked_line: Int) -> List<Text> {
  report.cut_text("\n\n").0
    .lines()[checked_line + 1..]
    .filter(line => not line.starts_with("NOT CHECKED"))
    .map(line => "{line}")
}

// The rows of one of the report's tables, with single spaces.
fn rows_of(report: Str, title: Str) -> List<Text> {
  for part in report.split_text("\n\n") {
    if part.starts_with(title) {
      lines = part.lines()
      return lines[min(2, lines.size)..].map(line => line.words().list().join(" "))
    }
  }

  panic("the report has no table named {title}")
}

// This table is left out if it would have no rows.
fn unchecked_in(report: Str) -> List<Text> {
  title = "TWIST NOT FULLY CHECKED"
  if not report.contains(title) { return [] }
  rows = rows_of(report, title)
  expect not rows.is_empty()
  rows
}

fn cell(inches: Int?) -> Text {
  if inches is some(known) { "{known}" } else { "" }
}

fn survey_file(points: [Point], laid: Laid) -> Text {
  rows = points.map(point => {
    "{odometer_at(point.tick, laid)},{cell(point.gauge.map(by => 56 + by))},{cell(point.cant)}\n"
  })

  "distance_ft,gauge_in,cant_in\n{rows.join("")}"
}

fn limits_file(limits: [Row]) -> Text {
  rows = limits.map(row => match row.kind {
    :wide => "wide_gauge,,{row.over},{row.speed}\n"
    :narrow => "narrow_gauge,,{row.over},{row.speed}\n"
    :cant => "cant,,{row.over},{row.speed}\n"
    :total => "total_cant,,{row.over},{row.speed}\n"
    :twist(ticks) => "twist,{feet(ticks)},{row.over},{row.speed}\n"
  })

  "check,length_ft,over_in,speed_mph\n{rows.join("")}"
}

fn line_file(laid: Laid) -> Text {
  var rows = List<Text>()
  for section, piece in laid.pieces {
    rows.push("S{section},{decimal(piece.low, 2)},{decimal(piece.low + piece.ticks, 2)}\n")
  }

  if not laid.trip.is_up { rows.reverse() }
  "section,from_mp,to_mp\n{rows.join("")}"
}

// A point may leave out its section if no other has its milepost.
fn curves_file(plan: Plan, laid: Laid) -> Text {
  rows = stakes_of(plan, laid).map(stake => {
    [milepost, section] =
      place(tick_of(stake, laid), laid).words().list() else panic("it is a place")
    holders = laid.pieces.count(piece => {
      List.filled_by(piece.ticks + 1, k => decimal((piece.low + k) * 100, 4)).has(milepost)
    })

    "{if stake.names_section or holders > 1 { section } else { "" }},{milepost},{inches(stake.cant)}\n"
  })

  "section,milepost,cant_in\n{rows.join("")}"
}

fn rail(plan: Plan) -> Text {
  if plan.is_left_positive { "left" } else { "right" }
}

// The first sample is at tick 0, whatever its step.
fn points_of(samples: [Drawn]) -> List<Point> {
  var points = List<Point>()
  for drawn in samples {
    tick = if points.last() is some(last) { last.tick + drawn.step.ticks } else { 0 }
    points.push(Point { tick, gauge: drawn.gauge, cant: drawn.cant })
  }

  points
}

fn saved(file: Str, is_unended: Bool) -> Str {
  if is_unended { file.trim_suffix("\n") } else { file }
}

// What the real command prints.
fn report_on(
  points: [Point],
  limits: [Row],
  laid: Laid,
  unended: Unended = Unended {},
  reach: Reach? = none,
) -> Text {
  start = place(0, laid).replace(" ", " --section ")
  var options = "--gauge 56 --spacing {feet(spacing)} --start {start} --direction {direction(laid)}"
  if reach is some(given) { options += " --join {given.text()}" }
  var report = ""
  scenarios.run(main.main, autostart: false, () => {
    write_file("s", saved(survey_file(points, laid), unended.survey))
    write_file("l", saved(limits_file(limits), unended.limits))
    write_file("m", saved(line_file(laid), unended.line))
    if laid.plan is some(plan) {
      write_file("c", curves_file(plan, laid))
      options += " --curves c --positive-rail {rail(plan)}"
    }

    outcome = run_command("s --limits l --mileposts m {options}")
    expect outcome.exit_code == 0
    report = outcome.stdout
  })

  report
}

fn direction(laid: Laid) -> Text {
  if laid.trip.is_up { "up" } else { "down" }
}

fn expect_models_report(
  samples: [Drawn],
  limits: [Row],
  trip: Trip,
  unended: Unended = Unended {},
  plan: Plan? = none,
  reach: Reach? = none,
) {
  var points = points_of(samples)
  laid = laid_out(trip, points[points.size - 1].tick, plan)
  for edit point in points { point.design = design_at(point.tick, laid) else 0 }
  report = report_on(points, limits, laid, unended, reach)

  ends = "{place(0, laid)} to {place(laid.last_tick, laid)}, {feet(laid.last_tick)} ft"
  expect report.starts_with("Survey         {ends}, mileposts going {direction(laid)}\n")
  checked_line = 3 + [plan is not none, reach is not none].count(has_line => has_line)
  expect end_of_heading(report, checked_line) == warning_lines(points, limits, laid, unended)
  if plan is some(given) {
    expect report.lines()[3]
      == "Curve points   {stakes_of(given, laid).size}, {rail(given)} rail positive"
  }

  var all = model_defects(points, limits)
  if reach is some(given) {
    expect report.lines()[checked_line - 1] == "Joined within  {given.text()} ft"
    all = model_joined(all, points, given)
  }

  expect rows_of(report, "DEFECTS") == all.map(found => defect_row(found, laid))
  expect rows_of(report, "SPEED LIMITS") == speed_rows(all, laid)
  expect rows_of(report, "UNMEASURED") == unmeasured_rows(points, limits, laid)
  expect unchecked_in(report) == unchecked_rows(points, limits, laid)
  expect rows_of(report, "MILEPOST JUMPS") == jump_rows(laid)
}

const full_table: List<Row> = [
  Row { kind: :wide, over: 2, speed: 10 },
  Row { kind: :wide, over: 1, speed: 40 },
  Row { kind: :narrow, over: 1, speed: 25 },
  Row { kind: :cant, over: 2, speed: 30 },
  Row { kind: :twist(3), over: 1, speed: 50 },
  Row { kind: :twist(3), over: 3, speed: 5 },
]

// Leaves out the rows for which a table is refused, which limits.tests covers.
fn without_conflicts(rows: [Row]) -> List<Row> {
  var kept = List<Row>()
  for row in rows {
    fits = kept.filter(other => other.kind == row.kind).all(other => {
      other.over != row.over and (other.over - row.over) * (other.speed - row.speed) <= 0
    })

    if fits { kept.push(row) }
  }

  kept
}

test "the report matches the model" (first: Drawn, others: List<Drawn>, trip: Trip) with scenarios {
  expect_models_report([first] + others, full_table, trip)
}

test "the report matches the model for any table" (
  first: Drawn,
  others: List<Drawn>,
  first_row: Row,
  other_rows: List<Row>,
  trip: Trip,
  unended: Unended,
) with scenarios {
  expect_models_report([first] + others, without_conflicts([first_row] + other_rows), trip, unended)
}

// Generated lists are short and full of holes, so they seldom have room for a long twist. These
// surveys lose data rarely, and their readings wander, so that defects last and overlap.
fn long_survey(seed: u64) -> List<Drawn> {
  var rng = random.new(seed), samples = List<Drawn>(), gauge = 0, cant = 0
  for _ in 0..40 {
    gauge = (gauge + rng.below(3) - 1).clamp(-3, 3)
    cant = (cant + rng.below(5) - 2).clamp(-3, 3)
    samples.push(Drawn {
      step: Step.all[if rng.below(4) == 0 { rng.below(4) } else { 0 }],
      gauge: if rng.below(15) == 0 { none } else { gauge },
      cant: if rng.below(15) == 0 { none } else { cant },
    })
  }

  samples
}

test "the report matches the model on a long survey" (seed: u64, trip: Trip) with scenarios {
  more: List<Row> = [
    Row { kind: :twist(7), over: 2, speed: 25 },
    Row { kind: :narrow, over: 2, speed: 0 },
    Row { kind: :twist(1), over: 1, speed: 40 },
    Row { kind: :total, over: 2, speed: 10 },
    Row { kind: :twist(7), over: 3, speed: 0 },
  ]

  expect_models_report(long_survey(seed), full_table + more, trip)
}

test "the report matches the model for any curves" (
  first: Drawn,
  others: List<Drawn>,
  rows: List<Row>,
  trip: Trip,
  unended: Unended,
  plan: Plan,
) with scenarios {
  limits = without_conflicts(rows + [Row { kind: :cant, over: 1, speed: 25 }])
  expect_models_report([first] + others, limits, trip, unended, plan)
}

// Generated plans are short too. These have curves along all of a long survey.
test "the report matches the model on a long survey with curves" (
  seed: u64,
  trip: Trip,
  is_left_positive: Bool,
) with scenarios {
  var rng = random.new(~seed)
  bends = List.filled_by(40, _ => Bend {
    after: 1 + rng.below(8),
    cant: rng.below(7) - 3,
    extra: rng.below(3) - 1,
    names_section: rng.below(2) == 0,
  })

  more: List<Row> = [
    Row { kind: :cant, over: 1, speed: 50 },
    Row { kind: :cant, over: 3, speed: 0 },
    Row { kind: :total, over: 2, speed: 10 },
  ]

  plan = Plan { is_left_positive, first_tick: 0, bends }
  expect_models_report(long_survey(seed), full_table + more, trip, plan: plan)
}

test "the report matches the model for any --join" (
  first: Drawn,
  others: List<Drawn>,
  rows: List<Row>,
  trip: Trip,
  plan: Plan?,
  reach: Reach,
) with scenarios {
  limits = without_conflicts(rows + full_table)
  expect_models_report([first] + others, limits, trip, plan: plan, reach: reach)
}

test "the report matches the model on a long survey with --join" (
  seed: u64,
  trip: Trip,
  plan: Plan?,
  reach: Reach,
) with scenarios {
  more: List<Row> = [
    Row { kind: :cant, over: 1, speed: 50 },
    Row { kind: :total, over: 2, speed: 10 },
    Row { kind: :twist(1), over: 0, speed: 40 },
    Row { kind: :twist(7), over: 2, speed: 25 },
    Row { kind: :twist(7), over: 3, speed: 0 },
  ]

  expect_models_report(long_survey(seed), full_table + more, trip, plan: plan, reach: reach)
}

// This doesn't ask which lengths the program looks at. It lays one down at every tick, as a crew
// could, whether or not either end is at a sample.
test "each length of twisted track meets a speed limit that is low enough" (
  seed: u64,
  length: TwistTicks,
  trip: Trip,
) with scenarios {
  kind = Kind.twist(length)
  limits = [
    Row { kind, over: 1, speed: 40 },
    Row { kind, over: 2, speed: 25 },
    Row { kind, over: 3, speed: 5 },
  ]
  points = points_of(long_survey(seed))
  laid = laid_out(Trip { ..trip, odometer: 0 }, points[points.size - 1].tick)
  zones = rows_of(report_on(points, limits, laid), "SPEED LIMITS").map(row => zone_in(row))
  for start in 0..laid.last_tick {
    sixths = twist_from(points, start, length) else continue
    allowed = speed_for(limits, kind, sixths) else continue
    expect zones.any(
      zone => zone.from <= start + length and start <= zone.to and zone.speed <= allowed
    )
  }
}

// This doesn't ask how the rows are made, either.
test "each length of twist that reaches across missing cant lies within one row of its check" (
  seed: u64,
  first: TwistTicks,
  others: List<TwistTicks>,
  trip: Trip,
) with scenarios {
  limits = without_conflicts(([first] + others).map(length => Row {
    kind: :twist(length),
    over: 1,
    speed: 0,
  }))

  points = points_of(long_survey(seed))
  laid = laid_out(Trip { ..trip, odometer: 0 }, points[points.size - 1].tick)
  listed = unchecked_in(report_on(points, limits, laid)).map(row => doubt_in(row))
  for kind in kinds_in(limits) {
    length = kind.behind()
    for start in 0..laid.last_tick - length + 1 {
      expect twist_from(points, start, length) is not none
        or listed.count(row => row.length == length and row.from <= start <= row.to - length) == 1
    }
  }
}

data Doubt { from: Int, to: Int, length: Int }

// Reads a row of TWIST NOT FULLY CHECKED, for an odometer that starts at 0.
fn doubt_in(row: Str) -> Doubt {
  [_, _, _, _, from, size, "ft", length, "ft", "twist"] =
    row.words().list() else panic("it is unchecked twist")
  Doubt { from: ticks_in(from), to: ticks_in(from) + ticks_in(size), length: ticks_in(length) }
}

data Zone { from: Int, to: Int, speed: Int }

// Reads a row of SPEED LIMITS, for an odometer that starts at 0.
fn zone_in(row: Str) -> Zone {
  [_, _, _, _, from, length, "ft", speed, "mph"] =
    row.words().list() else panic("it is a speed limit")
  Zone {
    from: ticks_in(from),
    to: ticks_in(from) + ticks_in(length),
    speed: speed.to_int() else panic("it is a speed"),
  }
}

fn ticks_in(text: Str) -> Int {
  (Tenths.read(text) else panic("it is a number of feet")).units / 528
}

type Tenths = Decimal(1)

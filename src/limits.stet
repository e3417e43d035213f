// The inspector's table, which turns the size of a deviation into a top speed.
import ./sheet { Problem, Sheet }
import ./units { Feet, Gauge, Inches, Length, Mph, feet_text, inches_text }

pub type Check = wide_gauge | narrow_gauge | cant | total_cant | twist(Length)

pub fn Check.title(self) -> Text {
  match self {
    :wide_gauge => "wide gauge"
    :narrow_gauge => "narrow gauge"
    :cant => "cant"
    :total_cant => "total cant"
    :twist(length) => twist_title(length)
  }
}

pub fn twist_title(length: Length) -> Text { "{feet_text(length)} ft twist" }

// A deviation of more than `over` limits trains to `speed`.
pub data Limit { over: Inches, speed: Mph }

// All of the table's rows for one check, in any order.
pub data Rule { check: Check, limits: List<Limit> }

// The top speed for a deviation, or none if it is within every limit.
pub fn Rule.speed_for(self, deviation: Inches) -> Mph? {
  claim (result is not none) == any limit in @limits { deviation > limit.over }
  claim if result is some(speed) {
    (every limit in @limits {
      if deviation > limit.over { speed <= limit.speed }
    }) and any limit in @limits { deviation > limit.over and speed == limit.speed }
  }

  var lowest: Mph? = none
  for limit in @limits {
    if deviation > limit.over { lowest = min(limit.speed, lowest else limit.speed) }
  }

  lowest
}

// Worse track is never given a higher speed, whatever the table holds.
pub proof fn worse_is_never_faster(rule: Rule, smaller: Inches, larger: Inches) {
  require smaller <= larger
  claim if rule.speed_for(smaller) is some(speed) {
    rule.speed_for(larger) is some(lower) and lower <= speed
  }
}

pub spec fn has_each_check_once(rules: [Rule]) -> Bool {
  every later, rule in rules {
    every earlier in 0..later { rules[earlier].check != rule.check }
  }
}

// Whether each gauge limit is small enough to be a deviation from the nominal gauge.
pub spec fn has_no_whole_gauge(rules: [Rule], nominal: Gauge) -> Bool {
  every rule in rules {
    if rule.check is :wide_gauge | :narrow_gauge {
      every limit in rule.limits { 2 * limit.over.units < nominal.units }
    }
  }
}

// Returns a rule for each check that the table names, in the order that it first names them.
pub fn parse(text: Str, nominal: Gauge) -> List<Rule> {
  claim if succeeds { has_each_check_once(result) }
  claim if succeeds { has_no_whole_gauge(result, nominal) }

  var rows = sheet.open(text, ["check", "length_ft", "over_in", "speed_mph"])
  var by_check = Map<Check, List<Limit>>()
  while rows.next() {
    check = check_in(rows)
    limit = limit_in(rows)
    if is_whole_gauge(check, limit.over, nominal) {
      fail rows.bad_cell(
        "over_in",
        "less than half the nominal gauge of {inches_text(nominal)} in, since it is measured from "
          + "the nominal gauge",
      )
    }

    edit earlier = by_check.get_or_insert(check, [])
    if earlier.first_where(other => conflict(other, limit)) is some(other) {
      fail rows.problem(
        "this conflicts with the row that gives {other.speed} mph for {check.title()} over "
          + "{inches_text(other.over)} in: each deviation is listed once, and a larger one can't "
          + "allow a higher speed"
      )
    }

    earlier.push(limit)
  }

  if by_check.is_empty() { fail Problem { message: "there are no limits" } }
  by_check.map((check, limits) => Rule { check, limits })
}

// Rule books give gauge limits as whole gauges, and one that was copied as it is would find
// nothing. `over` may be too large to double.
fn is_whole_gauge(check: Check, over: Inches, nominal: Gauge) -> Bool {
  check is :wide_gauge | :narrow_gauge and over >= nominal - over
}

// Such a pair is likely to be a typing mistake, which could hide a limit.
fn conflict(a: Limit, b: Limit) -> Bool {
  if a.over < b.over { a.speed < b.speed } else { a.over == b.over or a.speed > b.speed }
}

fn check_in(row: Sheet) -> Check {
  check: Check = match row.cell("check").lower_ascii() {
    "wide_gauge" => :wide_gauge
    "narrow_gauge" => :narrow_gauge
    "cant" => :cant
    "total_cant" => :total_cant
    "twist" => return :twist(length_in(row))
    else => fail row.bad_cell("check", "wide_gauge, narrow_gauge, cant, total_cant or twist")
  }

  if not row.cell("length_ft").is_empty() {
    fail row.bad_cell("length_ft", "empty, since only twist has a length")
  }

  check
}

fn length_in(row: Sheet) -> Length {
  Length.of(row.number<Feet>("length_ft"))
    else fail row.bad_cell("length_ft", "above 0 and at most a billion")
}

fn limit_in(row: Sheet) -> Limit {
  over = row.number<Inches>("over_in")
  if over < 0 { fail row.bad_cell("over_in", "0 or more") }
  if row.cell("speed_mph").to_int() is some(speed) and speed >= 0 { return Limit { over, speed } }
  fail row.bad_cell("speed_mph", "a whole number, 0 or more")
}

// Lays out the report that the inspector reads. Mileposts only label what was found by distance.
import unicode { Align }
import ./caveats { Warning }
import ./defects { Defect }
import ./design { Design }
import ./inspection { Findings, Missing, UnmeasuredTrack }
import ./limits { Rule, twist_title }
import ./partly_checked { PartlyCheckedTwist }
import ./route { Route }
import ./survey { Survey }
import ./units { Length, Mph, Span, feet_text, inches_text }
import ./zones { Zone }

pub fn write(
  survey: Survey,
  rules: [Rule],
  design: Design,
  join: Length?,
  route: Route,
  found: Findings,
) -> Text {
  // A limit that is a whole gauge would find nothing, and bad track would be reported as good.
  proved require limits.has_no_whole_gauge(rules, design.gauge)

  var parts: List<Text> = [
    heading(survey, rules, design, join, route),
    speed_limits(found.zones, route),
    defect_list(found.defects, design, route),
    unmeasured_list(found.unmeasured, route),
  ]

  if not found.partly_checked.is_empty() {
    parts.push(partly_checked_list(found.partly_checked, route))
  }

  parts.push(jump_list(route))
  parts.join("\n")
}

fn heading(survey: Survey, rules: [Rule], design: Design, join: Length?, route: Route) -> Text {
  ends = "{route.place(survey.start()).text()} to {route.place(survey.end()).text()}"
  length = feet_text(survey.end() - survey.start())
  var rows: List<List<Text>> = [
    ["Survey", "{ends}, {length} ft, mileposts going {route.direction.name}"],
    ["Samples", "{survey.samples.size}, spaced {feet_text(survey.spacing)} ft"],
    ["Nominal gauge", "{inches_text(design.gauge)} in"],
  ]

  if design.curves is some(curves) {
    points = curves.profile.points.size
    rows.push(["Curve points", "{points}, {curves.positive_rail.name} rail positive"])
  }

  if join is some(within) { rows.push(["Joined within", "{feet_text(within)} ft"]) }
  rows.push(["Checked", rules.map(rule => rule.check.title()).join(", ")])
  skipped = caveats.checks_without_limits(rules, design)
  if not skipped.is_empty() {
    rows.push(["NOT CHECKED", "{skipped.join(", ")} (no limits in the table)"])
  }

  for warning in caveats.warnings(survey, rules, design) {
    rows.push(["WARNING", warning_text(warning)])
  }

  unicode.format_table(rows, [])
}

fn warning_text(warning: Warning) -> Text {
  match warning {
    :dense_samples => "most samples are closer than --spacing, so missing rows may go unnoticed"
    :short_twist(length) => "{twist_title(length)} is shorter than --spacing, "
      + "so it may be worse than the samples show"
    :cut_off => "the survey doesn't end in a line break, so it may have been cut off"
    :curves_missed =>
      "no sample lies between the first and last curve points, so cant is measured from level"
  }
}

fn speed_limits(limited: [Zone], route: Route) -> Text {
  rows = limited.map(zone => span_cells(zone.span, route) + [speed_text(zone.speed)])
  span_table("SPEED LIMITS", [("Speed", :right)], rows)
}

fn defect_list(found: [Defect], design: Design, route: Route) -> Text {
  has_curves = design.curves is not none
  var columns: List<Column> = [("Defect", :left), ("Worst", :right)]
  if has_curves { columns.push(("Design", :right)) }
  columns.append([("Worst at", :left), ("Speed", :right)])

  rows = found.map(defect => {
    var cells: List<Text> = [defect.check.title(), "{inches_text(defect.worst.value)} in"]
    if has_curves { cells.push(design_text(defect, design)) }
    span_cells(defect.span, route)
      + cells
      + [route.place(defect.worst.distance).text(), speed_text(defect.speed)]
  })

  span_table("DEFECTS", columns, rows)
}

fn design_text(defect: Defect, design: Design) -> Text {
  if defect.check is :cant {
    "{inches_text(design.cant_at(defect.worst.distance))} in"
  } else {
    "-"
  }
}

// A stretch where both sensors were out gets one row.
fn unmeasured_list(stretches: [UnmeasuredTrack], route: Route) -> Text {
  rows = stretches.chunks_by(stretch => stretch.span).map(same => {
    span_cells(same[0].span, route)
      + [same.map(stretch => missing_text(stretch.missing)).join(", ")]
  })

  span_table("UNMEASURED", [("Not measured", :left)], rows)
}

fn missing_text(missing: Missing) -> Text {
  match missing {
    :gauge => "gauge"
    :cant => "cant, twist"
    :twist(length) => twist_title(length)
  }
}

fn partly_checked_list(stretches: [PartlyCheckedTwist], route: Route) -> Text {
  rows = stretches.map(stretch => span_cells(stretch.span, route) + [twist_title(stretch.length)])
  span_table("TWIST NOT FULLY CHECKED", [("Check", :left)], rows)
}

fn jump_list(route: Route) -> Text {
  rows: List<List<Text>> = route.jumps().map(jump => [
    jump.leaves.text(),
    jump.enters.text(),
    feet_text(jump.distance),
    if jump.repeats { "repeat" } else { "jump" },
  ])

  columns: List<Column> = [
    ("At", :left),
    ("Becomes", :left),
    ("Odometer", :right),
    ("Numbers", :left),
  ]
  titled_table("MILEPOST JUMPS", columns, rows)
}

fn speed_text(speed: Mph) -> Text {
  if speed == 0 { "STOP" } else { "{speed} mph" }
}

type Column = (Text, Align)

fn span_cells(span: Span, route: Route) -> List<Text> {
  [
    route.place(span.from).text(),
    route.place(span.to).text(),
    feet_text(span.from),
    "{feet_text(span.length())} ft",
  ]
}

// A table whose rows begin with `span_cells`.
fn span_table(title: Str, others: [Column], rows: [List<Text>]) -> Text {
  first: List<Column> = [("From", :left), ("To", :left), ("Odometer", :right), ("Length", :right)]
  titled_table(title, first + others, rows)
}

fn titled_table(title: Str, columns: [Column], rows: [List<Text>]) -> Text {
  if rows.is_empty() { return "{title}: none\n" }
  header = columns.map(column => column.0)
  "{title}: {rows.size}\n" + unicode.format_table([header] + rows, columns.map(column => column.1))
}

// The helpers that test files share. model.tests has its own, and mustn't use these.
import ./defects { Defect }
import ./design { Curves, Design }
import ./limits { Check, Limit, Rule }
import ./measuring
import ./mileposts { Line }
import ./sheet { Problem }
import ./survey { Survey }
import ./units { feet_text, inches_text }

// Each of these gives a file's text, with no line break at its end. It takes the rows below the
// header, with spaces between them.
pub fn survey_csv(rows: Str) -> Text { as_lines("distance_ft,gauge_in,cant_in {rows}") }
pub fn limits_csv(rows: Str) -> Text { as_lines("check,length_ft,over_in,speed_mph {rows}") }
pub fn mileposts_csv(rows: Str) -> Text { as_lines("section,from_mp,to_mp {rows}") }
pub fn curves_csv(rows: Str) -> Text { as_lines("section,milepost,cant_in {rows}") }

fn as_lines(rows: Str) -> Text { rows.replace(" ", "\n") }

// Its spacing is 1 ft.
pub fn survey_of(rows: Str) -> Survey { survey.parse(survey_csv(rows), 1) }

// Draws a survey with a character for each foot: # has cant, _ has none, and a space has no row.
pub fn drawn(picture: Str) -> Survey {
  var rows = List<Text>()
  for distance, symbol in picture.bytes {
    if symbol != ' ' {
      rows.push("{distance},,{if symbol == '#' { "0" } else { "" }}")
    }
  }

  survey_of(rows.join(" "))
}

pub fn rules_of(rows: Str) -> List<Rule> { limits.parse(limits_csv(rows), 56.5) }

// Mileposts 10.5 to 11 repeat, 11.5 to 20 are skipped, and there is no jump at 21.
pub fn rerouted() -> Line {
  mileposts.parse(mileposts_csv("West,10,11 Bypass,10.5,11.5 East,20,21 Yard,21,22"))
}

// The line and message with which `parse` refuses these rows.
pub fn refusal<T: Owned>(parse: fn(Str) -> T fails Problem, rows: Str) -> Text {
  _ = parse(rows) catch e { return "{e.line else 0}: {e.message}" }
  "accepted"
}

// The nominal gauge is 56, and the speed is limited to 40 over 1 inch, and to 10 over 2.
pub fn defects_in(track: Survey, check: Check, curves: Curves? = none) -> List<Defect> {
  rule = Rule { check, limits: [Limit { over: 1, speed: 40 }, Limit { over: 2, speed: 10 }] }
  defects.find(track, rule, measuring.readings(track, check, Design { gauge: 56, curves }))
}

pub fn summary(found: [Defect]) -> Text { found.map(defect => defect_text(defect)).join("; ") }

fn defect_text(defect: Defect) -> Text {
  span = "{feet_text(defect.span.from)}-{feet_text(defect.span.to)}"
  worst = "{inches_text(defect.worst.value)} at {feet_text(defect.worst.distance)}"
  "{span}, {worst}, {defect.speed} mph"
}

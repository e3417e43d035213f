// Decides what the inspector is told that the report may have missed. report.stet lays it out.
import ./design { Design }
import ./limits { Check, Rule }
import ./survey { Survey }
import ./units { Length }

// A reason that the track may be worse than the report says.
pub type Warning = dense_samples | short_twist(Length) | cut_off | curves_missed

// They are in the order that the report gives them.
pub fn warnings(survey: Survey, rules: [Rule], design: Design) -> List<Warning> {
  claim every rule in rules {
    if rule.check is :twist(length) {
      result.has(:short_twist(length)) == (length < survey.spacing)
    }
  }

  claim result.has(:cut_off) == not survey.ends_in_line_break

  // Curves are warned of unless some sample has a point on each side of it.
  claim result.has(:curves_missed)
    == (design.curves is some(met) and every sample in survey.samples {
      (every point in met.profile.points { point.at <= sample.distance })
        or every point in met.profile.points { sample.distance <= point.at }
    })

  // What the warning says of the cant is true.
  claim if result.has(:curves_missed) {
    every sample in survey.samples { design.cant_at(sample.distance) == 0 }
  }

  var found = List<Warning>()
  if survey.is_denser_than_spacing() { found.push(:dense_samples) }
  for rule in rules {
    if rule.check is :twist(length) and length < survey.spacing { found.push(:short_twist(length)) }
  }

  if not survey.ends_in_line_break { found.push(:cut_off) }
  if design.curves is some(curves)
      and not survey.samples.any(sample => curves.profile.surrounds(sample.distance)) {
    found.push(:curves_missed)
  }

  found
}

// The titles of the checks that the table has no rows for, which the report lists as NOT CHECKED.
// Without curves, total cant is the same as cant, so it isn't missed.
pub fn checks_without_limits(rules: [Rule], design: Design) -> List<Text> {
  var plain: List<Check> = [:wide_gauge, :narrow_gauge, :cant]
  if design.curves is not none { plain.push(:total_cant) }
  var titles =
    plain.filter(check => not rules.any(rule => rule.check == check)).map(check => check.title())
  if not rules.any(rule => rule.check is :twist(_)) { titles.push("twist") }
  titles
}

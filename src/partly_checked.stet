// No twist is computed across missing cant, so a short gap can hide a twist that is much longer.
// This finds the track where that could have happened.
import ./gaps
import ./limits { Rule }
import ./survey { Survey }
import ./units { Feet, Length, Span }

// Track on which some twists of this length weren't computed, since they reach across missing cant.
// The report lists it as TWIST NOT FULLY CHECKED.
pub data PartlyCheckedTwist { span: Span, length: Length }

// Whether the track from `from` to `to` meets a step that has rows missing, or no cant at one end.
pub spec fn lacks_cant(survey: Survey, from: Feet, to: Feet) -> Bool {
  samples = survey.samples
  any at in 1..samples.size {
    samples[at - 1].distance <= to
      and from <= samples[at].distance
      and (samples[at - 1].cant is none or samples[at].cant is none or survey.skips_before(at))
  }
}

// Whether each twist of this length that is within the survey, and lacks cant, is within one row.
pub spec fn lists_each_twist(found: [PartlyCheckedTwist], survey: Survey, length: Length) -> Bool {
  every from: Feet {
    every to: Feet {
      if survey.start() <= from
          and to <= survey.end()
          and to.units - from.units == length.units
          and lacks_cant(survey, from, to) {
        any row in found {
          row.length == length and row.span.covers(from) and row.span.covers(to)
        }
      }
    }
  }
}

// Whether all of the row is within its length of one of the gaps.
spec fn PartlyCheckedTwist.is_near(self, without_cant: [Span]) -> Bool {
  every place: Feet {
    if @span.covers(place) {
      any gap in without_cant { gap.from - @length <= place <= gap.to + @length }
    }
  }
}

// Whether each gap is in a row, with the length on each side of it as far as the survey goes.
spec fn takes_in_each(
  found: [PartlyCheckedTwist],
  without_cant: [Span],
  length: Length,
  survey: Survey,
) -> Bool {
  every gap in without_cant {
    any row in found {
      row.length == length
        and row.span.from <= max(gap.from - length, survey.start())
        and min(gap.to + length, survey.end()) <= row.span.to
    }
  }
}

// They are in order of their start, and then of the rules.
pub fn find(survey: Survey, rules: [Rule]) -> List<PartlyCheckedTwist> {
  claim every rule in rules {
    if rule.check is :twist(length) { lists_each_twist(result, survey, length) }
  }

  // No other track is listed.
  claim every row in result {
    survey.includes(row.span) and row.is_near(gaps.find(survey, survey.has_cant))
  }

  without_cant = gaps.find(survey, survey.has_cant)
  var found = List<PartlyCheckedTwist>()
  for done, rule in rules {
    // Each twist so far has all of its rows. The sort below only reorders them.
    invariant every earlier in rules[..done] {
      if earlier.check is :twist(length) { takes_in_each(found, without_cant, length, survey) }
    }

    if rule.check is :twist(length) { found.append(around(without_cant, length, survey)) }
  }

  found.sort_by(row => row.span.from.units)
  prove every rule in rules {
    if rule.check is :twist(length) { lists_each_twist(found, survey, length) }
  } by {
    if rule.check is :twist(length) { no_twist_is_left_out(found, without_cant, length, survey) }
  }

  found
}

// Extends each gap by the length at both ends, and makes one of those that then meet.
fn around(without_cant: [Span], length: Length, survey: Survey) -> List<PartlyCheckedTwist> {
  proved require gaps.are_in_order(without_cant)
  proved require every gap in without_cant { survey.includes(gap) }
  claim takes_in_each(result, without_cant, length, survey)
  claim every row in result {
    row.length == length and survey.includes(row.span) and row.is_near(without_cant)
  }

  var found = List<PartlyCheckedTwist>()
  for done, gap in without_cant {
    // The gaps are in order, so no row starts or ends later than this gap's will.
    invariant every row in found {
      done > 0
        and row.span.from <= max(without_cant[done - 1].from - length, survey.start())
        and row.span.to <= without_cant[done - 1].to + length
    }

    var from = max(gap.from - length, survey.start())
    if found.last() is some(last) and from <= last.span.to {
      from = last.span.from
      _ = found.pop()
    }

    found.push(PartlyCheckedTwist {
      span: Span { from, to: min(gap.to + length, survey.end()) },
      length,
    })
  }

  found
}

// A twist that lacks cant meets a gap, and so reaches no further from it than its own length.
proof fn no_twist_is_left_out(
  found: [PartlyCheckedTwist],
  without_cant: [Span],
  length: Length,
  survey: Survey,
) {
  require gaps.lists_every_gap(without_cant, survey, survey.has_cant)
  require takes_in_each(found, without_cant, length, survey)
  claim lists_each_twist(found, survey, length)
}

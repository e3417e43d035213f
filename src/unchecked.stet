// No twist is computed across missing cant, so a short gap can hide a twist that is much longer.
// This finds the track where that could have happened.
import ./gaps
import ./limits { Rule }
import ./survey { Survey }
import ./units { Length, Span }

// Track on which some twists of this length weren't computed.
pub data Unchecked { span: Span, length: Length }

// They are in order of their start, and then of the rules.
pub fn find(survey: Survey, rules: [Rule]) -> List<Unchecked> {
  without_cant = gaps.unmeasured(survey, survey.has_cant())
  var found = List<Unchecked>()
  for rule in rules {
    if rule.check is :twist(length) { found.append(around(without_cant, length, survey)) }
  }

  found.sorted_by(stretch => stretch.span.from.units)
}

// Extends each gap by the length at both ends, and makes one of those that then meet.
fn around(without_cant: [Span], length: Length, survey: Survey) -> List<Unchecked> {
  var found = List<Unchecked>()
  for gap in without_cant {
    var from = max(gap.from - length, survey.start())
    if found.last() is some(last) and from <= last.span.to {
      from = last.span.from
      _ = found.pop()
    }

    found.push(Unchecked { span: Span { from, to: min(gap.to + length, survey.end()) }, length })
  }

  found
}

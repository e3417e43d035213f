// The terms in which `join` says what it needs and returns.
part of joining

// Whether the defect covers its samples and its worst reading, and has unbroken data all along it.
pub spec fn has_unbroken_data(defect: Defect, survey: Survey, has_data: [Bool]) -> Bool {
  run = defect.run
  run.last < survey.samples.size
    and defect.span.from <= survey.samples[run.first].distance
    and defect.span.to == survey.samples[run.last].distance
    and defect.span.covers(defect.worst.distance)
    and any first in 0..run.first + 1 {
      survey.samples[first].distance <= defect.span.from
        and gaps.is_unbroken(survey, has_data, Run { first, last: run.last })
    }
}

// Whether the later defect starts soon enough, and no data is missing since the earlier one.
pub spec fn are_near(
  earlier: Defect,
  later: Defect,
  survey: Survey,
  has_data: [Bool],
  within: Length,
) -> Bool {
  later.span.from - earlier.span.to <= within
    and every at in earlier.run.last + 1..later.run.first + 1 {
      gaps.is_linked(survey, has_data, at)
    }
}

// Whether each part from `first` to `last` is near the one before it, and the chain couldn't be
// longer.
pub spec fn is_whole_chain(
  parts: [Defect],
  first: Int,
  last: Int,
  survey: Survey,
  has_data: [Bool],
  within: Length,
) -> Bool {
  0 <= first <= last < parts.size
    and (every k in first + 1..last + 1 {
      are_near(parts[k - 1], parts[k], survey, has_data, within)
    })
    and (first == 0 or not are_near(parts[first - 1], parts[first], survey, has_data, within))
    and (last == parts.size - 1
      or not are_near(parts[last], parts[last + 1], survey, has_data, within))
}

// Whether the defect reaches from the first part to the last, and is rated as the first of the
// worst of them.
pub spec fn is_made_of(defect: Defect, parts: [Defect], first: Int, last: Int) -> Bool {
  0 <= first <= last < parts.size
    and defect.span.from == parts[first].span.from
    and defect.span.to == parts[last].span.to
    and defect.run.first == parts[first].run.first
    and defect.run.last == parts[last].run.last
    and (every k in first..last + 1 { parts[k].worst.deviation <= defect.worst.deviation })
    and any worst in first..last + 1 {
      defect.check == parts[worst].check
        and defect.worst == parts[worst].worst
        and defect.speed == parts[worst].speed
        and every k in first..worst { parts[k].worst.deviation < defect.worst.deviation }
    }
}

// Whether the part is of the same check, lies within the defect and is no slower.
pub spec fn takes_in(defect: Defect, part: Defect) -> Bool {
  defect.check == part.check
    and defect.run.first <= part.run.first
    and part.run.last <= defect.run.last
    and defect.span.from <= part.span.from
    and part.span.to <= defect.span.to
    and defect.speed <= part.speed
}

// Joins one check's nearby defects, since sensor noise breaks one bad spot into several.
part joining_terms, proofs/joining

import ./defects { Defect }
import ./gaps { Run }
import ./survey { Survey }
import ./units { Length, Span }

// Takes the check's defects in the order of travel, and which samples its sensor read.
pub fn join(parts: [Defect], survey: Survey, has_data: [Bool], within: Length) -> List<Defect> {
  require has_data.size == survey.samples.size
  proved require defects.are_in_order(parts) and defects.are_of_one_check(parts)
  proved require defects.worse_are_no_faster(parts)
  proved require every part in parts { has_unbroken_data(part, survey, has_data) }

  // Each defect is a whole chain of parts.
  claim every defect in result {
    any first in 0..parts.size {
      any last in 0..parts.size {
        is_whole_chain(parts, first, last, survey, has_data, within)
          and is_made_of(defect, parts, first, last)
      }
    }
  }

  // No part is lost or in two defects, and none gets a higher speed.
  claim every part in parts {
    any defect in result { takes_in(defect, part) }
  }

  claim every defect in result {
    any part in parts { takes_in(defect, part) }
  }

  claim every later, b in result {
    every earlier in 0..later {
      result[earlier].span.to < b.span.from and result[earlier].run.last < b.run.first
    }
  }

  // No defect reaches across missing data.
  claim every defect in result { has_unbroken_data(defect, survey, has_data) }

  var joined = List<Defect>(), next = 0
  while next < parts.size {
    // Each turn starts where no chain carries on, so the one that it finds can't reach further
    // back.
    invariant next == 0
      or next == parts.size
      or not are_near(parts[next - 1], parts[next], survey, has_data, within)

    invariant every defect in joined {
      next > 0
        and defect.span.to <= parts[next - 1].span.to
        and defect.run.last <= parts[next - 1].run.last
    }

    first = next
    next += 1
    while next < parts.size and can_join(parts[next - 1], parts[next], survey, has_data, within) {
      next += 1
    }

    defect = as_one(parts, first, next - 1)
    proof chain_has_unbroken_data(parts, first, next - 1, survey, has_data, within)
    proof chain_takes_in_its_parts(defect, parts, first, next - 1)

    // Parts that touch are always joined, so this defect is clear of the ones before it.
    prove if first > 0 { parts[first - 1].span.to < parts[first].span.from } by {
      touching_parts_are_near(parts[first - 1], parts[first], survey, has_data, within)
    }

    joined.push(defect)
  }

  joined
}

// Missing data keeps two defects apart however near they are, since nobody knows what is there.
fn can_join(
  earlier: Defect,
  later: Defect,
  survey: Survey,
  has_data: [Bool],
  within: Length,
) -> Bool {
  proved require has_unbroken_data(earlier, survey, has_data)
  claim result == are_near(earlier, later, survey, has_data, within)

  if later.span.from - earlier.span.to > within { return false }
  for at in earlier.run.last + 1..later.run.first + 1 {
    if gaps.follows_break(survey, has_data, at) { return false }
  }

  true
}

fn as_one(parts: [Defect], first: Size, last: Size) -> Defect {
  require first <= last < parts.size
  claim is_made_of(result, parts, first, last)

  worst =
    parts[first..last + 1].max_by(part => part.worst.deviation) else panic("a chain has a part")
  Defect {
    ..worst,
    run: Run { first: parts[first].run.first, last: parts[last].run.last },
    span: Span { from: parts[first].span.from, to: parts[last].span.to },
  }
}

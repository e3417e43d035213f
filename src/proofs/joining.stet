// The lemmas behind the claims of `join`.
part of joining

proof fn chain_takes_in_its_parts(defect: Defect, parts: [Defect], first: Int, last: Int) {
  require defects.are_in_order(parts) and defects.are_of_one_check(parts)
  require defects.worse_are_no_faster(parts) and is_made_of(defect, parts, first, last)
  claim every k in first..last + 1 { takes_in(defect, parts[k]) }
}

proof fn touching_parts_are_near(
  earlier: Defect,
  later: Defect,
  survey: Survey,
  has_data: [Bool],
  within: Length,
) {
  require has_unbroken_data(earlier, survey, has_data)
    and has_unbroken_data(later, survey, has_data)
  claim if later.span.from <= earlier.span.to { are_near(earlier, later, survey, has_data, within) }
}

proof fn chain_has_unbroken_data(
  parts: [Defect],
  first: Int,
  last: Int,
  survey: Survey,
  has_data: [Bool],
  within: Length,
) {
  require 0 <= first <= last < parts.size
  require every part in parts { has_unbroken_data(part, survey, has_data) }
  require every k in first + 1..last + 1 {
    are_near(parts[k - 1], parts[k], survey, has_data, within)
  }

  claim every at in parts[first].run.last + 1..parts[last].run.last + 1 {
    gaps.is_linked(survey, has_data, at)
  }

  if first < last {
    chain_has_unbroken_data(parts, first, last - 1, survey, has_data, within)
  }
}

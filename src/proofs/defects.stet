// The lemma behind the claims of `find`.
part of defects

proof fn one_for_each_run(
  found: [Defect],
  runs: [Run],
  survey: Survey,
  rule: Rule,
  readings: [Reading?],
) {
  require measuring.are_in_order(readings, survey) and found.size == runs.size
  require every k in 1..runs.size { runs[k - 1].last < runs[k].first }
  require every at, reading in readings {
    if speed_at(rule, reading) is not none {
      any run in runs { run.first <= at <= run.last }
    }
  }

  require every k, defect in found {
    defect.run == runs[k]
      and defect.check == rule.check
      and is_rated_by_worst(defect, rule, readings)
      and is_placed_by_distance(defect, survey, readings)
  }

  claim are_distinct(found)
  claim are_in_order(found) and are_of_one_check(found) and worse_are_no_faster(found)
  claim has_every_defect(found, survey, rule, readings)
}

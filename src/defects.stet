// Finds the defects for one check. It knows nothing of mileposts, so a jump in them can't lengthen
// or split a defect.
part proofs/defects

import ./gaps { Run }
import ./limits { Check, Rule }
import ./measuring { Reading }
import ./survey { Survey }
import ./units { Mph, Span }

// `run` is the over-limit samples, and `span` is the track that they were measured over. In a
// joined defect, both also have what lies between its parts.
pub data Defect { check: Check, run: Run, span: Span, worst: Reading, speed: Mph }

// The top speed that one reading allows, or none if it is missing or within the limits.
pub fn speed_at(rule: Rule, reading: Reading?) -> Mph? { rule.speed_for((try reading).deviation) }

pub fn over_limit(rule: Rule, readings: [Reading?]) -> List<Bool> {
  claim result.size == readings.size
  claim every at, is_over in result { is_over == (speed_at(rule, readings[at]) is not none) }

  readings.map(reading => speed_at(rule, reading) is not none)
}

// Whether the defect's worst reading is one of its own, none is worse, and it sets the speed.
pub spec fn is_rated_by_worst(defect: Defect, rule: Rule, readings: [Reading?]) -> Bool {
  defect.run.last < readings.size
    and (any at in defect.run.first..defect.run.last + 1 { readings[at] == defect.worst })
    and (every at in defect.run.first..defect.run.last + 1 {
      readings[at] is some(reading) and reading.deviation <= defect.worst.deviation
    })
    and rule.speed_for(defect.worst.deviation) == defect.speed
}

// Whether the defect reaches from where its first reading starts to its last sample.
pub spec fn is_placed_by_distance(defect: Defect, survey: Survey, readings: [Reading?]) -> Bool {
  defect.run.last < min(survey.samples.size, readings.size)
    and readings[defect.run.first] is some(first)
    and defect.span.from == first.from
    and defect.span.to == survey.samples[defect.run.last].distance
}

// Whether the rule is broken at this sample and the one before it, with no rows missing between.
pub spec fn carries_on(survey: Survey, rule: Rule, readings: [Reading?], at: Int) -> Bool {
  1 <= at < readings.size
    and at < survey.samples.size
    and speed_at(rule, readings[at - 1]) is not none
    and speed_at(rule, readings[at]) is not none
    and not survey.skips_before(at)
}

// Whether the defect is a whole run of this rule's over-limit samples, and is rightly described.
pub spec fn is_defect_of(defect: Defect, survey: Survey, rule: Rule, readings: [Reading?]) -> Bool {
  run = defect.run
  defect.check == rule.check
    and (every at in run.first + 1..run.last + 1 { carries_on(survey, rule, readings, at) })
    and not carries_on(survey, rule, readings, run.first)
    and not carries_on(survey, rule, readings, run.last + 1)
    and is_rated_by_worst(defect, rule, readings)
    and is_placed_by_distance(defect, survey, readings)
}

// Whether each over-limit sample is in a defect of its own check, no faster than the rule allows.
pub spec fn has_every_defect(
  found: [Defect],
  survey: Survey,
  rule: Rule,
  readings: [Reading?],
) -> Bool {
  readings.size == survey.samples.size and every at, reading in readings {
    if speed_at(rule, reading) is some(speed) {
      any defect in found {
        defect.check == rule.check
          and defect.run.first <= at <= defect.run.last
          and defect.span.covers(survey.samples[at].distance)
          and reading is some(taken)
          and defect.span.from <= taken.from
          and defect.speed <= speed
      }
    }
  }
}

// Whether no sample is in two defects of one check.
pub spec fn are_distinct(found: [Defect]) -> Bool {
  every later, b in found {
    every earlier in 0..later {
      a = found[earlier]
      a.check != b.check or a.run.last < b.run.first or b.run.last < a.run.first
    }
  }
}

// Whether the defects are in the order of travel.
pub spec fn are_in_order(found: [Defect]) -> Bool {
  every later, b in found {
    every earlier in 0..later {
      a = found[earlier]
      a.run.last < b.run.first and a.span.from <= b.span.from and a.span.to <= b.span.to
    }
  }
}

pub spec fn are_of_one_check(found: [Defect]) -> Bool {
  every a in found {
    every b in found { a.check == b.check }
  }
}

pub spec fn worse_are_no_faster(found: [Defect]) -> Bool {
  every a in found {
    every b in found {
      if a.worst.deviation <= b.worst.deviation { b.speed <= a.speed }
    }
  }
}

pub fn find(survey: Survey, rule: Rule, readings: [Reading?]) -> List<Defect> {
  require readings.size == survey.samples.size
  proved require measuring.are_in_order(readings, survey)

  // A defect is a whole run of over-limit samples, with no missing data in it.
  claim result.map(defect => defect.run) == gaps.runs(survey, over_limit(rule, readings))
  claim every defect in result { is_defect_of(defect, survey, rule, readings) }
  claim are_distinct(result)
  claim are_in_order(result) and are_of_one_check(result) and worse_are_no_faster(result)

  // No train is let over an over-limit reading faster than the table allows.
  claim has_every_defect(result, survey, rule, readings)

  runs = gaps.runs(survey, over_limit(rule, readings))
  found = runs.map(run => describe(run, survey, rule, readings))
  proof one_for_each_run(found, runs, survey, rule, readings)
  found
}

fn describe(run: Run, survey: Survey, rule: Rule, readings: [Reading?]) -> Defect {
  require run.last < readings.size and readings.size == survey.samples.size
  claim result.run == run and result.check == rule.check
  claim is_rated_by_worst(result, rule, readings)
    and is_placed_by_distance(result, survey, readings)

  first = readings[run.first] else panic("an over-limit sample has a reading")
  var worst = first
  for at in run.first + 1..run.last + 1 {
    reading = readings[at] else panic("an over-limit sample has a reading")
    if reading.deviation > worst.deviation { worst = reading }
  }

  span = Span { from: first.from, to: survey.samples[run.last].distance }
  speed = rule.speed_for(worst.deviation) else panic("the worst reading is over a limit")
  Defect { check: rule.check, run, span, worst, speed }
}

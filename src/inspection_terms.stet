// The terms in which `inspect` says what it returns.
part of inspection

pub spec fn lists_all_defects(
  found: [Defect],
  survey: Survey,
  rules: [Rule],
  design: Design,
) -> Bool {
  every rule in rules {
    measuring.readings(survey, rule.check, design) returns _
      and defects.has_every_defect(
        found,
        survey,
        rule,
        measuring.readings(survey, rule.check, design),
      )
  }
}

pub spec fn lists_only_defects(
  found: [Defect],
  survey: Survey,
  rules: [Rule],
  design: Design,
) -> Bool {
  every defect in found {
    any rule in rules {
      measuring.readings(survey, rule.check, design) returns _
        and defects.is_defect_of(
          defect,
          survey,
          rule,
          measuring.readings(survey, rule.check, design),
        )
    }
  }
}

// Whether the defects are just those that are found for each rule, down to which of equally bad
// readings each has as its worst.
spec fn gathers_each_rule(
  found: [Defect],
  survey: Survey,
  rules: [Rule],
  design: Design,
  join: Length?,
) -> Bool {
  (every rule in rules {
    defects_of(survey, rule, design, join) returns _
      and every defect in defects_of(survey, rule, design, join) { found.has(defect) }
  })
    and every defect in found {
      any rule in rules {
        defects_of(survey, rule, design, join) returns _
          and defects_of(survey, rule, design, join).has(defect)
      }
    }
}

// Whether the defect has what its check needs: unbroken data from that check's sensor, and for a
// twist, at least the twist's length.
spec fn suits_its_check(defect: Defect, survey: Survey) -> Bool {
  joining.has_unbroken_data(defect, survey, measuring.has_data(survey, defect.check))
    and if defect.check is :twist(length) { defect.span.to - defect.span.from >= length }
}

// Whether no two defects of one check touch or overlap.
pub spec fn are_apart(found: [Defect]) -> Bool {
  every later, b in found {
    every earlier in 0..later {
      a = found[earlier]
      a.check != b.check or a.span.to < b.span.from or b.span.to < a.span.from
    }
  }
}

spec fn lies_within(part: Defect, defect: Defect) -> Bool {
  defect.check == part.check
    and defect.span.covers(part.span.from)
    and defect.span.covers(part.span.to)
}

pub spec fn lies_within_just_one(part: Defect, found: [Defect]) -> Bool {
  (any defect in found { lies_within(part, defect) }) and every later, defect in found {
    every earlier in 0..later {
      not (lies_within(part, found[earlier]) and lies_within(part, defect))
    }
  }
}

// Whether the zones hold trains to the speed that the rule allows at each over-limit sample.
pub spec fn obeys(
  limited: [Zone],
  survey: Survey,
  rule: Rule,
  readings: [measuring.Reading?],
) -> Bool {
  readings.size == survey.samples.size and every at, reading in readings {
    if defects.speed_at(rule, reading) is some(speed) {
      zones.is_held_to(limited, survey.samples[at].distance, speed)
    }
  }
}

// Whether the sample's gauge or cant is out by more than this much.
spec fn is_out_by(over: Inches, sample: Sample, check: Check, design: Design) -> Bool {
  match check {
    :wide_gauge => sample.gauge is some(gauge) and gauge > design.gauge + over
    :narrow_gauge => sample.gauge is some(gauge) and gauge < design.gauge - over
    :cant => sample.cant is some(cant)
      and (cant > design.cant_at(sample.distance) + over
        or cant < design.cant_at(sample.distance) - over)
    :total_cant => sample.cant is some(cant) and (cant > over or cant < -over)
    :twist(_) => false
  }
}

// Whether the check's defects cover each sample that breaks one of its rows, and no other. A twist
// defect also covers the track behind its samples.
pub spec fn covers_just_bad_samples(
  found: [Defect],
  survey: Survey,
  rule: Rule,
  design: Design,
) -> Bool {
  rule.check is :twist(_) or every sample in survey.samples {
    (any defect in found {
      defect.check == rule.check and defect.span.covers(sample.distance)
    }) == any limit in rule.limits { is_out_by(limit.over, sample, rule.check, design) }
  }
}

// Whether two samples are a twist's length apart, and their cant differs by more than this much.
spec fn is_twisted_by(over: Inches, near: Sample, far: Sample, check: Check) -> Bool {
  check is :twist(length)
    and far.distance - near.distance == length
    and near.cant is some(a)
    and far.cant is some(b)
    and (a - b > over or b - a > over)
}

// Whether no train is let over bad track faster than any of the rule's rows allows. It is stated in
// the files' own numbers, so that it shares no mistake with the code that makes readings of them.
pub spec fn slows_bad_track(limited: [Zone], survey: Survey, rule: Rule, design: Design) -> Bool {
  every limit in rule.limits {
    every sample in survey.samples {
      if is_out_by(limit.over, sample, rule.check, design) {
        zones.is_held_to(limited, sample.distance, limit.speed)
      }
    }
  }
}

// The same for twist, on all the track between two samples that are its length apart.
pub spec fn slows_twisted_track(limited: [Zone], survey: Survey, rule: Rule) -> Bool {
  every limit in rule.limits {
    every last, far in survey.samples {
      every first in 0..last {
        near = survey.samples[first]
        if is_twisted_by(limit.over, near, far, rule.check)
            and twist.has_cant_throughout(survey, first, last) {
          is_held_along(limited, near.distance, far.distance, limit.speed)
        }
      }
    }
  }
}

// Whether a place is between two samples, and the cant there, on the straight line between theirs,
// differs from another sample's by more than this much.
spec fn differs_by(
  over: Inches,
  other: Sample,
  place: Feet,
  before: Sample,
  after: Sample,
) -> Bool {
  some(cant) = other.cant else return false
  some(a) = before.cant else return false
  some(b) = after.cant else return false
  behind = place.units - before.distance.units
  ahead = after.distance.units - place.units
  excess = (a.units - cant.units) * ahead + (b.units - cant.units) * behind
  behind > 0 and ahead > 0 and max(excess, -excess) > over.units * (behind + ahead)
}

// The same where the length has a sample at just one end, whichever end the car came to first.
pub spec fn slows_twist_either_way(limited: [Zone], survey: Survey, rule: Rule) -> Bool {
  :twist(length) = rule.check else return true
  samples = survey.samples
  every limit in rule.limits {
    every last, far in samples {
      every first in 0..last {
        near = samples[first]
        if twist.has_cant_throughout(survey, first, last) {
          (if differs_by(limit.over, near, near.distance + length, samples[last - 1], far) {
            is_held_along(limited, near.distance, near.distance + length, limit.speed)
          })
            and if differs_by(limit.over, far, far.distance - length, near, samples[first + 1]) {
              is_held_along(limited, far.distance - length, far.distance, limit.speed)
            }
        }
      }
    }
  }
}

spec fn is_held_along(limited: [Zone], from: Feet, to: Feet, speed: Int) -> Bool {
  every place: Feet {
    if from <= place <= to { zones.is_held_to(limited, place, speed) }
  }
}

pub spec fn spans_without(missing: Missing, stretches: [UnmeasuredTrack]) -> [Span] {
  stretches.filter(stretch => stretch.missing == missing).map(stretch => stretch.span)
}

// Whether each sensor's gaps are listed under its own name, and so is cant that gives no twist.
pub spec fn lists_all_missing(stretches: [UnmeasuredTrack], survey: Survey, rules: [Rule]) -> Bool {
  gaps.lists_every_gap(spans_without(:gauge, stretches), survey, survey.has_gauge)
    and gaps.lists_every_gap(spans_without(:cant, stretches), survey, survey.has_cant)
    and every rule in rules {
      if rule.check is :twist(length) {
        twist.lists_every_short_run(spans_without(:twist(length), stretches), survey, length)
      }
    }
}

// Whether the stretch really lacks what it says, from one end to the other.
pub spec fn UnmeasuredTrack.is_true_of(self, survey: Survey) -> Bool {
  match @missing {
    :gauge => gaps.is_gap(@span, survey, survey.has_gauge)
    :cant => gaps.is_gap(@span, survey, survey.has_cant)
    :twist(length) => twist.is_too_short(@span, survey, survey.has_cant, length)
  }
}

// Whether this check needs the data that is missing.
pub spec fn Missing.affects(self, check: Check) -> Bool {
  match self {
    :gauge => check is :wide_gauge | :narrow_gauge
    :cant => check is :cant | :total_cant | :twist(_)
    :twist(length) => check is :twist(checked) and checked == length
  }
}

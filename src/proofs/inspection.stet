// The lemmas behind the claims of `inspect`.
part of inspection

// Its sensor gave data for all the track that a defect covers, with any length of twist behind it.
proof fn defect_suits_its_check(defect: Defect, survey: Survey, rule: Rule, design: Design) {
  require defects.is_defect_of(defect, survey, rule, measuring.readings(survey, rule.check, design))
  claim joining.has_unbroken_data(defect, survey, measuring.has_data(survey, rule.check))
  claim suits_its_check(defect, survey)

  run = defect.run
  prove every at in run.first..run.last + 1 { measuring.is_measured_at(survey, at, rule.check) }

  // Each check's run is unbroken in its own sensor's data.
  match rule.check {
    :wide_gauge | :narrow_gauge => { prove gaps.is_unbroken(survey, survey.has_gauge, run) }
    :cant | :total_cant => { prove gaps.is_unbroken(survey, survey.has_cant, run) }
    :twist(length) => {
      prove gaps.is_unbroken(survey, survey.has_cant, run)
      prove every first in 0..run.first {
        if twist.has_cant_throughout(survey, first, run.first) {
          gaps.is_unbroken(survey, survey.has_cant, gaps.Run { first, last: run.last })
        }
      }
    }
  }
}

proof fn defects_are_on_measured_track(
  found: [Defect],
  stretches: [UnmeasuredTrack],
  survey: Survey,
) {
  require every defect in found { suits_its_check(defect, survey) }
  require every stretch in stretches { stretch.is_true_of(survey) }
  claim every defect in found {
    survey.includes(defect.span) and defect.span.covers(defect.worst.distance)
  }

  claim every defect in found {
    every stretch in stretches {
      if stretch.missing.affects(defect.check) { defect.span.is_clear_of(stretch.span) }
    }
  }

  prove every defect in found {
    every stretch in stretches {
      if stretch.missing.affects(defect.check) { defect.span.is_clear_of(stretch.span) }
    }
  } by {
    // A defect is on unbroken data, which no kind of unmeasured stretch reaches into.
    stays_clear(defect, stretch, survey)
  }
}

proof fn stays_clear(defect: Defect, stretch: UnmeasuredTrack, survey: Survey) {
  require suits_its_check(defect, survey)
  require stretch.is_true_of(survey) and stretch.missing.affects(defect.check)
  claim defect.span.is_clear_of(stretch.span)

  match stretch.missing {
    :gauge => gaps.measured_is_clear_of_gap(defect.span, stretch.span, survey, survey.has_gauge)
    :cant => gaps.measured_is_clear_of_gap(defect.span, stretch.span, survey, survey.has_cant)
    :twist(length) => twist.measured_is_clear_of_short_run(
      defect.span, stretch.span, survey, survey.has_cant, length,
    )
  }
}

proof fn just_bad_samples_are_covered(
  found: [Defect],
  survey: Survey,
  rules: [Rule],
  design: Design,
) {
  require limits.has_each_check_once(rules)
  require lists_all_defects(found, survey, rules, design)
  require lists_only_defects(found, survey, rules, design)
  claim every rule in rules { covers_just_bad_samples(found, survey, rule, design) }

  prove every rule in rules { covers_just_bad_samples(found, survey, rule, design) } by {
    rule_covers_just_bad_samples(found, survey, rule, design)
  }
}

proof fn rule_covers_just_bad_samples(found: [Defect], survey: Survey, rule: Rule, design: Design) {
  spec taken = measuring.readings(survey, rule.check, design)

  require defects.has_every_defect(found, survey, rule, taken)
  require every defect in found {
    if defect.check == rule.check { defects.is_defect_of(defect, survey, rule, taken) }
  }

  claim covers_just_bad_samples(found, survey, rule, design)

  // Samples are in order of distance, so a defect covers only those of its own run.
  if rule.check is not :twist(_) {
    prove every at, sample in survey.samples {
      every defect in found {
        if defect.check == rule.check and defect.span.covers(sample.distance) {
          defect.run.first <= at <= defect.run.last
        }
      }
    }
  }
}

proof fn zones_cover_bad_track(
  found: [Defect],
  limited: [Zone],
  survey: Survey,
  rules: [Rule],
  design: Design,
) {
  require lists_all_defects(found, survey, rules, design)
  require zones.govern(limited, as_zones(found))
  require every defect in found { survey.includes(defect.span) }
  claim every zone in limited { survey.includes(zone.span) }
  claim every rule in rules {
    obeys(limited, survey, rule, measuring.readings(survey, rule.check, design))
  }

  claim every rule in rules {
    slows_bad_track(limited, survey, rule, design)
      and slows_twisted_track(limited, survey, rule)
      and slows_twist_either_way(limited, survey, rule)
  }

  prove every zone in limited {
    zone.span.covers(zone.span.from)
      and zone.span.covers(zone.span.to)
      and survey.includes(zone.span)
  }

  prove every rule in rules {
    slows_bad_track(limited, survey, rule, design)
      and slows_twisted_track(limited, survey, rule)
      and slows_twist_either_way(limited, survey, rule)
  } by {
    bad_track_is_slowed(found, limited, survey, rule, design)
  }
}

proof fn bad_track_is_slowed(
  found: [Defect],
  limited: [Zone],
  survey: Survey,
  rule: Rule,
  design: Design,
) {
  require defects.has_every_defect(
    found,
    survey,
    rule,
    measuring.readings(survey, rule.check, design),
  )
  require every defect in found {
    every place: Feet {
      if defect.span.covers(place) { zones.is_held_to(limited, place, defect.speed) }
    }
  }

  claim slows_bad_track(limited, survey, rule, design)
  claim slows_twisted_track(limited, survey, rule)
  claim slows_twist_either_way(limited, survey, rule)

  if rule.check is :twist(length) {
    samples = survey.samples
    prove every limit in rule.limits {
      every last, far in samples {
        every first in 0..last {
          near = samples[first]
          if twist.has_cant_throughout(survey, first, last) {
            (if is_twisted_by(limit.over, near, far, rule.check) {
              is_held_along(limited, near.distance, far.distance, limit.speed)
            })
              and (if differs_by(limit.over, near, near.distance + length, samples[last - 1], far) {
                is_held_along(limited, near.distance, near.distance + length, limit.speed)
              })
              and if differs_by(limit.over, far, far.distance - length, near, samples[first + 1]) {
                is_held_along(limited, far.distance - length, far.distance, limit.speed)
              }
          }
        }
      }
    } by {
      if twist.has_cant_throughout(survey, first, last)
          and twist.readings(survey, length)[last] is some(worst) {
        no_length_is_worse(worst, limit.over, survey, first, last, length)
      }
    }
  }
}

// A sample's twist is over a limit if that of any of its lengths is.
proof fn no_length_is_worse(
  worst: twist.Twist,
  over: Inches,
  survey: Survey,
  first: Size,
  last: Size,
  length: Length,
) {
  require first < last and twist.has_cant_throughout(survey, first, last)
  require worst.is_at(survey, last, length)

  spec samples = survey.samples
  spec near = samples[first]
  spec far = samples[last]
  claim if is_twisted_by(over, near, far, :twist(length)) { worst.size > over }
  claim if differs_by(over, near, near.distance + length, samples[last - 1], far) {
    worst.size > over and worst.from <= near.distance
  }

  claim if differs_by(over, far, far.distance - length, near, samples[first + 1]) {
    worst.size > over
  }
}

proof fn nothing_missing_is_left_out(all: [UnmeasuredTrack], survey: Survey, rules: [Rule]) {
  require has_all(all, gaps.find(survey, survey.has_gauge), :gauge)
  require has_all(all, gaps.find(survey, survey.has_cant), :cant)
  require every rule in rules {
    if rule.check is :twist(length) {
      has_all(all, twist.too_short(survey, length), :twist(length))
    }
  }

  claim lists_all_missing(all, survey, rules)

  without_gauge = gaps.find(survey, survey.has_gauge)
  without_cant = gaps.find(survey, survey.has_cant)
  prove gaps.lists_every_gap(spans_without(:gauge, all), survey, survey.has_gauge) by {
    keeps_spans(all, without_gauge, :gauge)
  }

  prove gaps.lists_every_gap(spans_without(:cant, all), survey, survey.has_cant) by {
    keeps_spans(all, without_cant, :cant)
  }

  prove every rule in rules {
    if rule.check is :twist(length) {
      twist.lists_every_short_run(spans_without(:twist(length), all), survey, length)
    }
  }
}

spec fn has_all(stretches: [UnmeasuredTrack], spans: [Span], missing: Missing) -> Bool {
  every span in spans {
    any stretch in stretches { stretch.span == span and stretch.missing == missing }
  }
}

proof fn keeps_spans(stretches: [UnmeasuredTrack], spans: [Span], missing: Missing) {
  require has_all(stretches, spans, missing)
  claim every span in spans { spans_without(missing, stretches).has(span) }
}

proof fn each_part_is_taken_in(
  apart: [Defect],
  joined: [Defect],
  survey: Survey,
  rules: [Rule],
  design: Design,
  within: Length,
) {
  require gathers_each_rule(apart, survey, rules, design, none)
  require gathers_each_rule(joined, survey, rules, design, within)
  claim every part in apart {
    any defect in joined { joining.takes_in(defect, part) }
  }

  prove every rule in rules {
    every part in defects_of(survey, rule, design, none) {
      any defect in defects_of(survey, rule, design, within) { joining.takes_in(defect, part) }
    }
  }
}

proof fn no_limit_is_raised(apart: Findings, joined: Findings) {
  require zones.govern(apart.zones, as_zones(apart.defects))
  require zones.govern(joined.zones, as_zones(joined.defects))
  require every part in apart.defects {
    any defect in joined.defects { joining.takes_in(defect, part) }
  }

  claim every zone in apart.zones {
    is_held_along(joined.zones, zone.span.from, zone.span.to, zone.speed)
  }

  prove every part in apart.defects {
    is_held_along(joined.zones, part.span.from, part.span.to, part.speed)
  }
}

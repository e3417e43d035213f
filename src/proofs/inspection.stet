// The lemmas behind the claims of `inspect`.
part of inspection

proof fn defects_are_on_measured_track(
  found: [Defect],
  stretches: [Unmeasured],
  survey: Survey,
  rules: [Rule],
  nominal: Gauge,
) {
  require lists_only_defects(found, survey, rules, nominal)
  require every stretch in stretches { stretch.is_true_of(survey) }
  claim every defect in found {
    survey.includes(defect.span) and defect.span.covers(defect.worst.at)
  }

  claim every defect in found {
    every stretch in stretches {
      if stretch.missing.affects(defect.check) { defect.span.is_clear_of(stretch.span) }
    }
  }

  prove every defect in found {
    every rule in rules {
      every stretch in stretches {
        if defects.is_defect_of(defect, survey, rule, defects.readings(survey, rule.check, nominal))
            and stretch.missing.affects(defect.check) {
          defect.span.is_clear_of(stretch.span)
        }
      }
    }
  } by {
    stays_clear(defect, stretch, survey, rule, nominal)
  }

  prove every defect in found {
    every rule in rules {
      if defects.is_defect_of(defect, survey, rule, defects.readings(survey, rule.check, nominal)) {
        survey.includes(defect.span) and defect.span.covers(defect.worst.at)
      }
    }
  }
}

proof fn stays_clear(
  defect: Defect,
  stretch: Unmeasured,
  survey: Survey,
  rule: Rule,
  nominal: Gauge,
) {
  require defects.is_defect_of(defect, survey, rule, defects.readings(survey, rule.check, nominal))
  require stretch.is_true_of(survey) and stretch.missing.affects(defect.check)
  claim defect.span.is_clear_of(stretch.span)

  defects.lies_on_measured_track(defect, survey, rule, nominal)
  match stretch.missing {
    :gauge => gaps.measured_is_clear_of_gap(defect.span, stretch.span, survey, survey.has_gauge())
    :cant => gaps.measured_is_clear_of_gap(defect.span, stretch.span, survey, survey.has_cant())
    :twist(length) => twist.measured_is_clear_of_short_run(
      defect.span,
      stretch.span,
      survey,
      survey.has_cant(),
      length,
    )
  }
}

proof fn zones_cover_bad_track(
  found: [Defect],
  limited: [Zone],
  survey: Survey,
  rules: [Rule],
  nominal: Gauge,
) {
  require lists_all_defects(found, survey, rules, nominal)
  require lists_only_defects(found, survey, rules, nominal)
  require zones.govern(limited, as_zones(found))
  require every defect in found { survey.includes(defect.span) }
  claim every zone in limited { survey.includes(zone.span) }
  claim every rule in rules {
    obeys(limited, survey, rule, defects.readings(survey, rule.check, nominal))
  }

  claim every rule in rules {
    slows_bad_track(limited, survey, rule, nominal) and slows_twisted_track(limited, survey, rule)
  }

  prove every zone in limited {
    zone.span.covers(zone.span.from)
      and zone.span.covers(zone.span.to)
      and survey.includes(zone.span)
  }

  prove every defect in found {
    every place: Feet {
      if defect.span.covers(place) { zones.is_held_to(limited, place, defect.speed) }
    }
  }

  prove every rule in rules {
    slows_bad_track(limited, survey, rule, nominal) and slows_twisted_track(limited, survey, rule)
  } by {
    bad_track_is_slowed(found, limited, survey, rule, nominal)
  }
}

proof fn bad_track_is_slowed(
  found: [Defect],
  limited: [Zone],
  survey: Survey,
  rule: Rule,
  nominal: Gauge,
) {
  require defects.has_every_defect(
    found,
    survey,
    rule,
    defects.readings(survey, rule.check, nominal),
  )
  require every defect in found { defects.is_placed_by_distance(defect, survey) }
  require every defect in found {
    every place: Feet {
      if defect.span.covers(place) { zones.is_held_to(limited, place, defect.speed) }
    }
  }

  claim slows_bad_track(limited, survey, rule, nominal)
  claim slows_twisted_track(limited, survey, rule)

  readings = defects.readings(survey, rule.check, nominal)

  prove every limit in rule.limits {
    every last, far in survey.samples {
      every first in 0..last {
        if is_twisted_by(limit.over, survey.samples[first], far, rule.check)
            and twist.has_cant_throughout(survey, first, last) {
          any defect in found {
            defect.span.from <= survey.samples[first].distance
              and far.distance <= defect.span.to
              and defect.speed <= limit.speed
          }
        }
      }
    }
  } by {
    if rule.check is :twist(length) and readings[last] is some(reading) {
      twist.is_exact_between_samples(reading.value, survey, first, last, length)
    }
  }
}

proof fn nothing_missing_is_left_out(all: [Unmeasured], survey: Survey, rules: [Rule]) {
  require has_all(all, gaps.unmeasured(survey, survey.has_gauge()), :gauge)
  require has_all(all, gaps.unmeasured(survey, survey.has_cant()), :cant)
  require every rule in rules {
    if rule.check is :twist(length) {
      has_all(all, twist.too_short(survey, length), :twist(length))
    }
  }

  claim lists_all_missing(all, survey, rules)

  without_gauge = gaps.unmeasured(survey, survey.has_gauge())
  without_cant = gaps.unmeasured(survey, survey.has_cant())
  prove gaps.lists_every_gap(spans_without(:gauge, all), survey, survey.has_gauge()) by {
    keeps_spans(all, without_gauge, :gauge)
  }

  prove gaps.lists_every_gap(spans_without(:cant, all), survey, survey.has_cant()) by {
    keeps_spans(all, without_cant, :cant)
  }

  prove every rule in rules {
    if rule.check is :twist(length) {
      twist.lists_every_short_run(spans_without(:twist(length), all), survey, length)
    }
  }
}

spec fn has_all(stretches: [Unmeasured], spans: [Span], missing: Missing) -> Bool {
  every span in spans {
    any stretch in stretches { stretch.span == span and stretch.missing == missing }
  }
}

proof fn keeps_spans(stretches: [Unmeasured], spans: [Span], missing: Missing) {
  require has_all(stretches, spans, missing)
  claim every span in spans { spans_without(missing, stretches).has(span) }
}

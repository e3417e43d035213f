// Applies the whole table to a survey. Everything here is in distance traveled.
import ./defects { Defect }
import ./gaps
import ./limits { Check, Rule }
import ./survey { Sample, Survey }
import ./twist
import ./units { Feet, Gauge, Inches, Length, Span }
import ./zones { Zone }

// Twist is missing wherever cant is. It is only named where cant was measured too briefly.
pub type Missing = gauge | cant | twist(Length)

pub data Unmeasured { span: Span, missing: Missing }

// Each list is in the order of travel.
pub data Findings { defects: List<Defect>, zones: List<Zone>, unmeasured: List<Unmeasured> }

// Whether the zones hold trains to the speed that the rule allows at each over-limit sample.
pub spec fn obeys(
  limited: [Zone],
  survey: Survey,
  rule: Rule,
  readings: [defects.Reading?],
) -> Bool {
  readings.size == survey.samples.size and every at, reading in readings {
    if defects.speed_at(rule, reading) is some(speed) {
      zones.is_held_to(limited, survey.samples[at].distance, speed)
    }
  }
}

// Whether the sample's gauge or cant is out by more than this much.
spec fn is_out_by(over: Inches, sample: Sample, check: Check, nominal: Gauge) -> Bool {
  match check {
    :wide_gauge => sample.gauge is some(gauge) and gauge > nominal + over
    :narrow_gauge => sample.gauge is some(gauge) and gauge < nominal - over
    :cant => sample.cant is some(cant) and (cant > over or cant < -over)
    :twist(_) => false
  }
}

// Whether two samples are a twist's length apart, and their cant differs by more than this much.
spec fn is_twisted_by(over: Inches, near: Sample, far: Sample, check: Check) -> Bool {
  check is :twist(length)
    and far.distance - near.distance == length
    and near.cant is some(a)
    and far.cant is some(b)
    and (a - b > over or b - a > over)
}

// Whether no train is let over bad track faster than any of the rule's rows allows. It is stated in
// the files' own numbers, so that it shares no mistake with the code that makes readings of them.
pub spec fn slows_bad_track(limited: [Zone], survey: Survey, rule: Rule, nominal: Gauge) -> Bool {
  every limit in rule.limits {
    every sample in survey.samples {
      if is_out_by(limit.over, sample, rule.check, nominal) {
        zones.is_held_to(limited, sample.distance, limit.speed)
      }
    }
  }
}

// The same for twist, on all the track between two samples that are its length apart.
pub spec fn slows_twisted_track(limited: [Zone], survey: Survey, rule: Rule) -> Bool {
  every limit in rule.limits {
    every last, far in survey.samples {
      every first in 0..last {
        near = survey.samples[first]
        if is_twisted_by(limit.over, near, far, rule.check)
            and twist.has_cant_throughout(survey, first, last) {
          every place: Feet {
            if near.distance <= place <= far.distance {
              zones.is_held_to(limited, place, limit.speed)
            }
          }
        }
      }
    }
  }
}

pub spec fn spans_without(missing: Missing, stretches: [Unmeasured]) -> [Span] {
  stretches.filter(stretch => stretch.missing == missing).map(stretch => stretch.span)
}

// Whether each sensor's gaps are listed under its own name, and so is cant that gives no twist.
pub spec fn lists_all_missing(stretches: [Unmeasured], survey: Survey, rules: [Rule]) -> Bool {
  gaps.lists_every_gap(spans_without(:gauge, stretches), survey, survey.has_gauge())
    and gaps.lists_every_gap(spans_without(:cant, stretches), survey, survey.has_cant())
    and every rule in rules {
      if rule.check is :twist(length) {
        twist.lists_every_short_run(spans_without(:twist(length), stretches), survey, length)
      }
    }
}

// Whether the stretch really lacks what it says, from one end to the other.
pub spec fn Unmeasured.is_true_of(self, survey: Survey) -> Bool {
  match @missing {
    :gauge => gaps.is_gap(@span, survey, survey.has_gauge())
    :cant => gaps.is_gap(@span, survey, survey.has_cant())
    :twist(length) => twist.is_too_short(@span, survey, survey.has_cant(), length)
  }
}

// Whether this check needs the data that is missing.
pub spec fn Missing.affects(self, check: Check) -> Bool {
  match self {
    :gauge => check is :wide_gauge | :narrow_gauge
    :cant => check is :cant | :twist(_)
    :twist(length) => check is :twist(checked) and checked == length
  }
}

pub fn inspect(survey: Survey, rules: [Rule], nominal: Gauge) -> Findings {
  // The defects are just those that the table calls for, each listed once.
  claim every rule in rules {
    defects.has_every_defect(
      result.defects,
      survey,
      rule,
      defects.readings(survey, rule.check, nominal),
    )
  }

  claim every defect in result.defects {
    any rule in rules {
      defects.is_defect_of(defect, survey, rule, defects.readings(survey, rule.check, nominal))
    }
  }

  claim if limits.has_each_check_once(rules) { defects.are_distinct(result.defects) }

  // The speed limits are just those that the listed defects call for.
  claim zones.govern(result.zones, as_zones(result.defects))
  claim every rule in rules {
    obeys(result.zones, survey, rule, defects.readings(survey, rule.check, nominal))
  }

  claim every rule in rules { slows_bad_track(result.zones, survey, rule, nominal) }
  claim every rule in rules { slows_twisted_track(result.zones, survey, rule) }

  // The unmeasured stretches are just those that lack data.
  claim lists_all_missing(result.unmeasured, survey, rules)
  claim every stretch in result.unmeasured { stretch.is_true_of(survey) }

  // No defect reaches into track that is listed as unmeasured for it.
  claim every defect in result.defects {
    every stretch in result.unmeasured {
      if stretch.missing.affects(defect.check) { defect.span.is_clear_of(stretch.span) }
    }
  }

  // The report can give each of these a milepost, and a crew finds the worst reading in its defect.
  claim every defect in result.defects {
    survey.includes(defect.span) and defect.span.covers(defect.worst.at)
  }

  claim every zone in result.zones { survey.includes(zone.span) }
  claim every stretch in result.unmeasured { survey.includes(stretch.span) }

  var found = List<Defect>()
  for done, rule in rules {
    invariant every earlier in rules[..done] {
      defects.has_every_defect(
        found,
        survey,
        earlier,
        defects.readings(survey, earlier.check, nominal),
      )
    }

    invariant every defect in found {
      any earlier in rules[..done] {
        defects.is_defect_of(
          defect,
          survey,
          earlier,
          defects.readings(survey, earlier.check, nominal),
        )
      }
    }

    invariant if limits.has_each_check_once(rules) { defects.are_distinct(found) }

    found.append(defects.find(survey, rule, defects.readings(survey, rule.check, nominal)))
  }

  found.sort_by(defect => defect.span.from.units)
  stretches = unmeasured(survey, rules)
  prove every defect in found {
    every rule in rules {
      every stretch in stretches {
        if defects.is_defect_of(defect, survey, rule, defects.readings(survey, rule.check, nominal))
            and stretch.missing.affects(defect.check) {
          defect.span.is_clear_of(stretch.span)
        }
      }
    }
  } by {
    stays_clear(defect, stretch, survey, rule, nominal)
  }

  prove every defect in found {
    every rule in rules {
      if defects.is_defect_of(defect, survey, rule, defects.readings(survey, rule.check, nominal)) {
        survey.includes(defect.span) and defect.span.covers(defect.worst.at)
      }
    }
  } by {
    defects.lies_on_measured_track(defect, survey, rule, nominal)
  }

  limited = zones.governing(as_zones(found))
  prove every zone in limited {
    zone.span.covers(zone.span.from)
      and zone.span.covers(zone.span.to)
      and survey.includes(zone.span)
  }

  prove every defect in found { defects.is_placed_by_distance(defect, survey) }
  prove every defect in found {
    every place: Feet {
      if defect.span.covers(place) { zones.is_held_to(limited, place, defect.speed) }
    }
  }

  prove every rule in rules {
    slows_bad_track(limited, survey, rule, nominal) and slows_twisted_track(limited, survey, rule)
  } by {
    bad_track_is_slowed(found, limited, survey, rule, nominal)
  }

  Findings { zones: limited, defects: found, unmeasured: stretches }
}

proof fn bad_track_is_slowed(
  found: [Defect],
  limited: [Zone],
  survey: Survey,
  rule: Rule,
  nominal: Gauge,
) {
  require defects.has_every_defect(
    found,
    survey,
    rule,
    defects.readings(survey, rule.check, nominal),
  )
  require every defect in found { defects.is_placed_by_distance(defect, survey) }
  require every defect in found {
    every place: Feet {
      if defect.span.covers(place) { zones.is_held_to(limited, place, defect.speed) }
    }
  }

  claim slows_bad_track(limited, survey, rule, nominal)
  claim slows_twisted_track(limited, survey, rule)

  readings = defects.readings(survey, rule.check, nominal)

  prove every limit in rule.limits {
    every last, far in survey.samples {
      every first in 0..last {
        if is_twisted_by(limit.over, survey.samples[first], far, rule.check)
            and twist.has_cant_throughout(survey, first, last) {
          any defect in found {
            defect.span.from <= survey.samples[first].distance
              and far.distance <= defect.span.to
              and defect.speed <= limit.speed
          }
        }
      }
    }
  } by {
    if rule.check is :twist(length) and readings[last] is some(reading) {
      twist.is_exact_between_samples(reading.value, survey, first, last, length)
    }
  }
}

proof fn stays_clear(
  defect: Defect,
  stretch: Unmeasured,
  survey: Survey,
  rule: Rule,
  nominal: Gauge,
) {
  require defects.is_defect_of(defect, survey, rule, defects.readings(survey, rule.check, nominal))
  require stretch.is_true_of(survey) and stretch.missing.affects(defect.check)
  claim defect.span.is_clear_of(stretch.span)

  defects.lies_on_measured_track(defect, survey, rule, nominal)
  match stretch.missing {
    :gauge => gaps.measured_is_clear_of_gap(defect.span, stretch.span, survey, survey.has_gauge())
    :cant => gaps.measured_is_clear_of_gap(defect.span, stretch.span, survey, survey.has_cant())
    :twist(length) => twist.measured_is_clear_of_short_run(
      defect.span,
      stretch.span,
      survey,
      survey.has_cant(),
      length,
    )
  }
}

fn as_zones(found: [Defect]) -> List<Zone> {
  claim result.size == found.size
  claim every k, defect in found {
    result[k].span == defect.span and result[k].speed == defect.speed
  }

  found.map(defect => Zone { span: defect.span, speed: defect.speed })
}

fn unmeasured(survey: Survey, rules: [Rule]) -> List<Unmeasured> {
  claim lists_all_missing(result, survey, rules)
  claim every stretch in result { stretch.is_true_of(survey) }

  without_gauge = gaps.unmeasured(survey, survey.has_gauge())
  without_cant = gaps.unmeasured(survey, survey.has_cant())
  var all = labeled(without_gauge, :gauge) + labeled(without_cant, :cant)
  for done, rule in rules {
    invariant every earlier in rules[..done] {
      if earlier.check is :twist(length) {
        has_all(all, twist.too_short(survey, length), :twist(length))
      }
    }

    if rule.check is :twist(length) {
      all.append(labeled(twist.too_short(survey, length), :twist(length)))
    }
  }

  all.sort_by(stretch => (stretch.span.from.units, stretch.span.to.units))
  prove gaps.lists_every_gap(spans_without(:gauge, all), survey, survey.has_gauge()) by {
    keeps_spans(all, without_gauge, :gauge)
  }

  prove gaps.lists_every_gap(spans_without(:cant, all), survey, survey.has_cant()) by {
    keeps_spans(all, without_cant, :cant)
  }

  prove every rule in rules {
    if rule.check is :twist(length) {
      twist.lists_every_short_run(spans_without(:twist(length), all), survey, length)
    }
  } by {
    if rule.check is :twist(length) {
      keeps_spans(all, twist.too_short(survey, length), :twist(length))
    }
  }

  all
}

spec fn has_all(stretches: [Unmeasured], spans: [Span], missing: Missing) -> Bool {
  every span in spans {
    any stretch in stretches { stretch.span == span and stretch.missing == missing }
  }
}

proof fn keeps_spans(stretches: [Unmeasured], spans: [Span], missing: Missing) {
  require has_all(stretches, spans, missing)
  claim every span in spans { spans_without(missing, stretches).has(span) }
}

fn labeled(spans: [Span], missing: Missing) -> List<Unmeasured> {
  claim has_all(result, spans, missing)

  spans.map(span => Unmeasured { span, missing })
}

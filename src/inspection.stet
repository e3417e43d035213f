// Applies the whole table to a survey. Everything here is in distance traveled.
part inspection_terms, proofs/inspection

import ./defects { Defect }
import ./design { Design }
import ./gaps
import ./joining
import ./limits { Check, Rule }
import ./measuring
import ./partly_checked { PartlyCheckedTwist }
import ./survey { Sample, Survey }
import ./twist
import ./units { Feet, Inches, Length, Span }
import ./zones { Zone }

// Twist is missing wherever cant is. It is only named where cant was measured too briefly.
pub type Missing = gauge | cant | twist(Length)

// Track along which there is no reading of one kind. The report lists it as UNMEASURED.
pub data UnmeasuredTrack { span: Span, missing: Missing }

// Each list is in the order of travel.
pub data Findings {
  defects: List<Defect>,
  zones: List<Zone>,
  unmeasured: List<UnmeasuredTrack>,
  partly_checked: List<PartlyCheckedTwist>,
}

// With `join`, a check's defects that are no further apart than that become one.
pub fn inspect(survey: Survey, rules: [Rule], design: Design, join: Length?) -> Findings {
  // The defects are just those that the table calls for, each listed once.
  claim lists_all_defects(result.defects, survey, rules, design)
  claim if join is none { lists_only_defects(result.defects, survey, rules, design) }
  claim if limits.has_each_check_once(rules) { defects.are_distinct(result.defects) }
  claim if join is not none and limits.has_each_check_once(rules) { are_apart(result.defects) }

  // A gauge or cant is in a defect exactly when it is out by more than the table allows. A joined
  // defect also takes in the good readings between its parts.
  claim if join is none and limits.has_each_check_once(rules) {
    every rule in rules {
      covers_just_bad_samples(result.defects, survey, rule, design)
    }
  }

  // The speed limits are just those that the listed defects call for.
  claim zones.govern(result.zones, as_zones(result.defects))
  claim every rule in rules {
    obeys(result.zones, survey, rule, measuring.readings(survey, rule.check, design))
  }

  claim every rule in rules { slows_bad_track(result.zones, survey, rule, design) }
  claim every rule in rules { slows_twisted_track(result.zones, survey, rule) }
  claim every rule in rules { slows_twist_either_way(result.zones, survey, rule) }

  // The unmeasured stretches are just those that lack data.
  claim lists_all_missing(result.unmeasured, survey, rules)
  claim every stretch in result.unmeasured { stretch.is_true_of(survey) }

  // No defect reaches into track that is listed as unmeasured for it.
  claim every defect in result.defects {
    every stretch in result.unmeasured {
      if stretch.missing.affects(defect.check) { defect.span.is_clear_of(stretch.span) }
    }
  }

  // Where missing cant kept a twist from being computed, all of its length is listed. Neither
  // the design nor joining has any say in that list.
  claim every rule in rules {
    if rule.check is :twist(length) {
      partly_checked.lists_each_twist(result.partly_checked, survey, length)
    }
  }

  claim result.partly_checked == partly_checked.find(survey, rules)

  // The report can give each of these a milepost, and a crew finds the worst reading in its defect.
  claim every defect in result.defects {
    survey.includes(defect.span) and defect.span.covers(defect.worst.distance)
  }

  claim every zone in result.zones { survey.includes(zone.span) }
  claim every stretch in result.unmeasured { survey.includes(stretch.span) }

  found = all_defects(survey, rules, design, join)
  limited = zones.governing(as_zones(found))
  stretches = unmeasured(survey, rules)
  proof defects_are_on_measured_track(found, stretches, survey)
  proof zones_cover_bad_track(found, limited, survey, rules, design)
  prove if join is none and limits.has_each_check_once(rules) {
    every rule in rules { covers_just_bad_samples(found, survey, rule, design) }
  } by {
    just_bad_samples_are_covered(found, survey, rules, design)
  }

  Findings {
    defects: found,
    zones: limited,
    unmeasured: stretches,
    partly_checked: partly_checked.find(survey, rules),
  }
}

// Curves only matter to the check that is measured from them.
pub proof fn curves_change_only_cant(
  survey: Survey,
  rules: [Rule],
  a: Design,
  b: Design,
  join: Length?,
) {
  require a.gauge == b.gauge
  claim if inspect(survey, rules, a, join) returns with_a
      and inspect(survey, rules, b, join) returns with_b {
    with_a.unmeasured == with_b.unmeasured
      and every defect in with_a.defects { defect.check is :cant or with_b.defects.has(defect) }
  }

  prove every rule in rules {
    if rule.check is not :cant
        and measuring.readings(survey, rule.check, a) returns for_a
        and measuring.readings(survey, rule.check, b) returns for_b {
      for_a == for_b
    }
  }

  prove every rule in rules {
    if rule.check is not :cant
        and defects_of(survey, rule, a, join) returns for_a
        and defects_of(survey, rule, b, join) returns for_b {
      for_a == for_b
    }
  }
}

// Joining loses no defect, and lets no train go faster.
pub proof fn joining_loses_nothing(survey: Survey, rules: [Rule], design: Design, within: Length) {
  claim if limits.has_each_check_once(rules)
      and inspect(survey, rules, design, none) returns apart
      and inspect(survey, rules, design, within) returns joined {
    every part in apart.defects { lies_within_just_one(part, joined.defects) }
  }

  claim if inspect(survey, rules, design, none) returns apart
      and inspect(survey, rules, design, within) returns joined {
    apart.unmeasured == joined.unmeasured and every zone in apart.zones {
      is_held_along(joined.zones, zone.span.from, zone.span.to, zone.speed)
    }
  }

  if inspect(survey, rules, design, none) returns apart
      and inspect(survey, rules, design, within) returns joined {
    each_part_is_taken_in(apart.defects, joined.defects, survey, rules, design, within)
    no_limit_is_raised(apart, joined)
  }
}

fn all_defects(survey: Survey, rules: [Rule], design: Design, join: Length?) -> List<Defect> {
  claim lists_all_defects(result, survey, rules, design)
  claim if join is none { lists_only_defects(result, survey, rules, design) }
  claim if limits.has_each_check_once(rules) { defects.are_distinct(result) }
  claim if join is not none and limits.has_each_check_once(rules) { are_apart(result) }
  claim every defect in result { suits_its_check(defect, survey) }
  claim gathers_each_rule(result, survey, rules, design, join)

  var found = List<Defect>()
  for done, rule in rules {
    // The rules so far have all of their defects, and no other rule has any.
    invariant lists_all_defects(found, survey, rules[..done], design)
    invariant every defect in found {
      any earlier in rules[..done] { defect.check == earlier.check }
    }

    invariant if limits.has_each_check_once(rules) { defects.are_distinct(found) }
    invariant if join is not none and limits.has_each_check_once(rules) { are_apart(found) }

    found.append(defects_of(survey, rule, design, join))
  }

  found.sorted_by(defect => defect.span.from.units)
}

fn defects_of(survey: Survey, rule: Rule, design: Design, join: Length?) -> List<Defect> {
  claim lists_all_defects(result, survey, [rule], design)
  claim if join is none { lists_only_defects(result, survey, [rule], design) }
  claim defects.are_distinct(result)
  claim if join is not none { are_apart(result) }
  claim every defect in result {
    defect.check == rule.check and suits_its_check(defect, survey)
  }

  parts = defects.find(survey, rule, measuring.readings(survey, rule.check, design))
  prove every part in parts { suits_its_check(part, survey) } by {
    defect_suits_its_check(part, survey, rule, design)
  }

  within = join else return parts
  joining.join(parts, survey, measuring.has_data(survey, rule.check), within)
}

fn as_zones(found: [Defect]) -> List<Zone> {
  claim result.size == found.size
  claim every k, defect in found {
    result[k].span == defect.span and result[k].speed == defect.speed
  }

  found.map(defect => Zone { span: defect.span, speed: defect.speed })
}

fn unmeasured(survey: Survey, rules: [Rule]) -> List<UnmeasuredTrack> {
  claim lists_all_missing(result, survey, rules)
  claim every stretch in result { stretch.is_true_of(survey) }

  without_gauge = gaps.find(survey, survey.has_gauge)
  without_cant = gaps.find(survey, survey.has_cant)
  var all = labeled(without_gauge, :gauge) + labeled(without_cant, :cant)
  for done, rule in rules {
    // The short runs of each twist so far are listed. The sort below only reorders them.
    invariant every earlier in rules[..done] {
      if earlier.check is :twist(length) {
        has_all(all, twist.too_short(survey, length), :twist(length))
      }
    }

    // Without this, the proof needs a long search.
    invariant every stretch in all { stretch.is_true_of(survey) }

    if rule.check is :twist(length) {
      all.append(labeled(twist.too_short(survey, length), :twist(length)))
    }
  }

  all.sort_by(stretch => (stretch.span.from.units, stretch.span.to.units))
  proof nothing_missing_is_left_out(all, survey, rules)
  all
}

fn labeled(spans: [Span], missing: Missing) -> List<UnmeasuredTrack> {
  claim has_all(result, spans, missing)

  spans.map(span => UnmeasuredTrack { span, missing })
}

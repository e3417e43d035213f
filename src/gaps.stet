// Where a sensor's data is unbroken, and where it is missing. `has_data` says which of the survey's
// samples have data. The caller chooses what counts as that, such as only an over-limit reading.
import ./survey { Survey }
import ./units { Span }

// Consecutive samples, by their positions in the survey. It includes both of its ends.
pub data Run { first: Size, last: Size } where first <= last

// Whether this sample and the one before it both have data, with no rows missing between them.
pub spec fn is_linked(survey: Survey, has_data: [Bool], at: Int) -> Bool {
  1 <= at < has_data.size
    and at < survey.samples.size
    and has_data[at - 1]
    and has_data[at]
    and not survey.skips_before(at)
}

// Whether these samples all have data, with no rows missing among them.
pub spec fn is_unbroken(survey: Survey, has_data: [Bool], run: Run) -> Bool {
  run.last < has_data.size
    and has_data[run.first]
    and every at in run.first + 1..run.last + 1 { is_linked(survey, has_data, at) }
}

// Whether the run is unbroken, and couldn't be longer.
pub spec fn is_whole(survey: Survey, has_data: [Bool], run: Run) -> Bool {
  is_unbroken(survey, has_data, run)
    and not is_linked(survey, has_data, run.first)
    and not is_linked(survey, has_data, run.last + 1)
}

// Whether the step to this sample from the one before it is broken: either lacks data, or rows are
// missing between them. The first sample has no step, and so follows a break too. Claims say this
// with `is_linked`, which is kept separate so that one slip can't change both.
pub fn follows_break(survey: Survey, has_data: [Bool], at: Int) -> Bool {
  claim result == not is_linked(survey, has_data, at)

  at == 0 or not has_data[at - 1] or not has_data[at] or survey.skips_before(at)
}

// Groups the samples that have data into unbroken runs.
pub fn runs(survey: Survey, has_data: [Bool]) -> List<Run> {
  require has_data.size == survey.samples.size
  claim every run in result { is_whole(survey, has_data, run) }

  // Each sample that has data is in one run, and only one.
  claim every at in 0..has_data.size {
    if has_data[at] {
      any run in result { run.first <= at <= run.last }
    }
  }

  claim every k in 1..result.size { result[k - 1].last < result[k].first }

  var found = List<Run>(), next = 0
  while next < has_data.size {
    // Each turn starts where no run carries on, so the run that it finds can't reach further back.
    invariant 0 <= next <= has_data.size and not is_linked(survey, has_data, next)

    first = next
    next += 1
    if not has_data[first] { continue }
    while next < has_data.size and not follows_break(survey, has_data, next) { next += 1 }

    found.push(Run { first, last: next - 1 })
  }

  found
}

// Whether the span covers these two samples, and so all the track between them.
pub spec fn covers_samples(span: Span, survey: Survey, first: Int, last: Int) -> Bool {
  0 <= first <= last < survey.samples.size
    and span.from <= survey.samples[first].distance
    and survey.samples[last].distance <= span.to
}

// Whether the span starts and ends right at these two samples.
pub spec fn reaches(span: Span, survey: Survey, first: Int, last: Int) -> Bool {
  0 <= first <= last < survey.samples.size
    and span.from == survey.samples[first].distance
    and span.to == survey.samples[last].distance
}

// Whether data is missing all along the span, with no reading inside it, and each of its ends is a
// reading or an end of the survey.
pub spec fn is_gap(span: Span, survey: Survey, has_data: [Bool]) -> Bool {
  any first in 0..has_data.size {
    any last in 0..has_data.size {
      reaches(span, survey, first, last)
        and (first == 0 or has_data[first])
        and (last == has_data.size - 1 or has_data[last])
        and (every at in first + 1..last { not has_data[at] })
        and if first == last { not has_data[first] } else { not is_linked(survey, has_data, last) }
    }
  }
}

// Whether the spans have all the track between two samples, unless both have data and no rows are
// missing.
pub spec fn lists_every_gap(spans: [Span], survey: Survey, has_data: [Bool]) -> Bool {
  has_data.size == survey.samples.size
    and (has_data[0] or any span in spans { covers_samples(span, survey, 0, 0) })
    and every at in 1..has_data.size {
      is_linked(survey, has_data, at)
        or any span in spans { covers_samples(span, survey, at - 1, at) }
    }
}

pub spec fn are_in_order(spans: [Span]) -> Bool {
  every later, span in spans {
    every earlier in 0..later { spans[earlier].to <= span.from }
  }
}

// The stretches with no data. Each reaches from the last reading before it to the first one after
// it, or to an end of the survey.
pub fn find(survey: Survey, has_data: [Bool]) -> List<Span> {
  require has_data.size == survey.samples.size
  claim lists_every_gap(result, survey, has_data)

  // No other track is listed.
  claim every span in result { is_gap(span, survey, has_data) }
  claim are_in_order(result)

  samples = survey.samples
  var spans = List<Span>(), next = 0
  while next < samples.size {
    invariant every at in 1..next {
      is_linked(survey, has_data, at)
        or any span in spans { covers_samples(span, survey, at - 1, at) }
    }

    invariant next == 0 or next == samples.size or has_data[next - 1]

    if not has_data[next] or (next > 0 and follows_break(survey, has_data, next)) {
      first = max(next - 1, 0)
      while next < samples.size - 1 and not has_data[next] { next += 1 }

      spans.push(Span { from: samples[first].distance, to: samples[next].distance })
    }

    next += 1
  }

  spans
}

// Whether all of the span is within one run of unbroken data.
pub spec fn is_measured(span: Span, survey: Survey, has_data: [Bool]) -> Bool {
  any run: Run {
    is_unbroken(survey, has_data, run)
      and run.last < survey.samples.size
      and survey.samples[run.first].distance <= span.from
      and span.to <= survey.samples[run.last].distance
  }
}

pub proof fn measured_is_clear_of_gap(span: Span, gap: Span, survey: Survey, has_data: [Bool]) {
  require is_measured(span, survey, has_data) and is_gap(gap, survey, has_data)
  claim span.is_clear_of(gap)
}

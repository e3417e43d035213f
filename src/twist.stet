// Twist is the change in cant over a length of track. It belongs to the sample at the far end.
import ./gaps { Run }
import ./survey { Sample, Survey }
import ./units { Feet, Inches, Length, Span }

// Whether every sample from `first` to `last` has a cant, with no rows missing among them.
pub spec fn has_cant_throughout(survey: Survey, first: Int, last: Int) -> Bool {
  0 <= first <= last < survey.samples.size
    and (every at in first..last + 1 { survey.samples[at].cant is not none })
    and every at in first + 1..last + 1 { not survey.skips_before(at) }
}

// Whether the cant was measured without a break for this length before a sample.
pub spec fn is_measured_before(survey: Survey, at: Int, length: Feet) -> Bool {
  any first in 0..at {
    has_cant_throughout(survey, first, at)
      and survey.samples[at].distance - survey.samples[first].distance >= length
  }
}

// Whether `twist` is the size of the change in cant from `start` to the sample `end`, rounded up.
// The cant at `start` is the mean of the samples on each side, weighted by how near they are. Both
// sides are multiplied by the step between those two, so nothing is divided.
pub spec fn is_change(
  twist: Inches,
  start: Feet,
  before: Sample,
  after: Sample,
  end: Sample,
) -> Bool {
  some(near) = before.cant else return false
  some(far) = after.cant else return false
  some(last) = end.cant else return false
  behind = start.units - before.distance.units
  ahead = after.distance.units - start.units
  step = behind + ahead
  change = last.units * step - (near.units * ahead + far.units * behind)
  behind >= 0
    and ahead > 0
    and (twist.units - 1) * step < max(change, -change) <= twist.units * step
}

// Whether this is the twist over the length that ends at a sample.
pub spec fn is_twist_at(twist: Inches, survey: Survey, at: Int, length: Feet) -> Bool {
  samples = survey.samples
  at < samples.size and any back in 0..at {
    is_change(twist, samples[at].distance - length, samples[back], samples[back + 1], samples[at])
  }
}

// The size of the twist at each sample, or none where it can't be computed.
pub fn readings(survey: Survey, length: Length) -> List<Inches?> {
  claim result.size == survey.samples.size

  // No twist is computed across missing data, and it is computed everywhere else.
  claim every at, twist in result {
    (twist is not none) == is_measured_before(survey, at, length)
  }

  claim every at, twist in result {
    if twist is some(size) { is_twist_at(size, survey, at, length) }
  }

  samples = survey.samples

  // `back` is the last sample that is a whole length behind, or else the first since a break.
  var twists = List<Inches?>(), back = 0
  for at, sample in samples {
    invariant twists.size == at and 0 <= back <= max(at - 1, 0)
    invariant back >= at - 1 or has_cant_throughout(survey, back, at - 1)
    invariant at == 0
      or follows_break(survey, back)
      or samples[at - 1].distance - samples[back].distance >= length

    if follows_break(survey, at) { back = at }
    start = sample.distance - length
    while back < at and samples[back + 1].distance <= start { back += 1 }

    if samples[back].distance <= start {
      twists.push(change_since(start, samples[back], samples[back + 1], sample))
    } else {
      twists.push(none)
    }
  }

  twists
}

// Between two samples that are just the length apart, the twist is the plain difference in cant.
pub proof fn is_exact_between_samples(
  twist: Inches,
  survey: Survey,
  first: Size,
  last: Size,
  length: Length,
) {
  require first < last < survey.samples.size and is_twist_at(twist, survey, last, length)
  require survey.samples[last].distance - survey.samples[first].distance == length
  claim survey.samples[first].cant is some(a)
    and survey.samples[last].cant is some(b)
    and twist == max(a - b, b - a)
}

fn follows_break(survey: Survey, at: Int) -> Bool {
  at == 0
    or survey.samples[at - 1].cant is none
    or survey.samples[at].cant is none
    or survey.skips_before(at)
}

// How much the cant changes from `start` to `end`. The cant at `start` is on the straight line
// between the samples on each side of it. The answer is rounded up to a whole unit, and limits are
// whole units, so it is over a limit just when the exact change is.
fn change_since(start: Feet, before: Sample, after: Sample, end: Sample) -> Inches {
  require before.distance <= start < after.distance
  claim is_change(result, start, before, after, end)

  step = (after.distance - before.distance).units
  offset = (start - before.distance).units
  rise = cant_units(after) - cant_units(before)
  change_times_step = (cant_units(end) - cant_units(before)) * step - rise * offset
  Inches.units(change_times_step.abs().ceil_div(step))
}

fn cant_units(sample: Sample) -> Int {
  (sample.cant else panic("twist is only computed where there is cant")).units
}

// Whether the span is a whole run of cant, and is shorter than the length.
pub spec fn is_too_short(span: Span, survey: Survey, has_cant: [Bool], length: Feet) -> Bool {
  span.to - span.from < length and any run: Run {
    gaps.is_whole(survey, has_cant, run) and gaps.reaches(span, survey, run.first, run.last)
  }
}

// Whether the cant carries on unbroken from this sample to one that has a twist.
pub spec fn leads_to_twist(survey: Survey, at: Int, length: Feet) -> Bool {
  any later in at..survey.samples.size {
    has_cant_throughout(survey, at, later) and is_measured_before(survey, later, length)
  }
}

// Whether the spans have each sample whose cant leads to no twist.
pub spec fn lists_every_short_run(spans: [Span], survey: Survey, length: Feet) -> Bool {
  every at, sample in survey.samples {
    sample.cant is none
      or leads_to_twist(survey, at, length)
      or any span in spans { span.covers(sample.distance) }
  }
}

// The stretches that have cant, but are too short to compute any twist on.
pub fn too_short(survey: Survey, length: Length) -> List<Span> {
  claim lists_every_short_run(result, survey, length)
  claim every span in result { is_too_short(span, survey, survey.has_cant(), length) }

  samples = survey.samples
  runs = gaps.runs(survey, survey.has_cant())
  prove every run in runs { has_cant_throughout(survey, run.first, run.last) }
  runs
    .map(run => Span { from: samples[run.first].distance, to: samples[run.last].distance })
    .filter(span => span.length() < length)
}

pub proof fn measured_is_clear_of_short_run(
  span: Span,
  short: Span,
  survey: Survey,
  has_cant: [Bool],
  length: Length,
) {
  require gaps.is_measured(span, survey, has_cant) and span.to - span.from >= length
  require is_too_short(short, survey, has_cant, length)
  claim span.is_clear_of(short)
}

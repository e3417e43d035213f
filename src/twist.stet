// Twist is the change in cant over a length of track. Cant runs straight from one sample to the
// next, so the worst lengths have a sample at one end or the other, and all of those are looked at.
// Each belongs to the first sample at or beyond its far end.
import ./gaps { Run }
import ./survey { Sample, Survey }
import ./units { Distance, Feet, Inches, Length, Span }

// The `size` and far `end` of the worst of a sample's lengths. The first of them starts at `from`.
pub data Twist { size: Inches, end: Distance, from: Distance }

// Whether every sample from `first` to `last` has a cant, with no rows missing among them.
pub spec fn has_cant_throughout(survey: Survey, first: Int, last: Int) -> Bool {
  0 <= first <= last < survey.samples.size
    and (every at in first..last + 1 { survey.samples[at].cant is not none })
    and every at in first + 1..last + 1 { not survey.skips_before(at) }
}

// Whether the cant was measured without a break for this length before a sample.
pub spec fn is_measured_before(survey: Survey, at: Int, length: Feet) -> Bool {
  any first in 0..at {
    has_cant_throughout(survey, first, at)
      and survey.samples[at].distance - survey.samples[first].distance >= length
  }
}

// Whether the cant changes by more than `size` between a sample and a place in the step from
// `before` to `after`. The cant there is the mean of those two, weighted by how near they are. Both
// sides are multiplied by the step, so nothing is divided.
pub spec fn exceeds(size: Int, sample: Sample, place: Feet, before: Sample, after: Sample) -> Bool {
  some(near) = before.cant else return false
  some(far) = after.cant else return false
  some(other) = sample.cant else return false
  behind = place.units - before.distance.units
  ahead = after.distance.units - place.units
  step = behind + ahead
  change = other.units * step - (near.units * ahead + far.units * behind)
  behind >= 0 and ahead > 0 and max(change, -change) > size * step
}

// Whether `size` is that change in cant, rounded up.
pub spec fn is_change(
  size: Inches,
  sample: Sample,
  place: Feet,
  before: Sample,
  after: Sample,
) -> Bool {
  exceeds(size.units - 1, sample, place, before, after)
    and not exceeds(size.units, sample, place, before, after)
}

// Whether the length that starts at the sample `first` ends between `at` and the sample before it.
pub spec fn ends_just_before(survey: Survey, first: Int, at: Int, length: Feet) -> Bool {
  samples = survey.samples
  first < at
    and has_cant_throughout(survey, first, at)
    and samples[at - 1].distance < samples[first].distance + length < samples[at].distance
}

// Whether the twist's size and end are those of one of the sample's lengths.
pub spec fn is_one_of(twist: Twist, survey: Survey, at: Int, length: Feet) -> Bool {
  samples = survey.samples
  at < samples.size and any k in 0..at {
    (twist.end == samples[at].distance
        and is_change(twist.size, samples[at], twist.end - length, samples[k], samples[k + 1]))
      or (ends_just_before(survey, k, at, length)
        and twist.end == samples[k].distance + length
        and is_change(twist.size, samples[k], twist.end, samples[at - 1], samples[at]))
  }
}

// Whether none of the sample's lengths has more twist than this.
pub spec fn is_worst(size: Inches, survey: Survey, at: Int, length: Feet) -> Bool {
  samples = survey.samples
  at < samples.size and every k in 0..at {
    not exceeds(size.units, samples[at], samples[at].distance - length, samples[k], samples[k + 1])
      and if ends_just_before(survey, k, at, length) {
        not exceeds(
          size.units,
          samples[k],
          samples[k].distance + length,
          samples[at - 1],
          samples[at],
        )
      }
  }
}

// Whether this is where the first of the sample's lengths starts.
pub spec fn is_first_start(from: Feet, survey: Survey, at: Int, length: Feet) -> Bool {
  samples = survey.samples
  0 <= at < samples.size
    and from <= samples[at].distance - length
    and (every k in 0..at {
      if ends_just_before(survey, k, at, length) { from <= samples[k].distance }
    })
    and (from == samples[at].distance - length or any k in 0..at {
      ends_just_before(survey, k, at, length) and from == samples[k].distance
    })
}

pub spec fn Twist.is_at(self, survey: Survey, at: Int, length: Feet) -> Bool {
  is_one_of(self, survey, at, length)
    and is_worst(@size, survey, at, length)
    and is_first_start(@from, survey, at, length)
}

// The twist at each sample, or none where it can't be computed.
pub fn readings(survey: Survey, length: Length) -> List<Twist?> {
  claim result.size == survey.samples.size

  // No twist is computed across missing data, and it is computed everywhere else.
  claim every at, twist in result {
    (twist is not none) == is_measured_before(survey, at, length)
  }

  claim every at, twist in result {
    if twist is some(found) { found.is_at(survey, at, length) }
  }

  samples = survey.samples

  // `back` is the last sample that is a whole length behind, or else the first since a break.
  var twists = List<Twist?>(), back = 0
  for at, sample in samples {
    invariant twists.size == at and 0 <= back <= max(at - 1, 0)

    // This is why no length reaches across missing data.
    invariant back >= at - 1 or has_cant_throughout(survey, back, at - 1)
    invariant at == 0
      or gaps.follows_break(survey, survey.has_cant, back)
      or samples[at - 1].distance - samples[back].distance >= length

    if gaps.follows_break(survey, survey.has_cant, at) { back = at }
    start = sample.distance - length
    oldest = back
    while back < at and samples[back + 1].distance <= start { back += 1 }

    if samples[back].distance <= start {
      twists.push(worst_at(survey, at, length, Run { first: oldest, last: back }))
    } else {
      twists.push(none)
    }
  }

  twists
}

// `behind` has the samples whose length could end in the step before `at`. The last of them is the
// last that is a whole length behind it.
fn worst_at(survey: Survey, at: Size, length: Length, behind: Run) -> Twist {
  proved require behind.last < at and has_cant_throughout(survey, behind.first, at)
  proved require survey.samples[behind.last].distance
    <= survey.samples[at].distance - length
    < survey.samples[behind.last + 1].distance
  proved require every k in 0..behind.first { not ends_just_before(survey, k, at, length) }
  claim result.is_at(survey, at, length)

  samples = survey.samples
  sample = samples[at]
  start = sample.distance - length
  var worst = Twist {
    size: change(sample, start, samples[behind.last], samples[behind.last + 1]),
    end: sample.distance,
    from: start,
  }

  // This goes backward, so that of equal lengths the first is kept.
  for first in reverse behind.first..behind.last + 1 {
    // `worst` is a real length, and none so far is worse or starts sooner.
    invariant is_one_of(worst, survey, at, length) and worst.from <= start
    invariant not exceeds(
      worst.size.units,
      sample,
      start,
      samples[behind.last],
      samples[behind.last + 1],
    )
    invariant worst.from == start or any k in first..behind.last + 1 {
      ends_just_before(survey, k, at, length) and worst.from == samples[k].distance
    }

    invariant every k in first..behind.last + 1 {
      if ends_just_before(survey, k, at, length) {
        worst.from <= samples[k].distance
          and not exceeds(
            worst.size.units,
            samples[k],
            samples[k].distance + length,
            samples[at - 1],
            sample,
          )
      }
    }

    end = samples[first].distance + length
    if samples[at - 1].distance < end < sample.distance {
      size = change(samples[first], end, samples[at - 1], sample)
      if size >= worst.size { worst = Twist { ..worst, size, end } }
      worst.from = samples[first].distance
    }
  }

  worst
}

// How much the cant changes between a sample and a place. The cant there is on the straight line
// between the samples on each side of it. The answer is rounded up to a whole unit, and limits are
// whole units, so it is over a limit just when the exact change is.
fn change(sample: Sample, place: Feet, before: Sample, after: Sample) -> Inches {
  require before.distance <= place < after.distance
  claim is_change(result, sample, place, before, after)
  claim every size: Int {
    exceeds(size, sample, place, before, after) == (size < result.units)
  }

  step = (after.distance - before.distance).units
  offset = (place - before.distance).units
  rise = cant_units(after) - cant_units(before)
  change_times_step = (cant_units(sample) - cant_units(before)) * step - rise * offset
  Inches.units(change_times_step.abs().ceil_div(step))
}

fn cant_units(sample: Sample) -> Int {
  (sample.cant else panic("twist is only computed where there is cant")).units
}

// Whether the span is a whole run of cant, and is shorter than the length.
pub spec fn is_too_short(span: Span, survey: Survey, has_cant: [Bool], length: Feet) -> Bool {
  span.to - span.from < length and any run: Run {
    gaps.is_whole(survey, has_cant, run) and gaps.reaches(span, survey, run.first, run.last)
  }
}

// Whether the cant carries on unbroken from this sample to one that has a twist.
pub spec fn leads_to_twist(survey: Survey, at: Int, length: Feet) -> Bool {
  any later in at..survey.samples.size {
    has_cant_throughout(survey, at, later) and is_measured_before(survey, later, length)
  }
}

// Whether the spans have each sample whose cant leads to no twist.
pub spec fn lists_every_short_run(spans: [Span], survey: Survey, length: Feet) -> Bool {
  every at, sample in survey.samples {
    sample.cant is none
      or leads_to_twist(survey, at, length)
      or any span in spans { span.covers(sample.distance) }
  }
}

// The stretches that have cant, but are too short to compute any twist on.
pub fn too_short(survey: Survey, length: Length) -> List<Span> {
  claim lists_every_short_run(result, survey, length)
  claim every span in result { is_too_short(span, survey, survey.has_cant, length) }

  samples = survey.samples
  runs = gaps.runs(survey, survey.has_cant)
  prove every run in runs { has_cant_throughout(survey, run.first, run.last) }
  runs
    .map(run => Span { from: samples[run.first].distance, to: samples[run.last].distance })
    .filter(span => span.length() < length)
}

pub proof fn measured_is_clear_of_short_run(
  span: Span,
  short: Span,
  survey: Survey,
  has_cant: [Bool],
  length: Length,
) {
  require gaps.is_measured(span, survey, has_cant) and span.to - span.from >= length
  require is_too_short(short, survey, has_cant, length)
  claim span.is_clear_of(short)
}

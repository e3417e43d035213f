// Takes one check's readings from a survey. Whether they are over a limit is for defects.stet.
import ./design { Design }
import ./limits { Check }
import ./survey { Sample, Survey }
import ./twist { Twist }
import ./units { Distance, Inches }

// A reading, and how far it is from perfect track in the way that its check looks at. It stands for
// the track from `from` to its sample, which has no length unless it is a twist. It was taken at
// `distance`, which for a twist is the far end of the worst length.
pub data Reading { from: Distance, distance: Distance, value: Inches, deviation: Inches }

// Which samples this check's sensor read.
pub fn has_data(survey: Survey, check: Check) -> [Bool] {
  match check {
    :wide_gauge | :narrow_gauge => survey.has_gauge
    :cant | :total_cant | :twist(_) => survey.has_cant
  }
}

// Whether there is data for this check at a sample.
pub spec fn is_measured_at(survey: Survey, at: Int, check: Check) -> Bool {
  0 <= at < survey.samples.size and match check {
    :wide_gauge | :narrow_gauge => survey.samples[at].gauge is not none
    :cant | :total_cant => survey.samples[at].cant is not none
    :twist(length) => twist.is_measured_before(survey, at, length)
  }
}

// Whether this is what the car measured at a sample, with its deviation as README.md defines it.
pub spec fn Reading.is_taken_at(
  self,
  survey: Survey,
  at: Int,
  check: Check,
  design: Design,
) -> Bool {
  sample = survey.samples.get(at) else return false
  is_here = @from == sample.distance and @distance == sample.distance
  match check {
    :wide_gauge => is_here and sample.gauge == @value and design.gauge + @deviation == @value
    :narrow_gauge => is_here and sample.gauge == @value and design.gauge - @deviation == @value
    :cant => is_here
      and sample.cant == @value
      and @deviation == max(@value - design.cant_at(@distance), design.cant_at(@distance) - @value)
    :total_cant => is_here and sample.cant == @value and @deviation == max(@value, -@value)
    :twist(length) => @deviation == @value
      and Twist { size: @value, end: @distance, from: @from }.is_at(survey, at, length)
  }
}

// Whether each reading lies at or behind its sample, and starts no sooner than those before it.
pub spec fn are_in_order(readings: [Reading?], survey: Survey) -> Bool {
  readings.size == survey.samples.size and every at, reading in readings {
    if reading is some(later) {
      later.from <= later.distance <= survey.samples[at].distance and every before in 0..at {
        if readings[before] is some(earlier) { earlier.from <= later.from }
      }
    }
  }
}

// What a check reads at each sample, or none where it has no data.
pub fn readings(survey: Survey, check: Check, design: Design) -> List<Reading?> {
  claim result.size == survey.samples.size
  claim are_in_order(result, survey)

  // No reading is lost, made up or changed.
  claim every at, reading in result { (reading is not none) == is_measured_at(survey, at, check) }
  claim every at, reading in result {
    if reading is some(taken) { taken.is_taken_at(survey, at, check, design) }
  }

  samples = survey.samples
  match check {
    :wide_gauge => samples.map(
      sample => sample.gauge.map(gauge => taken_at(sample, gauge, gauge - design.gauge))
    )
    :narrow_gauge => samples.map(
      sample => sample.gauge.map(gauge => taken_at(sample, gauge, design.gauge - gauge))
    )
    :cant => samples.map(sample => sample.cant.map(cant => {
      taken_at(sample, cant, (cant - design.cant_at(sample.distance)).abs())
    }))
    :total_cant =>
      samples.map(sample => sample.cant.map(cant => taken_at(sample, cant, cant.abs())))
    :twist(length) =>
      twist.readings(survey, length).map(found => found.map(worst => of_twist(worst)))
  }
}

fn taken_at(sample: Sample, value: Inches, deviation: Inches) -> Reading {
  Reading { from: sample.distance, distance: sample.distance, value, deviation }
}

fn of_twist(worst: Twist) -> Reading {
  Reading { from: worst.from, distance: worst.end, value: worst.size, deviation: worst.size }
}

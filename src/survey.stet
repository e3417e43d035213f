// One run of the measuring car.
import ./sheet { Problem, Sheet }
import ./units { Cant, Distance, Feet, Gauge, Inches, Length, Span, feet_text }

// A reading is none where its sensor gave no data.
pub data Sample { distance: Distance, gauge: Gauge?, cant: Cant? }

pub type Survey {
  pub readonly samples: List<Sample>,
  pub readonly has_gauge: List<Bool>,     // which samples the gauge sensor read
  pub readonly has_cant: List<Bool>,      // and which the cant sensor did
  pub readonly spacing: Length,           // how far apart the car is set to take its samples
  pub readonly ends_in_line_break: Bool,  // if the file doesn't, its last row may not be whole
}
  claim @samples.size > 0
  claim every later in 0..@samples.size {
    every earlier in 0..later { @samples[earlier].distance < @samples[later].distance }
  }
  claim @has_gauge.size == @samples.size
  claim @has_cant.size == @samples.size
  claim every at, sample in @samples { @has_gauge[at] == (sample.gauge is not none) }
  claim every at, sample in @samples { @has_cant[at] == (sample.cant is not none) }

pub fn Survey.start(self) -> Distance { @samples[0].distance }
pub fn Survey.end(self) -> Distance { @samples[@samples.size - 1].distance }

pub spec fn Survey.includes(self, span: Span) -> Bool {
  @start() <= span.from and span.to <= @end()
}

// Whether rows are missing between this sample and the one before it.
pub fn Survey.skips_before(self, at: Int) -> Bool {
  require 1 <= at < @samples.size
  spec step = @samples[at].distance - @samples[at - 1].distance

  // Even one dropped row is noticed, and a sample that comes on time is not taken for one.
  claim if step >= @spacing * 2 { result }
  claim if step <= @spacing { not result }

  is_too_far(@samples[at].distance - @samples[at - 1].distance, @spacing)
}

// A sample may come up to half a spacing late, since no odometer is exact.
fn is_too_far(step: Feet, spacing: Length) -> Bool { step * 2 > spacing * 3 }

// Whether most samples are so close together that a dropped row wouldn't be noticed, which means
// that the spacing was given too large.
pub fn Survey.is_denser_than_spacing(self) -> Bool {
  var close = 0
  for at in 1..@samples.size {
    if not is_too_far((@samples[at].distance - @samples[at - 1].distance) * 2, @spacing) {
      close += 1
    }
  }

  close * 2 > @samples.size - 1
}

pub fn parse(text: Str, spacing: Length) -> Survey {
  var rows = sheet.open(text, ["distance_ft", "gauge_in", "cant_in"]), samples = List<Sample>()
  while rows.next() {
    sample = Sample { distance: distance_in(rows), gauge: gauge_in(rows), cant: cant_in(rows) }
    if samples.last() is some(previous) and sample.distance <= previous.distance {
      fail rows.bad_cell("distance_ft", "more than the {feet_text(previous.distance)} before it")
    }

    samples.push(sample)
  }

  if samples.is_empty() { fail Problem { message: "there are no samples" } }
  has_gauge = samples.map(sample => sample.gauge is not none)
  has_cant = samples.map(sample => sample.cant is not none)
  Survey { samples, has_gauge, has_cant, spacing, ends_in_line_break: text.ends_with("\n") }
}

fn distance_in(row: Sheet) -> Distance {
  Distance.of(row.number<Feet>("distance_ft"))
    else fail row.bad_cell("distance_ft", "within a billion feet of 0")
}

fn gauge_in(row: Sheet) -> Gauge? {
  if means_no_data(row.cell("gauge_in")) { return none }
  gauge = Gauge.of(row.number<Inches>("gauge_in"))
    else fail row.bad_cell("gauge_in", "above 0 and at most 100, or empty for no data")
  gauge
}

fn cant_in(row: Sheet) -> Cant? {
  if means_no_data(row.cell("cant_in")) { return none }
  cant = Cant.of(row.number<Inches>("cant_in"))
    else fail row.bad_cell("cant_in", "from -100 to 100, or empty for no data")
  cant
}

fn means_no_data(cell: Str) -> Bool {
  cell.is_empty() or cell.equals_no_case_ascii("NA") or cell.equals_no_case_ascii("NaN")
}

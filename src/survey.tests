import ./fixtures { refusal, survey_of }

test "columns are found by name, however a spreadsheet saved them" {
  survey =
    parse("\u{feff}Cant_in, time ,GAUGE_IN, distance_ft\r\n-1.0625,9:00, 56.5 ,10\r\n\r\n", 1)
  expect survey.samples == [Sample { distance: 10, gauge: 56.5, cant: -1.0625 }]
}

test "a column that is there twice is refused, since either could be meant" {
  expect parse("distance_ft,gauge_in,cant_in,Gauge_in\n0,56,0,59", 1) fails Problem { line: 1, .. }
}

test "columns that aren't used may share a name" {
  expect parse("distance_ft,gauge_in,flag,cant_in,{each("flag", "Flag")}\n0,58,ok,1,ok", 1).samples
    == [Sample { distance: 0, gauge: 58, cant: 1 }]
}

// The model's readings are whole inches near the nominal gauge. These have every decimal place.
test "any samples are read back just as they were written" (first: Sample, others: List<Sample>) {
  var samples = ([first] + others).sorted_by(sample => sample.distance.units)
  samples.dedup_by(sample => sample.distance)
  rows = samples.map(sample => "{sample.distance},{cell(sample.gauge)},{cell(sample.cant)}")
  expect survey_of(rows.join(" ")).samples == samples
}

fn cell(reading: Inches?) -> Text {
  if reading is some(inches) { "{inches}" } else { "" }
}

test "each sensor can be without data on its own" {
  no_data = each("", " ", "NA", "nan", "NaN")
  expect parse("distance_ft,gauge_in,cant_in\n0,{no_data},0\n1,57,{no_data}", 1).samples
    == [Sample { distance: 0, gauge: none, cant: 0 }, Sample { distance: 1, gauge: 57, cant: none }]
}

test "distance has to increase" {
  expect refusal(survey_of, "5,56,0 5,56,0")
    == `3: distance_ft is "5", but must be more than the 5 before it`
  expect refusal(survey_of, "5,56,0 4,56,0")
    == `3: distance_ft is "4", but must be more than the 5 before it`
}

test "a damaged reading is refused, and not taken for missing data" {
  expect refusal(survey_of, "0,5x,0")
    == `2: gauge_in is "5x", but must be a number with at most 4 decimal places`
  expect refusal(survey_of, "0,56,1.00001")
    == `2: cant_in is "1.00001", but must be a number with at most 4 decimal places`
  expect refusal(survey_of, ",56,0")
    == `2: distance_ft is "", but must be a number with at most 3 decimal places`
  expect refusal(survey_of, "0,56,0 1,56").starts_with("3: ")
}

test "a number that no track could give is refused" {
  expect refusal(survey_of, "0,1435,0")
    == `2: gauge_in is "1435", but must be above 0 and at most 100, or empty for no data`
  expect refusal(survey_of, "0,56,-9999")
    == `2: cant_in is "-9999", but must be from -100 to 100, or empty for no data`
  expect refusal(survey_of, "1e10,56,0")
    == `2: distance_ft is "1e10", but must be within a billion feet of 0`
}

expect refusal(survey_of, "") == "0: there are no samples"

expect parse("distance_ft,gauge_in\n0,56", 1) fails Problem {
  message: "the header has no column named cant_in",
  ..,
}

test "a sample may be half a spacing late before rows count as missing" {
  survey = survey_of("0,56,0 1.5,56,0 3.001,56,0")
  expect not survey.skips_before(1) and survey.skips_before(2)
}

test "a spacing is too large if it would hide a dropped row" {
  expect survey_of("0,56,0 0.75,56,0 1.5,56,0 9,56,0").is_denser_than_spacing()
  expect not survey_of("0,56,0 0.751,56,0 1.502,56,0").is_denser_than_spacing()
  expect not survey_of("0,56,0 0.1,56,0 1,56,0").is_denser_than_spacing()
  expect not survey_of("0,56,0").is_denser_than_spacing()
}

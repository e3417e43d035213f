import ./fixtures { defects_in, summary, survey_of }
import ./limits { Check }
import ./measuring

fn joined(check: Check, within: Length, rows: Str) -> Text {
  track = survey_of(rows)
  summary(join(defects_in(track, check), track, measuring.has_data(track, check), within))
}

test "two defects are joined if they are no further apart than the length" {
  rows = "0,58, 1,58, 2,56, 3,59,"
  expect joined(:wide_gauge, 2, rows) == "0-3, 59 at 3, 10 mph"
  expect joined(:wide_gauge, 1.999, rows) == "0-1, 58 at 0, 40 mph; 3-3, 59 at 3, 10 mph"
}

test "a chain is joined to its end, and the first of its worst parts rates it" {
  expect joined(:cant, 2, "0,,1.5 1,,0 2,,-2.5 3,,0 4,,2.5 5,,0 6,,2 7,,0 8,,0 9,,2")
    == "0-6, -2.5 at 2, 10 mph; 9-9, 2 at 9, 40 mph"
}

test "the worst part of a narrow gauge is the smallest" {
  expect joined(:narrow_gauge, 2, "0,54.5, 1,59, 2,53,") == "0-2, 53 at 2, 10 mph"
}

test "twist defects that touch or overlap are joined by any length" {
  expect joined(:twist(2), 0.001, "0,,0 1,,0 2,,2 3,,1 4,,-1") == "0-4, 3 at 4, 10 mph"
  expect joined(:twist(3), 0.001, "0,,0 1,,0 2,,0 3,,2 4,,0 5,,3") == "0-5, 3 at 5, 10 mph"
}

test "good track has nothing to join" { expect joined(:wide_gauge, 100, "0,56, 1,57,") == "" }

test "an empty cell or a missing row keeps defects apart, wherever it is between them" {
  between = each(
    "1,, 2,56, 3,56,",
    "1,56, 2,, 3,56,",
    "1,56, 2,56, 3,,",
    "2,56, 3,56,",
    "1,56, 3,56,",
    "1,56, 2,56,",
  )

  expect joined(:wide_gauge, 100, "0,58, {between} 4,59,")
    == "0-0, 58 at 0, 40 mph; 4-4, 59 at 4, 10 mph"
}

test "missing cant keeps twist defects apart" {
  expect joined(:twist(1), 100, "0,,0 1,,2 2,, 3,,0 4,,3")
    == "0-1, 2 at 1, 40 mph; 3-4, 3 at 4, 10 mph"
}

test "defects are joined on each side of missing data, and across the other sensor's" {
  expect joined(:wide_gauge, 100, "0,58,0 1,56, 2,58,0 3,,0 4,58,0 5,56, 6,59,0")
    == "0-2, 58 at 0, 40 mph; 4-6, 59 at 6, 10 mph"
}

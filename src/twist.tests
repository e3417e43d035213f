import ./fixtures { survey_of }
import ./survey
import ./units { inches_text }

fn twists(rows: Str, length: Length) -> Text {
  readings(survey_of(rows), length)
    .map(twist => twist.map(t => inches_text(t.size)) else "-")
    .join(" ")
}

test "twist is the size of the change in cant over the length" {
  expect twists("0,,0 1,,1 2,,3 3,,-1 4,,3", 2) == "- - 3 2 0"
  expect twists("0,,4 1,,4 2,,4", 1) == "- 0 0"
}

test "the length is in feet, and not in samples" {
  expect twists("0,,0 0.5,,1 1,,2 1.5,,3 2,,4 3,,5", 2) == "- - - - 4 3.5"
}

test "a length that starts between two samples takes the cant between theirs" {
  expect twists("0,,0 1,,1 2,,3", 1.75) == "- - 2.75"
  expect twists("0,,0 1,,1 2,,3", 0.5) == "- 0.5 1"
  expect twists("0,,1 1.5,,0 2.5,,0", 1.5) == "- 1 0.3334"
}

// Both are the same track, from either end.
test "a length that ends between two samples counts at the next one" {
  expect twists("0,,0 1,,0 2,,0 3,,0 4,,3", 3.1) == "- - - - 3"
  expect twists("0,,3 1,,0 2,,0 3,,0 4,,0", 3.1) == "- - - - 3"
  expect twists("0,,0 1,,1 2,,1", 1.75) == "- - 1"
}

test "no twist is computed across missing data, even with cant at both ends" {
  expect twists("0,,0 1,,0 2,, 3,,5 4,,5 5,,6", 2) == "- - - - - 1"
  expect twists("0,,0 1,,0 3,,5 4,,5 5,,6", 2) == "- - - - 1"
}

test "the widest numbers that a file can hold don't overflow" {
  text = fixtures.survey_csv("-1e9,,-100 5e8,,100 1e9,,-100")
  expect readings(survey.parse(text, 1_000_000_000), 500_000_000.001)[2]?.size == 200
}

test "cant that lasts for less than the length leaves the twist unmeasured" {
  expect too_short(survey_of("0,,0 1,,0 2,, 3,,0 4,,0 5,,0 7,,0"), 2)
    == [Span { from: 0, to: 1 }, Span { from: 7, to: 7 }]
}

import ./fixtures { refusal, rerouted }

// These rows have line breaks between them, since a name may have spaces.
fn line_of(rows: Str) -> Line { parse("section,from_mp,to_mp\n{rows}") }

test "a repeated milepost is told apart by its section" {
  expect rerouted().place_at(3960, :up).text() == "10.7500 West"
  expect rerouted().place_at(6600, :up).text() == "10.7500 Bypass"
  expect rerouted().place_at(11088, :up).text() == "20.1000 East"
}

test "a place right at a jump is on the section that the car is entering" {
  expect rerouted().place_at(5280, :up).text() == "10.5000 Bypass"
  expect rerouted().place_at(5280, :down).text() == "11.0000 West"
}

test "both ends of the line have a place" {
  direction = each(Direction.all)
  expect rerouted().place_at(0, direction).text() == "10.0000 West"
  expect rerouted().place_at(21120, direction).text() == "22.0000 Yard"
}

test "a milepost is rounded to the nearest, and stays on its section" {
  expect rerouted().place_at(0.263, :up).text() == "10.0000 West"
  expect rerouted().place_at(0.264, :up).text() == "10.0001 West"
  expect rerouted().place_at(5279.999, :up).text() == "11.0000 West"
}

test "sections need names that a crew can tell apart" {
  expect refusal(line_of, "Main,0,1\n{each("Main", " MAIN ")},0.5,2").contains("must be a new name")
  expect refusal(line_of, "{each("", "a\tb")},0,1").ends_with("must be a name that can be printed")
}

test "names that differ only in their spaces or in invisible characters are one name" {
  twin = each("Old  Main", "Old\u{a0}Main", "Old Main\u{200b}", "\u{feff}Old Ma\u{ad}in")
  expect refusal(line_of, "Old Main,0,1\n{twin},0.5,2").contains("must be a new name")
}

test "a name has to show, and names that look different are accepted" {
  expect refusal(line_of, "\u{200b},0,1").ends_with("must be a name that can be printed")
  expect refusal(line_of, "Old Main,0,1\nOldMain,0.5,2\nOld Main 2,1,3\nOld Maín,2,4") == "accepted"
}

test "a bad milepost is refused" {
  expect refusal(line_of, "Main,1,1") == `2: to_mp is "1", but must be more than from_mp`
  expect refusal(line_of, "Main,0,1e6") == `2: to_mp is "1e6", but must be within 100,000 of 0`
}

expect refusal(line_of, "") == "0: there are no sections"

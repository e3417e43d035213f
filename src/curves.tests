import ./fixtures { refusal, rerouted }
import ./mileposts { Milepost }
import ./units { Span, feet_text, inches_text }

fn profile_of(rows: Str) -> Profile { parse(fixtures.curves_csv(rows), rerouted()) }

test "a point needs its section only where its milepost repeats" {
  points = profile_of(",10,0 West,10.75,100 bypass,10.6,-100 \u{a0},21,2.5 ,22,0").points
  expect points.map(point => "{feet_text(point.at)}: {inches_text(point.cant)}").join(", ")
    == "0: 0, 3960: 100, 5808: -100, 15840: 2.5, 21120: 0"
}

test "a point that could be two places, or none, is refused" {
  expect refusal(profile_of, ",10,0 ,10.75,0")
    == "3: milepost 10.7500 repeats: give its section as one of West, Bypass"
  expect refusal(profile_of, ",10,0 ,15,0") == "3: milepost 15.0000 is not on the line"
  expect refusal(profile_of, "East,10.25,0") == "2: milepost 10.2500 is not on East"
  expect refusal(profile_of, "North,10.25,0") == `2: the line has no section named "North"`
  expect refusal(profile_of, "West,{each("", "10.00001", "1e6")},0").starts_with("2: milepost is ")
}

test "each point has to be further along the track, whatever its milepost" {
  rows = each(
    ",10.2,0 ,10.1,0",
    ",10.2,0 West,10.2,0",
    "Bypass,10.6,0 West,10.9,0",
    "West,11,0 Bypass,10.5,0",
    ",11.5,0 ,20,0",
    "East,21,0 Yard,21,0",
  )

  expect refusal(profile_of, rows).starts_with("3: milepost is ")
  expect refusal(profile_of, rows)
    .ends_with("must be further along the track than the point before it")
  expect refusal(profile_of, "West,11,0 Bypass,10.5001,0") == "accepted"
}

test "a cant that is missing or beyond 100 inches is refused" {
  cant = each("", "NA", "NaN", "100.0001", "-100.0001", "1.00001")
  expect refusal(profile_of, ",10,0 ,10.1,{cant} ,10.2,0")
    .starts_with("3: cant_in is \"{cant}\", but must be ")
}

test "the first and last points have to be level" {
  expect refusal(profile_of, ",10,-1 ,10.1,0")
    == `2: cant_in is "-1", but must be 0 at the first point, since the track beyond it is level`
  expect refusal(profile_of, ",10,0 ,10.1,4 ,10.2,2{each("", "\n", "\n\n\n")}")
    == `4: cant_in is "2", but must be 0 at the last point, since the track beyond it is level`
  expect refusal(profile_of, ",10,0") == "accepted"
}

expect refusal(profile_of, "") == "0: there are no points"

// The design for a car whose odometer reads 100 at this milepost of West.
fn met_from(milepost: Milepost, direction: Direction, positive_rail: Rail) -> Profile {
  start = Spot { milepost, section: "West" }
  path = Route(rerouted(), start, direction, Span { from: 100, to: 100 })
  as_surveyed(profile_of("West,10.9,0 Bypass,10.6,4 Bypass,11,0"), path, positive_rail).profile
}

test "a ramp runs evenly across a milepost jump" {
  distances: List<Feet> = [100, 364, 628, 892, 1156, 2212]
  expect distances.map(at => met_from(10.9, :up, :left).cant_at(at)) == [0, 1, 2, 3, 4, 2]
}

test "the design is signed as the survey is" {
  expect met_from(11, :up, :left).cant_at(100) == 2
  expect met_from(11, :up, :right).cant_at(100) == -2
  expect met_from(11, :down, :left).cant_at(100) == -2
  expect met_from(11, :down, :right).cant_at(100) == 2
}

test "a car that goes down meets the points in reverse" {
  expect met_from(11, :down, :right).points.map(point => point.at) == [-2540, -428, 628]
  expect met_from(11, :down, :right).cant_at(364) == 1
}

import ./design { Curves, Point, Profile }
import ./fixtures { defects_in, summary, survey_of }

fn found(check: Check, rows: Str, curves: Curves? = none) -> Text {
  summary(defects_in(survey_of(rows), check, curves))
}

test "consecutive over-limit samples are one defect, rated by its worst reading" {
  expect found(:wide_gauge, "0,57, 1,57.5, 2,58.5, 3,57.5, 4,57, 5,57.1,")
    == "1-3, 58.5 at 2, 10 mph; 5-5, 57.1 at 5, 40 mph"
}

test "of equally bad readings, the first is given" {
  expect found(:wide_gauge, "0,58, 1,58,") == "0-1, 58 at 0, 40 mph"
}

test "the worst narrow gauge is the smallest" {
  expect found(:narrow_gauge, "0,54.5, 1,53, 2,59,") == "0-1, 53 at 1, 10 mph"
}

test "cant and total cant count on either rail" {
  expect found(each(:cant, :total_cant), "0,,1.5 1,,-2.5 2,,-1") == "0-1, -2.5 at 1, 10 mph"
}

test "an empty cell or a missing row splits a defect" {
  expect found(:wide_gauge, each("0,58, 1,, 2,59,", "0,58, 2,59,"))
    == "0-0, 58 at 0, 40 mph; 2-2, 59 at 2, 10 mph"
}

test "the other sensor's missing data doesn't split a defect" {
  expect found(:wide_gauge, "0,58,0 1,58, 2,58,0") == "0-2, 58 at 0, 40 mph"
}

test "a twist defect covers the track that the twist was measured over" {
  expect found(:twist(2), "0,,0 1,,0 2,,0.75 3,,1.5 4,,1.5") == "1-3, 1.5 at 3, 40 mph"
}

test "a twist defect is on the same track from either end, and says where its worst length ends" {
  expect found(:twist(2.5), "0,,0 1,,0.5 2,,0.5 3,,1.5 4,,1.5 5,,1.5") == "0-3, 1.25 at 3, 40 mph"
  expect found(:twist(2.5), "0,,1.5 1,,1.5 2,,1.5 3,,0.5 4,,0.5 5,,0") == "2-5, 1.25 at 4.5, 40 mph"
}

test "a change in cant across missing data is no twist defect" {
  expect found(:twist(2), "0,,0 1,,0 2,,0 3,, 4,,5 5,,5 6,,5") == ""
}

// The design is 0, 2, 4, 4, 2 and 0 inches, at 0 to 5 ft.
fn curve() -> Curves {
  points: List<Point> = [
    Point { at: 0, cant: 0 },
    Point { at: 2, cant: 4 },
    Point { at: 3, cant: 4 },
    Point { at: 5, cant: 0 },
  ]

  Curves { profile: Profile(points), positive_rail: :left }
}

test "a curve within an inch of its design has no cant defect, but its total cant and twist count" {
  rows = "0,,0 1,,3 2,,4 3,,3 4,,2 5,,-1"
  expect found(:cant, rows, curve()) == ""
  expect found(:total_cant, rows, curve()) == "1-4, 4 at 2, 10 mph"
  expect found(:twist(1), rows, curve()) == "0-1, 3 at 1, 10 mph; 4-5, 3 at 5, 10 mph"
}

test "the worst cant is the furthest from its design, and a curve's points don't split a defect" {
  expect found(:cant, "0,,0 1,,3.0001 2,,5.5 3,,1 4,,0.5 5,,0", curve()) == "1-4, 1 at 3, 10 mph"
}

test "cant on the wrong rail is out by the whole difference" {
  expect found(:cant, "1,,-0.5", curve()) == "1-1, -0.5 at 1, 10 mph"
}

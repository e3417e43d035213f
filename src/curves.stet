// The line's curves, which the inspector gives as the design cant at some of its mileposts.
part proofs/curves

import ./design { Curves, Point, Profile, Rail }
import ./mileposts { Direction, Line, Spot }
import ./route { Route }
import ./sheet { Problem, Sheet }
import ./units { Cant, Feet, Inches }

// The points are at positions on the line. Their cant is positive if the left rail is higher,
// looking toward rising mileposts.
pub fn parse(text: Str, line: Line) -> Profile {
  var rows = sheet.open(text, ["section", "milepost", "cant_in"]), points = List<Point>()
  while rows.next() {
    point = Point { at: position_in(rows, line), cant: cant_in(rows) }
    if points.last() is some(previous) and point.at <= previous.at {
      fail rows.bad_cell("milepost", "further along the track than the point before it")
    }

    if points.is_empty() and point.cant != 0 { fail not_level(rows, "first") }
    points.push(point)
  }

  last = points.last() else fail Problem { message: "there are no points" }
  if last.cant != 0 { fail not_level(rows, "last") }
  Profile(points)
}

fn not_level(row: Sheet, end: Str) -> Problem {
  row.bad_cell("cant_in", "0 at the {end} point, since the track beyond it is level")
}

fn position_in(row: Sheet, line: Line) -> Feet {
  name = row.cell("section")
  spot = Spot {
    milepost: mileposts.milepost_in(row, "milepost"),
    section: if mileposts.name_key(name).is_empty() { none } else { name },
  }

  line.locate(spot, "its section") catch misfit { fail row.problem(misfit.message) }
}

fn cant_in(row: Sheet) -> Cant {
  Cant.of(row.number<Inches>("cant_in")) else fail row.bad_cell("cant_in", "from -100 to 100")
}

// A survey's cant, signed as the curves file is. A car that goes down has its left on the right.
pub spec fn left_rail_height(cant: Int, positive_rail: Rail, direction: Direction) -> Int {
  match (positive_rail, direction) {
    (:left, :up) | (:right, :down) => cant
    (:right, :up) | (:left, :down) => -cant
  }
}

pub fn as_surveyed(on_line: Profile, path: Route, positive_rail: Rail) -> Curves {
  claim result.positive_rail == positive_rail and result.profile.points.size == on_line.points.size

  // Each distance traveled gets the design of the place where the car was, on the right rail.
  claim every distance: Feet {
    on_line.has_cant_at(
      left_rail_height(result.profile.cant_at(distance).units, positive_rail, path.direction),
      path.position_at(distance).units,
    )
  }

  is_flipped = (positive_rail is :left) != (path.direction is :up)
  var points = on_line.points.map(point => Point {
    at: path.distance_at(point.at),
    cant: if is_flipped { -point.cant } else { point.cant },
  })

  if path.direction is :down { points.reverse() }
  profile = Profile(points)
  prove every distance: Feet {
    on_line.has_cant_at(
      left_rail_height(profile.cant_at(distance).units, positive_rail, path.direction),
      path.position_at(distance).units,
    )
  } by {
    keeps_design(on_line, profile, path, positive_rail, profile.cant_at(distance).units, distance)
  }

  Curves { profile, positive_rail }
}

// Any two cars find the same design at one place, and on the same rail.
pub proof fn design_is_the_same_for_any_car(
  on_line: Profile,
  a: Route,
  a_rail: Rail,
  a_distance: Feet,
  b: Route,
  b_rail: Rail,
  b_distance: Feet,
) {
  require a.position_at(a_distance) == b.position_at(b_distance)

  spec for_a = as_surveyed(on_line, a, a_rail).profile.cant_at(a_distance)
  spec for_b = as_surveyed(on_line, b, b_rail).profile.cant_at(b_distance)
  claim left_rail_height(for_a.units, a_rail, a.direction)
    == left_rail_height(for_b.units, b_rail, b.direction)

  design.has_one_cant_at(
    on_line,
    left_rail_height(for_a.units, a_rail, a.direction),
    left_rail_height(for_b.units, b_rail, b.direction),
    a.position_at(a_distance).units,
  )
}

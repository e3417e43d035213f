// The line's curves, which the inspector gives as the design cant at some of its mileposts.
import ./design { Point, Profile }
import ./mileposts { Line }
import ./route { Spot }
import ./sheet { Problem, Sheet }
import ./units { Cant, Feet, Inches }

// The points are at positions on the line. Their cant is positive if the left rail is higher,
// looking toward rising mileposts.
pub fn parse(text: Str, line: Line) -> Profile {
  var rows = sheet.open(text, ["section", "milepost", "cant_in"]), points = List<Point>()
  var if_last: Problem? = none  // what is wrong with the latest row, if no other follows it
  while rows.next() {
    point = Point { at: position_in(rows, line), cant: cant_in(rows) }
    if points.last() is some(previous) and point.at <= previous.at {
      fail rows.bad_cell("milepost", "further along the track than the point before it")
    }

    if points.is_empty() and point.cant != 0 { fail not_level(rows, "first") }
    if_last = if point.cant != 0 { not_level(rows, "last") } else { none }
    points.push(point)
  }

  if points.is_empty() { fail Problem { message: "there are no points" } }
  if if_last is some(problem) { fail problem }
  Profile(points)
}

fn not_level(row: Sheet, end: Str) -> Problem {
  row.bad_cell("cant_in", "0 at the {end} point, since the track beyond it is level")
}

fn position_in(row: Sheet, line: Line) -> Feet {
  name = row.cell("section")
  spot = Spot {
    milepost: mileposts.milepost_in(row, "milepost"),
    section: if mileposts.name_key(name).is_empty() { none } else { name },
  }

  route.position_of(line, spot, "its section") catch misfit { fail row.problem(misfit.message) }
}

fn cant_in(row: Sheet) -> Cant {
  Cant.of(row.number<Inches>("cant_in")) else fail row.bad_cell("cant_in", "from -100 to 100")
}

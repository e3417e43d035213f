// The lemmas behind the claim of `as_surveyed`.
part of curves

// Whether `met` is that point of the line, in the survey's terms.
spec fn is_met_as(point: Point, met: Point, path: Route, rail: Rail) -> Bool {
  point.at == path.position_at(met.at)
    and point.cant.units == left_rail_height(met.cant.units, rail, path.direction)
}

// Moving the points, turning them around or flipping their sign does the same to the cant between.
proof fn keeps_design(
  on_line: Profile,
  met: Profile,
  path: Route,
  rail: Rail,
  cant: Int,
  distance: Feet,
) {
  spec size = on_line.points.size

  require met.points.size == size and every k, point in on_line.points {
    is_met_as(point, met.points[if path.direction is :up { k } else { size - 1 - k }], path, rail)
  }

  require met.has_cant_at(cant, distance.units)

  claim on_line.has_cant_at(
    left_rail_height(cant, rail, path.direction),
    path.position_at(distance).units,
  )

  points = on_line.points
  at = path.position_at(distance)
  prove every k in 1..size {
    if points[k - 1].at < at < points[k].at {
      design.is_on_ramp(
        left_rail_height(cant, rail, path.direction),
        at.units,
        points[k - 1],
        points[k],
      )
    }
  } by {
    if points[k - 1].at < at < points[k].at {
      m = if path.direction is :up { k } else { size - k }
      keeps_ramp(
        points[k - 1],
        points[k],
        met.points[m - 1],
        met.points[m],
        path,
        rail,
        cant,
        distance,
      )
    }
  }
}

proof fn keeps_ramp(
  low: Point,
  high: Point,
  first: Point,
  second: Point,
  path: Route,
  rail: Rail,
  cant: Int,
  distance: Feet,
) {
  require if path.direction is :up {
    is_met_as(low, first, path, rail) and is_met_as(high, second, path, rail)
  } else {
    is_met_as(high, first, path, rail) and is_met_as(low, second, path, rail)
  }

  require design.is_on_ramp(cant, distance.units, first, second)
  claim design.is_on_ramp(
    left_rail_height(cant, rail, path.direction),
    path.position_at(distance).units,
    low,
    high,
  )
}

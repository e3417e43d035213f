// Level at 100 ft and at 500, with these cants at 200 and 400.
fn curve(first: Cant, second: Cant) -> Profile {
  Profile([
    Point { at: 100, cant: 0 },
    Point { at: 200, cant: first },
    Point { at: 400, cant: second },
    Point { at: 500, cant: 0 },
  ])
}

test "the design changes evenly from one point to the next" {
  places: List<Feet> = [100, 125, 200, 300, 400, 499.99, 500]
  expect places.map(at => curve(4, 4).cant_at(at)) == [0, 1, 4, 4, 4, 0.0004, 0]
  expect places.map(at => curve(4, -2).cant_at(at)) == [0, 1, 4, 1, -2, -0.0002, 0]
}

test "the design is level beyond its points" {
  expect curve(4, 4).cant_at(each(-1000, 99.999, 500.001)) == 0
  expect Profile([Point { at: 0, cant: 0 }]).cant_at(each(-1, 0, 1)) == 0
}

test "halves are rounded away from zero, whether the cant is rising or falling" {
  sign = each(1, -1)
  unit = Inches.units(sign)
  expect curve(unit, unit).cant_at(each(150, 450)) == unit
  expect curve(unit, unit).cant_at(each(149.999, 450.001)) == 0
  expect curve(unit * 2, unit).cant_at(300) == unit * 2
  expect curve(unit * 3, unit * -2).cant_at(300) == unit
}

test "points that are very far apart don't overflow" {
  far = Feet.units(Int.max_value())
  profile =
    Profile([Point { at: -far, cant: 0 }, Point { at: 0, cant: 100 }, Point { at: far, cant: 0 }])
  expect profile.cant_at(Feet.units(Int.max_value() / 4)) == 75
}

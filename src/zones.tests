fn zone(from: Distance, to: Distance, speed: Mph) -> Zone {
  Zone { span: Span { from, to }, speed }
}

expect governing([]).is_empty()

test "where defects overlap, the lowest speed governs" {
  expect governing([zone(5, 20, 10), zone(0, 10, 40)]) == [zone(0, 5, 40), zone(5, 20, 10)]
  expect governing([zone(0, 20, 10), zone(5, 10, 40)]) == [zone(0, 20, 10)]
  expect governing([zone(0, 20, 40), zone(5, 10, 10)])
    == [zone(0, 5, 40), zone(5, 10, 10), zone(10, 20, 40)]
}

test "a defect of one sample still governs at its place" {
  expect governing([zone(0, 20, 40), zone(5, 5, 0)])
    == [zone(0, 5, 40), zone(5, 5, 0), zone(5, 20, 40)]
  expect governing([zone(0, 20, 10), zone(20, 20, 40)]) == [zone(0, 20, 10)]
}

test "zones of one speed are joined only if they touch" {
  expect governing([zone(0, 5, 25), zone(5, 9, 25), zone(10, 12, 25)])
    == [zone(0, 9, 25), zone(10, 12, 25)]
}

type Small = Int where 0 <= it <= 8

fn lowest_at(zones: [Zone], at: Feet) -> Int? {
  zones.filter(each => each.span.from <= at <= each.span.to).map(each => each.speed).min()
}

test "each half foot has the lowest speed of the defects on it" (drawn: [(Small, Small, Small)]) {
  defects =
    drawn.map(((from, length, speed)) => zone(Feet(from * 2), Feet(from * 2 + length), speed))
  zones = governing(defects)
  for half_feet in 0..50 {
    at = Feet.units(half_feet * 500)
    expect lowest_at(zones, at) == lowest_at(defects, at)
  }
}

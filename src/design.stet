// What the track was built to be, which is what deviations are measured from. It knows nothing of
// mileposts.
import ./units { Cant, Feet, Gauge, Inches }

pub data Point { at: Feet, cant: Cant }

pub spec fn are_in_order(points: [Point]) -> Bool {
  every later in 0..points.size {
    every earlier in 0..later { points[earlier].at < points[later].at }
  }
}

pub spec fn has_level_ends(points: [Point]) -> Bool {
  points.size > 0 and points[0].cant == 0 and points[points.size - 1].cant == 0
}

// The design cant along the track. It changes evenly from one point to the next, and is level
// beyond them.
pub type Profile { pub readonly points: List<Point> }
  claim are_in_order(@points) and has_level_ends(@points)

pub fn Profile.new(take points: List<Point>) -> Profile {
  proved require are_in_order(points) and has_level_ends(points)
  claim result.points == old points

  Profile { points }
}

// Whether `cant` is the nearest to the straight line between two points, with halves away from
// zero. Both sides are multiplied by the step, so nothing is divided.
pub spec fn is_on_ramp(cant: Int, at: Int, before: Point, after: Point) -> Bool {
  step = after.at.units - before.at.units
  exact = before.cant.units * (after.at.units - at) + after.cant.units * (at - before.at.units)
  twice_error = 2 * (cant * step - exact)
  if exact >= 0 { -step < twice_error <= step } else { -step <= twice_error < step }
}

// Whether this is the design cant at a place. Each is counted in its type's units.
pub spec fn Profile.has_cant_at(self, cant: Int, at: Int) -> Bool {
  points = @points
  if at < points[0].at.units or at > points[points.size - 1].at.units { return cant == 0 }
  (every point in points {
    if point.at.units == at { cant == point.cant.units }
  })
    and every k in 1..points.size {
      if points[k - 1].at.units < at < points[k].at.units {
        is_on_ramp(cant, at, points[k - 1], points[k])
      }
    }
}

pub fn Profile.cant_at(self, at: Feet) -> Cant {
  claim @has_cant_at(result.units, at.units)
  claim never panics

  next = @points.partition_point(point => point.at <= at)
  if next == 0 or next == @points.size { return 0 }
  on_ramp(at, @points[next - 1], @points[next])
}

// Whether a place is strictly between the first and last points.
pub fn Profile.surrounds(self, at: Feet) -> Bool {
  @points[0].at < at < @points[@points.size - 1].at
}

pub proof fn has_one_cant_at(profile: Profile, a: Int, b: Int, at: Int) {
  require profile.has_cant_at(a, at) and profile.has_cant_at(b, at)
  claim a == b
}

// The whole cant is rounded, and not its rise from one end, so it is the same from either end. On a
// long line, the products don't fit in an Int.
fn on_ramp(at: Feet, before: Point, after: Point) -> Cant {
  require before.at <= at < after.at
  claim is_on_ramp(result.units, at.units, before, after)

  behind = i128(at.units) - before.at.units
  ahead = i128(after.at.units) - at.units
  weighted = ahead * before.cant.units + behind * after.cant.units
  rounded = weighted.div_round(behind + ahead, :half_up) else never
  Inches.units(Int(rounded))
}

// Looking the way that the car travels.
pub type Rail = left | right

// The curves as one car met them. The profile is by distance traveled, and is signed as the survey
// is: its cant is positive where `positive_rail` is higher.
pub data Curves { profile: Profile, positive_rail: Rail }

// `gauge` is the nominal one. With no curves, all of the track is level.
pub data Design { gauge: Gauge, curves: Curves? = none }

pub fn Design.cant_at(self, distance: Feet) -> Cant {
  claim if @curves is some(met) {
    met.profile.has_cant_at(result.units, distance.units)
  } else {
    result == 0
  }

  if @curves is some(met) { met.profile.cant_at(distance) } else { 0 }
}

// Lays a survey on the line, so that each distance traveled has a milepost.
import ./mileposts { Direction, Line, Misfit, Place, Section, Spot, foot_units_per_mile_unit }
import ./units { Distance, Feet, Span, feet_text }

// Whether the car stays on the line for this far from its origin.
pub spec fn fits(line: Line, origin: Feet, direction: Direction, length: Feet) -> Bool {
  if direction is :up { origin + length <= line.end() } else { length <= origin }
}

// `origin` is the first sample's position on the line.
pub type Route { line: Line, origin: Feet, pub readonly direction: Direction, traveled: Span }
  claim 0 <= @origin <= @line.end()
    and fits(@line, @origin, @direction, @traveled.to - @traveled.from)

// Where on the line the car was when its odometer read this distance.
pub spec fn Route.position_at(self, distance: Feet) -> Feet {
  match @direction {
    :up => @origin + distance - @traveled.from
    :down => @origin - distance + @traveled.from
  }
}

// Turns feet up the line into feet ahead of the car, or back again. Claims use `position_at` and
// `fits`, which are kept separate so that one slip can't change both.
fn oriented(feet: Feet, direction: Direction) -> Feet {
  if direction is :up { feet } else { -feet }
}

// What the odometer reads at a position on the line, or would if the car went that far.
pub fn Route.distance_at(self, position: Feet) -> Feet {
  claim @position_at(result) == position

  @traveled.from + oriented(position - @origin, @direction)
}

pub fn Route.new(take line: Line, start: Spot, direction: Direction, traveled: Span) -> Route {
  // The first sample is put where the start says, and only if that can mean just one place.
  claim if succeeds {
    start.is_only_at(old line, result.position_at(traveled.from))
      and result.line == old line
      and result.direction == direction
      and result.traveled == traveled
  }

  // No such start is refused, unless the survey would run off the line.
  claim every position: Feet {
    if start.is_only_at(old line, position)
        and fits(old line, position, direction, traveled.to - traveled.from) {
      succeeds
    }
  }

  origin = line.locate(start, "--section")

  // One end of the line is ahead of the car, and the other is behind it.
  room = max(oriented(-origin, direction), oriented(line.end() - origin, direction))
  if traveled.length() > room {
    fail Misfit {
      message: "the survey is {feet_text(traveled.length())} ft long, but the line ends "
        + "{feet_text(room)} ft {direction.name} from its start: check --start, --direction "
        + "and the mileposts file",
    }
  }

  Route { line, origin, direction, traveled }
}

pub fn Route.place(self, distance: Distance) -> Place {
  require @traveled.from <= distance <= @traveled.to
  claim any section in @line.sections { section.has_near(result, @position_at(distance)) }

  @line.place_at(@origin + oriented(distance - @traveled.from, @direction), @direction)
}

// However the numbers repeat, the report never names two places alike if they are a foot apart.
pub proof fn places_are_unambiguous(route: Route, a: Distance, b: Distance) {
  require route.traveled.covers(a) and route.traveled.covers(b)
  claim if route.place(a) == route.place(b) { -1 < a - b < 1 }
}

// Within a section, the mileposts go the way that the car was said to, at 5,280 ft to the mile.
pub proof fn mileposts_follow_the_car(route: Route, a: Distance, b: Distance) {
  require route.traveled.covers(a) and route.traveled.covers(b)

  spec rise =
    (route.place(b).milepost.units - route.place(a).milepost.units) * foot_units_per_mile_unit
  spec gone = if route.direction is :up { rise } else { -rise }
  claim if route.place(a).section == route.place(b).section {
    -foot_units_per_mile_unit <= gone - (b - a).units <= foot_units_per_mile_unit
  }
}

// A place where the car leaves one section for the next, and the mileposts don't carry on.
pub data Jump { distance: Feet, leaves: Place, enters: Place, repeats: Bool }

// Whether the jump is where `back` meets `ahead`, and has their mileposts in the car's order.
pub spec fn Route.meets_at(self, jump: Jump, back: Section, ahead: Section) -> Bool {
  (low, high) = if @direction is :up {
    (jump.leaves, jump.enters)
  } else {
    (jump.enters, jump.leaves)
  }

  @position_at(jump.distance) == ahead.start
    and low.section == back.name
    and low.milepost == back.to
    and high.section == ahead.name
    and high.milepost == ahead.from
}

// Whether some stretch of this section's mileposts is also on a section before it.
pub spec fn has_earlier_mileposts(sections: [Section], k: Int) -> Bool {
  k < sections.size and any earlier in 0..k {
    max(sections[earlier].from, sections[k].from) < min(sections[earlier].to, sections[k].to)
  }
}

// Whether the car passed this position on the line.
pub spec fn Route.passes(self, position: Feet) -> Bool {
  first = @position_at(@traveled.from)
  last = @position_at(@traveled.to)
  first <= position <= last or last <= position <= first
}

// The jumps that the car passed, in the order that it met them.
pub fn Route.jumps(self) -> List<Jump> {
  spec sections = @line.sections
  claim every k in 1..sections.size {
    if sections[k - 1].to != sections[k].from and @passes(sections[k].start) {
      any jump in result { @meets_at(jump, sections[k - 1], sections[k]) }
    }
  }

  claim every jump in result {
    @traveled.covers(jump.distance)
      and jump.leaves.milepost != jump.enters.milepost
      and any k in 1..sections.size {
        @meets_at(jump, sections[k - 1], sections[k])
          and jump.repeats == has_earlier_mileposts(sections, k)
      }
  }

  var jumps = List<Jump>()
  for k in 1..@line.sections.size {
    // Without this, the proof needs a long search.
    invariant every done in 1..k {
      if sections[done - 1].to != sections[done].from and @passes(sections[done].start) {
        any jump in jumps { @meets_at(jump, sections[done - 1], sections[done]) }
      }
    }

    back = @line.sections[k - 1]
    ahead = @line.sections[k]
    distance = @distance_at(ahead.start)
    if back.to == ahead.from or not (@traveled.from <= distance <= @traveled.to) { continue }

    var leaves = Place { milepost: back.to, section: back.name }
    var enters = Place { milepost: ahead.from, section: ahead.name }
    if @direction is :down { swap(edit leaves, edit enters) }
    jumps.push(Jump {
      distance,
      leaves,
      enters,
      repeats: @line.sections[..k].any(
        earlier => ahead.from < earlier.to and earlier.from < ahead.to
      ),
    })
  }

  if @direction is :down { jumps.reverse() }
  jumps
}

// Lays a survey on the line, so that each distance traveled has a milepost.
import ./mileposts { Direction, Line, Milepost, Place, Section }
import ./units { Distance, Feet, Span, feet_text }

// Where the first sample was taken, and which way the car went from there.
pub data Start { milepost: Milepost, section: Text?, direction: Direction }

// Why the survey can't be laid on the line, in words for the user.
pub data Misfit { message: Text }

// `origin` is the first sample's position on the line.
pub type Route { line: Line, origin: Feet, pub readonly direction: Direction, traveled: Span }

pub fn Route.new(take line: Line, start: Start, traveled: Span) -> Route {
  origin = position_of(line, start)
  room = if start.direction is :up { line.end() - origin } else { origin }
  if traveled.length() > room {
    fail Misfit {
      message: "the survey is {feet_text(traveled.length())} ft long, but the line ends "
        + "{feet_text(room)} ft {start.direction.name} from its start: check --start, --direction "
        + "and the mileposts file",
    }
  }

  Route { line, origin, direction: start.direction, traveled }
}

// It never guesses which of two repeated mileposts is meant.
fn position_of(line: Line, start: Start) -> Feet {
  named = line.sections.filter(section => is_named(section, start.section))
  if start.section is some(name) and named.is_empty() {
    fail Misfit { message: "the line has no section named \"{name}\"" }
  }

  holders = named.filter(section => section.from <= start.milepost <= section.to)
  first = holders.first() else fail Misfit {
    message: "milepost {start.milepost} is not on {start.section else "the line"}",
  }

  // Sections that meet with no jump both have that milepost, but it is one place.
  position = first.position_of(start.milepost)
  if holders.any(section => section.position_of(start.milepost) != position) {
    names = holders.map(section => section.name).join(", ")
    fail Misfit { message: "milepost {start.milepost} repeats: give --section as one of {names}" }
  }

  position
}

fn is_named(section: Section, name: Text?) -> Bool {
  wanted = name else return true
  mileposts.name_key(wanted) == mileposts.name_key(section.name)
}

pub fn Route.place(self, distance: Distance) -> Place {
  require @traveled.from <= distance <= @traveled.to

  gone = distance - @traveled.from
  @line.place_at(if @direction is :up { @origin + gone } else { @origin - gone }, @direction)
}

// A place where the car leaves one section for the next, and the mileposts don't carry on.
pub data Jump { distance: Feet, leaves: Place, enters: Place, repeats: Bool }

// The jumps that the car passed, in the order that it met them.
pub fn Route.jumps(self) -> List<Jump> {
  var jumps = List<Jump>()
  for k in 1..@line.sections.size {
    back = @line.sections[k - 1]
    ahead = @line.sections[k]
    gone = if @direction is :up { ahead.start - @origin } else { @origin - ahead.start }
    if back.to == ahead.from or not (0 <= gone <= @traveled.length()) { continue }

    var leaves = Place { milepost: back.to, section: back.name }
    var enters = Place { milepost: ahead.from, section: ahead.name }
    if @direction is :down { swap(edit leaves, edit enters) }
    jumps.push(Jump {
      distance: @traveled.from + gone,
      leaves,
      enters,
      repeats: ahead.from < back.to and back.from < ahead.to,
    })
  }

  if @direction is :down { jumps.reverse() }
  jumps
}

// The line's mileposts. It is a list of named sections that follow each other along the track. The
// numbers rise evenly within a section, and may jump or repeat from one section to the next.
import unicode
import ./sheet { Problem, Sheet }
import ./units { Feet }

pub type Miles = Decimal(4)
pub type Milepost = Miles where -100_000 <= it <= 100_000, "must be within 100,000 miles of 0"

// A ten-thousandth of a mile is exactly 0.528 ft.
const feet_per_unit: Feet = 0.528

// Claims count in whole units: thousandths of a foot, and ten-thousandths of a 5,280 ft mile. They
// don't use `feet_per_unit`, so that a slip in it can't change them too.
pub const foot_units_per_mile_unit = 5280 * 1000 / 10_000

// A position is a number of feet along the track from the start of the line, and `start` is one.
// `key` is the name's `name_key`, which is too slow to work out for each comparison.
pub data Section { name: Text, key: Text, from: Milepost, to: Milepost, start: Feet }
  where from < to

pub fn Section.position_of(self, milepost: Milepost) -> Feet {
  @start + feet_per_unit * (milepost - @from).units
}

pub fn Section.end(self) -> Feet { @position_of(@to) }

// What a crew is told. The milepost alone may be on the line twice.
pub data Place { milepost: Milepost, section: Text }

pub fn Place.text(self) -> Text { "{@milepost} {@section}" }

// What a reader sees of a section's name. Case, the kind and number of spaces between its words,
// and invisible characters don't tell two names apart.
pub fn name_key(name: Str) -> Text {
  var visible = ""
  for char in name.chars {
    if not unicode.is_default_ignorable(char) { visible.push_char(char) }
  }

  unicode.name_key(unicode.words(visible).join(" "))
}

pub type Line { pub readonly sections: List<Section> }
  claim @sections.size > 0 and @sections[0].start == 0
  claim every k in 1..@sections.size { @sections[k].start == @sections[k - 1].end() }
  claim every later in 0..@sections.size {
    every earlier in 0..later { @sections[earlier].name != @sections[later].name }
  }
  claim every section in @sections { section.key == name_key(section.name) }

pub fn Line.end(self) -> Feet { @sections[@sections.size - 1].end() }

pub proof fn sections_are_on_line(line: Line) {
  claim every section in line.sections { 0 <= section.start and section.end() <= line.end() }
}

// Which way the mileposts go as the car travels.
pub type Direction = up | down

// Whether the section has this place, and it is within 0.264 ft of the position.
pub spec fn Section.has_near(self, place: Place, position: Feet) -> Bool {
  named = @start.units + (place.milepost.units - @from.units) * foot_units_per_mile_unit
  half = foot_units_per_mile_unit / 2
  @name == place.section
    and @from <= place.milepost <= @to
    and -half <= named - position.units <= half
}

// The nearest milepost. Right at a jump, it is on the section that the car is entering.
pub fn Line.place_at(self, position: Feet, direction: Direction) -> Place {
  require 0 <= position <= @end()
  claim any section in @sections { section.has_near(result, position) }

  found = match direction {
    :up => @sections.find_last_where(section => section.start <= position)
    :down => @sections.find_where(section => position <= section.end())
  }

  section = @sections[found else panic("the sections cover the line")]
  past_start = ((position - section.start).units + feet_per_unit.units / 2) / feet_per_unit.units
  Place { milepost: section.from + Miles.units(past_start), section: section.name }
}

// However the numbers repeat, a crew is never told the same for places that are a foot apart.
pub proof fn places_are_unambiguous(line: Line, a: Feet, b: Feet, direction: Direction) {
  require 0 <= a <= line.end() and 0 <= b <= line.end()
  claim if line.place_at(a, direction) == line.place_at(b, direction) { -1 < a - b < 1 }
}

// A place as the user gives it, who may leave out its section.
pub data Spot { milepost: Milepost, section: Text? }

spec fn is_named(section: Section, name: Text?) -> Bool {
  wanted = name else return true
  name_key(wanted) == name_key(section.name)
}

spec fn Spot.could_be_on(self, section: Section) -> Bool {
  is_named(section, @section) and section.from <= @milepost <= section.to
}

// Whether the spot can mean this position on the line, and no other.
pub spec fn Spot.is_only_at(self, line: Line, position: Feet) -> Bool {
  (any section in line.sections { @could_be_on(section) }) and every section in line.sections {
    if @could_be_on(section) {
      position.units
        == section.start.units + (@milepost.units - section.from.units) * foot_units_per_mile_unit
    }
  }
}

// Why a spot or the survey can't be laid on the line, in words for the user.
pub data Misfit { message: Text }

// The spot's position. It never guesses which of two repeated mileposts is meant. `section_field`
// is the option or column in which the user can say.
pub fn Line.locate(self, spot: Spot, section_field: Str) -> Feet {
  claim if succeeds { spot.is_only_at(self, result) }
  claim if succeeds { 0 <= result <= @end() }
  claim every position: Feet {
    if spot.is_only_at(self, position) { succeeds }
  }

  key = spot.section.map(name => name_key(name))
  if spot.section is some(name) and not @sections.any(section => section.key == key) {
    fail Misfit { message: "the line has no section named \"{name}\"" }
  }

  holders = @sections.filter(section => {
    section.from <= spot.milepost <= section.to and (key is none or section.key == key)
  })

  first = holders.first() else fail Misfit {
    message: "milepost {spot.milepost} is not on {spot.section else "the line"}",
  }

  // Sections that meet with no jump both have that milepost, but it is one place.
  position = first.position_of(spot.milepost)
  proof sections_are_on_line(self)
  if holders.any(section => section.position_of(spot.milepost) != position) {
    names = holders.map(section => section.name).join(", ")
    fail Misfit {
      message: "milepost {spot.milepost} repeats: give {section_field} as one of {names}",
    }
  }

  position
}

pub fn parse(text: Str) -> Line {
  var rows = sheet.open(text, ["section", "from_mp", "to_mp"]), sections = List<Section>()
  while rows.next() {
    name = name_in(rows)
    key = name_key(name)
    if sections.any(other => other.key == key) {
      fail rows.bad_cell("section", "a new name, so that repeated mileposts can be told apart")
    }

    from = milepost_in(rows, "from_mp")
    to = milepost_in(rows, "to_mp")
    if to <= from { fail rows.bad_cell("to_mp", "more than from_mp") }
    start: Feet = if sections.last() is some(previous) { previous.end() } else { 0 }
    sections.push(Section { name, key, from, to, start })
  }

  if sections.is_empty() { fail Problem { message: "there are no sections" } }
  Line { sections }
}

fn name_in(row: Sheet) -> Text {
  name = unicode.trim(row.cell("section"))
  if name_key(name).is_empty() or name.char_list().any(char => char.is_unsafe_to_print()) {
    fail row.bad_cell("section", "a name that can be printed")
  }

  name
}

pub fn milepost_in(row: Sheet, column: Str) -> Milepost {
  Milepost.of(row.number<Miles>(column)) else fail row.bad_cell(column, "within 100,000 of 0")
}

// What people type in a column of notes. The last few aren't a whole cell by themselves.
table Note | text: Str         | is_whole: Bool {
  blank    | ""                | true
  words    | "see rule 53"     | true
  quoted   | `"worn, 1"" out"` | true
  ditto    | `"`               | false
  inches   | `1"`              | false
  opening  | `"worn`           | false
}

// The `id` of each row, or none if the file is refused.
fn ids_in(text: Str) -> List<Text>? {
  var ids = List<Text>()
  {
    var rows = open(text, ["id"])
    while rows.next() { ids.push(rows.cell("id")) }
  } catch _ {
    return none
  }

  ids
}

test "whatever the other columns hold, each line is read or the file is refused" (
  heading: Note,
  notes: List<Note>,
) {
  ids = List.filled_by(notes.size, at => "{at}")
  lines = ["id,{heading.text}"] + List.filled_by(notes.size, at => "{at},{notes[at].text}")
  found = ids_in(lines.join(each("\n", "\r\n")))
  if heading.is_whole and notes.all(note => note.is_whole) {
    expect found == ids
  } else {
    expect found is none
  }
}

type Heading = id | upper_id | flag | upper_flag | unnamed

table typed(heading: Heading) -> Str {
  :id         => "id"
  :upper_id   => " ID"
  :flag       => "flag"
  :upper_flag => "Flag "
  :unnamed    => ""
}

test "a column is read if the header has it just once, whatever else it has" (
  headings: List<Heading>,
) {
  header = headings.map(heading => "{typed(heading)}").join(",")
  row = headings.map(heading => if heading is :id | :upper_id { "7" } else { "x" }).join(",")
  found = ids_in("{header}\n{row}")
  if headings.count(heading => heading is :id | :upper_id) == 1 {
    expect found == ["7"]
  } else {
    expect found is none
  }
}

// A comma in a number, as in 57,9, would move the cells after it to the wrong columns.
test "a row with more or fewer cells than the header is refused" {
  expect ids_in("id,note\n{each("1", "1,a,b")}") is none
}

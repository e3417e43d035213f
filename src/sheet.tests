// What people type in a column of notes. The last few aren't a whole cell by themselves.
table Note | text: Str         | is_whole: Bool {
  blank    | ""                | true
  words    | "see rule 53"     | true
  quoted   | `"worn, 1"" out"` | true
  ditto    | `"`               | false
  inches   | `1"`              | false
  opening  | `"worn`           | false
}

// The `id` of each row, or none if the file is refused.
fn ids_in(text: Str) -> List<Text>? {
  var ids = List<Text>()
  {
    var rows = open(text, ["id"])
    while rows.next() { ids.push(rows.cell("id")) }
  } catch _ {
    return none
  }

  ids
}

test "whatever the other columns hold, each line is read or the file is refused" (
  heading: Note,
  notes: List<Note>,
) {
  ids = List.filled_by(notes.size, at => "{at}")
  lines = ["id,{heading.text}"] + List.filled_by(notes.size, at => "{at},{notes[at].text}")
  found = ids_in(lines.join(each("\n", "\r\n")))
  if heading.is_whole and notes.all(note => note.is_whole) {
    expect found == ids
  } else {
    expect found is none
  }
}

// What people type in a column of notes. The last few aren't a whole cell by themselves.
table Note | text: Str         | is_whole: Bool {
  blank    | ""                | true
  words    | "see rule 53"     | true
  quoted   | `"worn, 1"" out"` | true
  ditto    | `"`               | false
  inches   | `1"`              | false
  opening  | `"worn`           | false
}

// The `id` of each row, or none if the file is refused.
fn ids_in(text: Str) -> List<Text>? {
  var ids = List<Text>()
  {
    var rows = open(text, ["id"])
    while rows.next() { ids.push(rows.cell("id")) }
  } catch _ {
    return none
  }

  ids
}

test "whatever the other columns hold, each line is read or the file is refused" (
  heading: Note,
  notes: List<Note>,
) {
  ids = List.filled_by(notes.size, at => "{at}")
  lines = ["id,{heading.text}"] + List.filled_by(notes.size, at => "{at},{notes[at].text}")
  found = ids_in(lines.join(each("\n", "\r\n")))
  if heading.is_whole and notes.all(note => note.is_whole) {
    expect found == ids
  } else {
    expect found is none
  }
}

table Ending | text: Str {
  lf         | "\n"
  cr_lf      | "\r\n"
  cr         | "\r"
}

// This tries every mix, since a drawn file seldom has two stray quotes and nothing else wrong.
test "whatever ends the lines, each is read or the file is refused" {
  var text = "", is_sound = true
  for id in ["id", "0", "1"] {
    note = each(Note.all)
    ending = each(Ending.all)
    text.add("{id},{note.text}{ending.text}")
    if not note.is_whole or ending is :cr { is_sound = false }
  }

  if is_sound { expect ids_in(text) == ["0", "1"] } else { expect ids_in(text) is none }
}

table Symbol | text: Str {
  letter     | "a"
  comma      | ","
  quote      | `"`
  cr         | "\r"
  lf         | "\n"
}

fn problem_in(text: Str) -> Problem? {
  {
    var rows = open(text, ["id"])
    while rows.next() {}
  } catch problem {
    return problem
  }

  none
}

test "a file is refused at its first CR that no LF follows, wherever that is" (
  symbols: List<Symbol>,
) {
  problem = problem_in("id\n" + symbols.map(symbol => "{symbol.text}").join(""))
  var line = 2
  for at, symbol in symbols {
    if symbol is :lf { line += 1 }
    if symbol is :cr and symbols.get(at + 1) is not some(:lf) {
      expect problem == Problem { line, message: "a CR isn't followed by an LF" }
      return
    }
  }

  expect not (problem?.message else "").contains("CR")
}

type Heading = id | upper_id | flag | upper_flag | unnamed

table typed(heading: Heading) -> Str {
  :id         => "id"
  :upper_id   => " ID"
  :flag       => "flag"
  :upper_flag => "Flag "
  :unnamed    => ""
}

test "a column is read if the header has it just once, whatever else it has" (
  headings: List<Heading>,
) {
  header = headings.map(heading => "{typed(heading)}").join(",")
  row = headings.map(heading => if heading is :id | :upper_id { "7" } else { "x" }).join(",")
  found = ids_in("{header}\n{row}")
  if headings.count(heading => heading is :id | :upper_id) == 1 {
    expect found == ["7"]
  } else {
    expect found is none
  }
}

// A comma in a number, as in 57,9, would move the cells after it to the wrong columns.
test "a row with more or fewer cells than the header is refused" {
  expect ids_in("id,note\n{each("1", "1,a,b")}") is none
}

// `curves.parse` relies on this, and `csv` doesn't promise it.
test "the last row can still be refused once the rows have run out" {
  var rows = open("id,note\n1,a\n\n2,b{each("", "\n", "\r\n", "\n\n\n", "\r\n\r\n")}", ["id"])
  while rows.next() {}
  expect rows.bad_cell("id", "odd") == Problem { line: 4, message: `id is "2", but must be odd` }
}

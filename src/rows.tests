import ./samples

fn read(text: Str) -> List<(Int, Text, Int)> {
  var found = List<(Int, Text, Int)>()
  samples.read_rows(text, ["time", "name"], :keep, row => {
    found.push((row.time(0), row.text(1), row.line_number))
  })

  found
}

test "columns are found by name, in a spreadsheet's export" {
  text = "\u{feff}name,note, time\r\n\"a,b\",x,1970-01-01T00:00:01Z\r\n,,\r\n\r\n"
    + " c ,,1970-01-01 01:00:00.5+01:00"
  expect read(text) == [(1_000_000, "a,b", 2), (500_000, "c", 5)]
}

test "a header with each column is needed" {
  expect read("") fails Mistake { message: "expected the header time,name", .. }
  expect read(each("time\n", "time,name,name\n")) fails Mistake {
    message: "the header needs one column named name",
    line_number: 1,
  }
}

test "a damaged row is refused, with its line" {
  row = each(
    "1970-01-01T00:00:01Z",
    "1970-01-01T00:00:01Z,a,b",
    "1970-01-01T00:00:01Z,\"a",
    "1970-01-01T00:00:01,a",
    "yesterday,a",
  )
  expect read("time,name\n{row}\n") fails Mistake { line_number: 2, .. }
}

table Fragment | text: Str {
  word         | "soft"
  comma        | ","
  quote        | "\""
  lf           | "\n"
  crlf         | "\r\n"
  cr           | "\r"
}

fn joined(fragments: [Fragment]) -> Text { fragments.map(fragment => fragment.text).join("") }

// The first line is the header, and each later one has its own number as a name.
fn log_with_notes(notes: [Text], ending: Str) -> Text {
  var text = ""
  for at, note in notes {
    text.add(if at == 0 { "time,name," } else { "{samples.clock(0)},{at + 1}," })
    text.add("{note}{ending}")
  }

  text
}

fn rows_of_log(lines: Int) -> List<(Int, Text, Int)> {
  List.filled_by(lines - 1, at => (0, "{at + 2}", at + 2))
}

test "no row is swallowed, whatever is typed as a note" (typed: List<(Fragment?, Fragment?)>) {
  notes = typed.map(((first, second)) => joined([first, second].filter_map(fragment => fragment)))
  found = read(log_with_notes(["note"] + notes, each("\n", "\r\n"))) catch _ { return }
  expect found.map(row => row.1) == rows_of_log(1 + notes.size).map(row => row.1)
}

test "a quoted cell is refused just if it has a line break" (
  heading: List<Fragment>,
  cells: List<List<Fragment>>,
) {
  notes = ([heading] + cells).map(cell => "\"{joined(cell).replace("\"", "\"\"")}\"")
  text = log_with_notes(notes, each("\n", "\r\n"))
  if notes.find_where(note => note.has('\n') or note.has('\r')) is some(at) {
    expect read(text) fails Mistake(mistake) and mistake.line_number == at + 1
  } else {
    expect read(text) == rows_of_log(notes.size)
  }
}

// An unused column comes first, where nothing that's parsed could notice the damage.
test "whichever bytes of a log are zeroed, only the rows before them are read" {
  ending = each("\n", "\r\n")
  cut_row = each(CutRow.all)
  lines = ["note,time,name", "\"a, b\",{samples.clock(0)},2", ",,", "", "c,{samples.clock(0)},5"]
  whole = lines.join(ending) + ending
  for from in 0..whole.size {
    for to in from + 1..=whole.size {
      damaged = whole[..from] + "\u{0}".repeat(to - from) + whole[to..]
      line_number = whole[..from].count("\n") + 1
      var names = List<Text>(), refused_at: Int? = none
      samples.read_rows(damaged, ["name"], cut_row, row => {
        names.push(row.text(0))
      }) catch mistake {
        refused_at = mistake.line_number
      }

      is_left_out = cut_row == :leave_out and line_number > 1 and not whole[to..].has('\n')
      expect refused_at == if is_left_out { none } else { line_number }
      expect names == if line_number > 2 { ["2"] } else { [] }
    }
  }
}

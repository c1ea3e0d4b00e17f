import ./samples

fn read(text: Str) -> List<(Int, Text, Int)> {
  var chunks = samples.chunks(text), found = List<(Int, Text, Int)>()
  each_row(() => chunks.pop_front(), ["time", "name"], row => {
    found.push((row.time(0), row.text(1), row.line_number))
  })

  found
}

test "columns are found by name, in a spreadsheet's export" {
  text = "\u{feff}name,note, time\r\n\"a,b\",x,1970-01-01T00:00:01Z\r\n,,\r\n\r\n"
    + " c ,,1970-01-01 01:00:00.5+01:00"
  expect read(text) == [(1_000_000, "a,b", 2), (500_000, "c", 5)]
}

test "a header with each column is needed" {
  expect read("") fails Problem { message: "expected the header time,name", .. }
  expect read(each("time\n", "time,name,name\n")) fails Problem {
    message: "the header needs one column named name",
    line_number: 1,
  }
}

test "a damaged row is refused, with its line" {
  row = each(
    "1970-01-01T00:00:01Z",
    "1970-01-01T00:00:01Z,a,b",
    "1970-01-01T00:00:01Z,\"a",
    "1970-01-01T00:00:01,a",
    "yesterday,a",
  )
  expect read("time,name\n{row}\n") fails Problem { line_number: 2, .. }
}

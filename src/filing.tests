fn declared(file: Str) -> List<(Text, Text)> {
  parse(file).map(name => (name.library, name.release))
}

fn refusal(file: [u8]) -> Text {
  _ = parse(file) catch e { return "{e.line}: {e.message}" }
  "accepted"
}

test "a spreadsheet's file is read, and a release that's declared twice counts once" {
  file = "\u{feff}note,release,library\r\n\"checked, twice\r\nin May\",\"1\"\"#rc2\",\"a,b\"\r\n"
    + "\r\n,,\r\n, 2.0 ,ringlog\r\nagain,2.0,ringlog\r\n"
  expect declared(file) == [("a,b", "1\"#rc2"), ("ringlog", "2.0")]
}

test "a header alone declares nothing" {
  expect declared(each("library,release", "\u{feff}\"release\",library\n")).is_empty()
}

test "other columns are ignored, even if their headings are empty or repeated" {
  expect declared(",x,\" library\t\",x,,release ,Library\n1,2,db,3,4,5,6") == [("db", "5")]
}

test "blank rows are skipped anywhere, however many fields they have" {
  expect declared("\n ,\t,\"\"\nlibrary,release\n,,,,\n \ndb,1\n\" \n\"") == [("db", "1")]
}

test "names keep their case, their inner spaces and white space that isn't ASCII" {
  expect declared("library,release\ndb,1\nDB,1\na b,c\na,b c\n\u{a0},1.0\u{a0}\n")
    == [("db", "1"), ("DB", "1"), ("a b", "c"), ("a", "b c"), ("\u{a0}", "1.0\u{a0}")]
}

test "the header needs each column once" {
  expect refusal(each("", "\u{feff}", "\n,\n")) == "1: there's no header"
  expect refusal(each("Library,release", "library;release", "db,1\nlibrary,release"))
    == "1: the header has no `library` column"
  expect refusal("\nlibrary,version\n") == "2: the header has no `release` column"
  expect refusal("library,release, library\n") == "1: the header repeats the `library` column"
  expect refusal("release,release,library\n") == "1: the header repeats the `release` column"
}

test "a bad row is refused by its line, which counts blank lines and those inside quotes" {
  start = "library,release,note\r\n\r\ndb,1,\"two\nlines\"\n"
  for (row, message) in [
    ("db,2", "expected 3 fields, but found 2"),
    ("db,2,\"a\nb\",", "expected 3 fields, but found 4"),
    (" ,2,", "the library is empty"),
    (",,a note", "the library is empty"),
    ("db,\"\t\",", "the release is empty"),
    ("db,2,\"open\ndb,3,", "a quote isn't closed"),
    ("db, \"2\",", "an unquoted cell contains a quote"),
    ("db,\"2\" ,", "there's text after a cell's closing quote"),
    ("db,2,\rdb,3,", "a CR isn't followed by an LF"),
  ] {
    expect refusal("{start}{row}\ndb,4,\n") == "5: {message}"
  }

  expect refusal(concat([start, "db,2,caf", [0xe9], "\n"])) == "5: this isn't UTF-8"
}

table Letter | text: Str {
  plain      | "a"
  comma      | ","
  quote      | "\""
  space      | " "
  line_feed  | "\n"
  line_end   | "\r"
  no_break   | "\u{a0}"
}

fn spelled(letters: [Letter]) -> Text { letters.map(letter => letter.text).join("") }

// A name has no white space at its ends.
fn drawn_name(letters: [Letter]) -> Text { "<{spelled(letters)}>" }

test "whatever csv.Writer writes is read back, with the columns in any position" (
  rows: List<[List<Letter>; 3]>,
  shift: u8,
  is_swapped: Bool,
  line_ending: csv.LineEnding,
) {
  names = rows.map(row => Name { library: drawn_name(row[0]), release: drawn_name(row[1]) })
  var table_rows: List<List<Text>> = [["library", "release", ""]]
  for i, name in names {
    table_rows.push([" {name.library}", "{name.release}\t", spelled(rows[i][2])])
  }

  var writer = csv.Writer.for_programs(',', line_ending)
  for edit fields in table_rows {
    if is_swapped { fields.swap(0, 1) }
    fields.rotate_left(shift % 3)
    writer.write_row(fields)
  }

  expect parse(writer.take_text()) == Set.of(names)
}

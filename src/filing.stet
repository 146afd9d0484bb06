// Reads the list of outside code that was filed, which README.md describes. A mistake fails the
// whole file, since a row that was skipped would go unchecked.
import csv

pub data Name { library: Text, release: Text }

Name is Ordered

pub data Error { line: Int, message: Text }

// A row that isn't blank, with its fields trimmed. `line` is where it starts.
data Row { line: Int, fields: List<Text> }

fn Row.error(self, message: Str) -> Error { Error { line: @line, message } }

// Returns the releases that the file declares.
pub fn parse(file: [u8]) -> Set<Name> {
  var reader = csv.reader(decode(file), ',')
  header = next_row(edit reader) else fail Error { line: 1, message: "there's no header" }
  library = header.column("library")
  release = header.column("release")
  var names = Set<Name>()
  while next_row(edit reader) is some(row) {
    if row.fields.size != header.fields.size {
      fail row.error("expected {header.fields.size} fields, but found {row.fields.size}")
    }

    name = Name { library: row.fields[library], release: row.fields[release] }
    if name.library.is_empty() { fail row.error("the library is empty") }
    if name.release.is_empty() { fail row.error("the release is empty") }
    _ = names.add(name)
  }

  names
}

fn decode(file: [u8]) -> Str {
  if file.utf8() is some(text) { return text }
  at = file.find_invalid_utf8() else panic("what isn't UTF-8 has an invalid byte")
  fail Error { line: 1 + file[..at].count(byte => byte == '\n'), message: "this isn't UTF-8" }
}

fn next_row(edit reader: csv.Reader) -> Row? {
  loop {
    has_row = reader.next() catch e { fail Error { line: e.line, message: "{e.kind.message()}" } }
    if not has_row { return none }
    row = Row { line: reader.line, fields: reader.row.map(field => copy field.trim()) }
    if row.fields.any(field => not field.is_empty()) { return row }
  }
}

fn Row.column(self, heading: Str) -> Size {
  at = @fields.find(heading) else fail @error("the header has no `{heading}` column")
  if @fields[at + 1..].has(heading) { fail @error("the header repeats the `{heading}` column") }
  at
}

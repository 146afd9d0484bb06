// Reads the .lobj format, which README.md describes. A mistake fails the whole file, since a
// function or a record that was skipped would change what the report says.
import codec
import ./objects { Call, Encoding, Function, Release }
import ./patterns { Span }

pub data Error { line: Int, message: Text }

// A line that isn't blank, without its comment.
data Line { number: Int, words: List<Str> }

fn Line.error(self, message: Str) -> Error { Error { line: @number, message } }

pub fn parse(file: [u8]) -> Release {
  lines = split_lines(file)
  if header_value(lines, 0, "lobj", "1") != "1" {
    fail lines[0].error("only version 1 of the format is known")
  }

  library = header_value(lines, 1, "library", "NAME")
  version = header_value(lines, 2, "release", "VERSION")
  end = lines.find_where(line => line.words == ["end"])
    else fail lines[lines.size - 1].error("no `end` follows, so the file may have been cut short")
  if lines.get(end + 1) is some(extra) { fail extra.error("nothing may follow `end`") }

  Release { library, version, functions: parse_functions(lines[3..end]) }
}

// Whether the first line that `parse` would read is `lobj 1`. The file may be a huge binary, so
// this stops at that line, and makes no list of its words.
pub fn begins_as_candidate(file: [u8]) -> Bool {
  for bytes in raw_lines(file) {
    text = without_comment(bytes) else return false
    if text.is_blank() { continue }
    return text.words().get(0) == "lobj"
      and text.words().get(1) == "1"
      and text.words().count() == 2
  }

  false
}

fn raw_lines(file: [u8]) -> ByteParts { (file.strip_prefix("\u{feff}") else file).split('\n') }

// Returns none if what comes before the comment isn't UTF-8.
fn without_comment(line: [u8]) -> Str? {
  var end = line.find_or_end('#')
  before = try line[..end].utf8()

  // Any white space may indent a comment, though only ASCII's separates words.
  if end == line.size or before.is_blank() { return before }
  while end < line.size and not line[end - 1].is_space() {
    end += 1 + line[end + 1..].find_or_end('#')
  }

  line[..end].utf8()
}

fn split_lines(file: [u8]) -> List<Line> {
  var lines = List<Line>(), number = 0
  for bytes in raw_lines(file) {
    number += 1
    text = without_comment(bytes) else fail Error { line: number, message: "this isn't UTF-8" }
    if not text.is_blank() { lines.push(Line { number, words: text.words().list() }) }
  }

  lines
}

fn header_value(lines: [Line], index: Size, keyword: Str, placeholder: Str) -> Text {
  line = lines.get(index) else fail Error {
    line: (lines.last()?.number else 0) + 1,
    message: "the file ends before `{keyword} {placeholder}`",
  }

  named_value(line, keyword, placeholder)
}

// Reads a line such as `library zpack`. The value goes into reports, so it has to be printable.
fn named_value(line: Line, keyword: Str, placeholder: Str) -> Text {
  if line.words.size != 2 or line.words[0] != keyword {
    fail line.error("expected `{keyword} {placeholder}`")
  }

  value = line.words[1]
  if value.char_list().any(char => char.is_unsafe_to_print()) {
    fail line.error("a name can't have control characters")
  }

  value
}

// Names are collected first, since a call may come before the function that it names.
fn parse_functions(lines: [Line]) -> List<Function> {
  var indexes = Map<Text, Size>(), starts = List<Size>()
  for at, line in lines {
    if at > 0 and line.words[0] != "function" { continue }
    name = named_value(line, "function", "NAME")
    if indexes.has(name) { fail line.error("there's already a function named {name}") }
    indexes[name] = starts.size
    starts.push(at)
  }

  var functions = List<Function>()
  for index, start in starts {
    end = starts.get(index + 1) else lines.size
    functions.push(parse_function(lines[start], lines[start + 1..end], indexes))
  }

  functions
}

fn parse_function(heading: Line, body: [Line], indexes: Map<Text, Size>) -> Function {
  name = heading.words[1]
  bytes = parse_bytes(body)
  if bytes.is_empty() { fail heading.error("{name} has no bytes") }

  var patches = List<(Span, Int)>(), calls = List<Call>()
  for line in body {
    match line.words {
      ["bytes", ..] => {}
      ["patch", offset, size] => {
        span = patched_span(line, parse_size(line, offset), parse_size(line, size), bytes.size)
        patches.push((span, line.number))
      }
      ["patch", ..] => fail line.error("expected `patch OFFSET SIZE`")
      ["call", ..] => {
        call = parse_call(line, indexes)
        patches.push(
          (patched_span(line, call.offset, call.encoding.width, bytes.size), line.number)
        )
        calls.push(call)
      }
      else => fail line.error("expected `bytes`, `patch`, `call`, `function` or `end`")
    }
  }

  patches.sort_by(((span, _)) => span.start)
  for i in 1..patches.size {
    (earlier, earlier_line) = patches[i - 1]
    (later, line) = patches[i]
    if later.start < earlier.end {
      fail Error { line, message: "this overlaps the patch on line {earlier_line}" }
    }
  }

  Function { name, pattern: patterns.with_holes(bytes, patches.map(((span, _)) => span)), calls }
}

fn parse_bytes(body: [Line]) -> List<u8> {
  var bytes = List<u8>()
  for line in body {
    if line.words[0] != "bytes" { continue }
    for word in line.words[1..] {
      bytes.extend(codec.from_hex(word) else fail line.error("expected pairs of hex digits"))
    }
  }

  bytes
}

fn parse_call(line: Line, indexes: Map<Text, Size>) -> Call {
  (offset, encoding, callee, addend) = match line.words {
    [_, offset, encoding, callee] => (offset, encoding, callee, "0")
    [_, offset, encoding, callee, addend] => (offset, encoding, callee, addend)
    else => fail line.error("expected `call OFFSET ENCODING FUNCTION [ADDEND]`")
  }

  Call {
    offset: parse_size(line, offset),
    encoding: Encoding.from_name(encoding)
      else fail line.error("the encodings are {Encoding.all.map(known => known.name).join(", ")}"),
    callee: indexes.get(callee)
      else fail line.error("this release has no function {callee} (use `patch` for outside code)"),
    addend: addend.to_int() else fail line.error("the addend has to be a decimal number"),
  }
}

fn patched_span(line: Line, offset: Size, size: Size, function_size: Size) -> Span {
  if size == 0 { fail line.error("a patch needs at least one byte") }
  if offset + size > function_size {
    fail line.error("this goes past the function's {function_size.with_noun("byte", "bytes")}")
  }

  Span { start: offset, end: offset + size }
}

fn parse_size(line: Line, word: Str) -> Size {
  number = parse_number(word) else fail line.error("expected a number such as 12 or 0x0c")
  Size.of(number) else fail line.error("{word} is too large")
}

// Reads decimal digits, or hex digits after 0x.
pub fn parse_number(word: Str) -> u64? {
  digits = word.strip_prefix("0x") else return word.to_u64()
  if digits.size > 16 or digits.is_empty() { return none }
  (try codec.from_hex(digits.pad_start(16, '0'))).be64(0)
}

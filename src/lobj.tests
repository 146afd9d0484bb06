const sample = """
  lobj 1
  library zpack  # a comment
  release 1.2.0

  function pack
    bytes 55 e8 00000000
    call 2 rel32 sum -4
    bytes A1 00 00 c3
    patch 0x7 2
  function sum
    bytes c3 00 00
    call 1 abs16 pack
  end
  """

test "every kind of line is read" {
  text = each("{sample}", sample.replace("\n", "\r\n"), "\u{feff}{sample}\n")
  expect parse(text.bytes) == Release {
    library: "zpack",
    version: "1.2.0",
    functions: [
      Function {
        name: "pack",
        pattern: [0x55, 0xe8, none, none, none, none, 0xa1, none, none, 0xc3],
        calls: [Call { offset: 2, encoding: :rel32, callee: 1, addend: -4 }],
      },
      Function {
        name: "sum",
        pattern: [0xc3, none, none],
        calls: [Call { offset: 1, encoding: :abs16, callee: 0, addend: 0 }],
      },
    ],
  }
}

test "a file that's cut short anywhere is refused" {
  for size in 0..sample.size { expect parse(sample.bytes[..size]) fails Error { .. } }
}

// Returns the complaint about the sample once one part of it is replaced.
fn complaint(part: Str, replacement: Str) -> Text {
  _ = parse(sample.replace(part, replacement).bytes) catch e { return "{e.line}: {e.message}" }
  "accepted"
}

test "a mistake in the outline is refused, with its line" {
  expect complaint("lobj 1", "lobj 2") == "1: only version 1 of the format is known"
  expect complaint("lobj 1", "ELF") == "1: expected `lobj 1`"
  expect complaint("zpack", "z pack") == "2: expected `library NAME`"
  expect complaint("zpack", "z\u{1b}pack") == "2: a name can't have control characters"
  expect complaint("release 1.2.0", "") == "5: expected `release VERSION`"
  expect complaint("function pack", "") == "6: expected `function NAME`"
  expect complaint("function sum", "function pack") == "10: there's already a function named pack"
  expect complaint("end", "end\nlobj 1") == "14: nothing may follow `end`"
  expect parse([0xff]) fails Error { line: 1, message: "this isn't UTF-8" }
}

test "a mistake in a function is refused, with its line" {
  expect complaint("bytes c3 00 00", "") == "10: sum has no bytes"
  expect complaint("A1", each("A", "zz")) == "8: expected pairs of hex digits"
  expect complaint("patch", "pitch") == "9: expected `bytes`, `patch`, `call`, `function` or `end`"
  expect complaint("0x7 2", "7") == "9: expected `patch OFFSET SIZE`"
  expect complaint("0x7 2", "7 0") == "9: a patch needs at least one byte"
  expect complaint("0x7 2", "7 3") == "accepted"
  expect complaint("0x7 2", "7 4") == "9: this goes past the function's 10 bytes"
  expect complaint("0x7", "6") == "accepted"
  expect complaint("0x7", "5") == "9: this overlaps the patch on line 7"
  expect complaint("0x7", "-1") == "9: expected a number such as 12 or 0x0c"
  expect complaint("0x7", "0xffffffffffffffff") == "9: 0xffffffffffffffff is too large"
  expect complaint("abs16", "abs32") == "12: this goes past the function's 3 bytes"
  expect complaint("abs16", "") == "12: expected `call OFFSET ENCODING FUNCTION [ADDEND]`"
  expect complaint("abs16", "far")
    == "12: the encodings are rel8, rel16, rel32, abs16, abs32, abs64"
  expect complaint("-4", "four") == "7: the addend has to be a decimal number"
  expect complaint("sum -4", "sun -4")
    == "7: this release has no function sun (use `patch` for outside code)"
}

test "a # starts a comment only where it begins a word" {
  expect complaint("A1", "A1#load") == "8: expected pairs of hex digits"
  expect complaint("0x7 2", "0x7 2#data") == "9: expected a number such as 12 or 0x0c"
  expect complaint("sum -4", "sum -4#next") == "7: the addend has to be a decimal number"
  expect complaint("lobj 1", "lobj 1#format") == "1: only version 1 of the format is known"
  expect complaint("end", "end#") == "13: no `end` follows, so the file may have been cut short"
  expect complaint("1.2.0", "#1") == "3: expected `release VERSION`"
  expect complaint("end", "{each("", " ", "\u{a0}")}#no gap\nend\t#") == "accepted"
}

expect begins_as_candidate(each("lobj 1", "lobj 1 #format", "\u{a0}# note\nlobj 1"))
expect not begins_as_candidate(each("", "# lobj 1", "lobj 1#format"))

test "a number reads back from decimal and from hex" (number: u64) {
  expect parse_number("{number}") == number
  expect parse_number("0x{number.hex(1)}") == number
}

expect parse_number(each("", "0x", "0xg", "1f", "0x10000000000000000")) is none

// A function is drawn as a list of pieces, so what its lines have to mean is known.
type Index = Int where 0 <= it < 3
type Piece = fixed(u8) | patched(objects.Width) | call(Encoding, Index, Int)

fn written(name: Text, pieces: [Piece], has_marks_first: Bool) -> (Text, Function) {
  var bytes = "bytes 90\n", marks = "", pattern: List<u8?> = [0x90], calls = List<Call>()
  for piece in pieces {
    var hole = 0
    match piece {
      :fixed(byte) => {
        bytes.add("bytes {byte.hex(2)}\n")
        pattern.push(byte)
      }
      :patched(size) => {
        marks = "patch 0x{pattern.size.hex(1)} {size}\n{marks}"
        hole = size
      }
      :call(encoding, callee, addend) => {
        marks = "call {pattern.size} {encoding.name} f{callee} {addend}\n{marks}"
        calls.insert(0, Call { offset: pattern.size, encoding, callee, addend })
        hole = encoding.width
      }
    }

    if hole > 0 { bytes.add("bytes {"Ff".repeat(hole)}\n") }
    pattern.grow_by(hole, none)
  }

  lines = if has_marks_first { marks + bytes } else { bytes + marks }
  ("function {name}\n{lines}", Function { name, pattern, calls })
}

test "exactly the marked bytes become holes, and every call is kept" (
  drawn: [(List<Piece>, Bool); 3],
) {
  functions = List.filled_by(3, i => written("f{i}", drawn[i].0, drawn[i].1))
  text = "lobj 1\nlibrary x\nrelease 1\n{functions.map(((lines, _)) => lines).join("")}end\n"
  expect parse(text.bytes)
    == Release { library: "x", version: "1", functions: functions.map(((_, function)) => function) }
}

// These tests run the real main on a simulated machine.
import codec
import csv
import server/scenarios { CommandResult, run_command, start_command, write_file }
import ./model
import ./samples
import ./scenes/commands {
  check_header, declare, empty_list, failed, fit, forgotten_image, listed, no_fit, passed, refusal,
  run_on, search, with_examples,
}
import ./scenes/programs {
  app, checksum, close, code, crc, free, function, lock, log_put, modified_free, open, pack, pump,
  pump_candidates, ringlog, sha, zpack,
}

test "the README's example, whatever the order of the candidates" with scenarios {
  candidates = each(
    "ringlog-2.0.lobj ringlog-3.0.lobj zpack-1.0.lobj zpack-1.1.lobj zpack-1.2.lobj",
    "zpack-1.2.lobj ringlog-3.0.lobj zpack-1.1.lobj ringlog-2.0.lobj zpack-1.0.lobj",
  )
  expected = """
    Searched 160 bytes, loaded at 0x0, for 5 releases. Ranges are offsets in the image.

    ringlog 2.0: identified
      0x0060..0x0083  log_put  only in this release

    zpack 1.1 or 1.2: ambiguous (the surviving functions don't single out one release)
      0x0010..0x003c  pack      only in these releases
      0x0040..0x0060  checksum  also in zpack 1.0

    Ruled out
      zpack 1.0: zpack 1.1 explains the same bytes, and also pack at 0x0010..0x003c

    Not found
      ringlog 3.0

    """
  with_examples(() => {
    expect run_command("pump.bin {candidates}") == CommandResult { stdout: expected }
  })
}

test "an empty image is refused, whatever is asked" with scenarios {
  options = each("", "--list", "--only zpack", "--declared nothing.csv")
  with_examples(() => {
    write_file("pump.bin", "")
    write_file("nothing.csv", "library,release\n")
    expect run_command("pump.bin zpack-1.0.lobj {options}")
      == refusal("the image pump.bin is empty")
  })
}

test "an image of one byte is searched, and holds nothing" with scenarios {
  with_examples(() => {
    write_file("blank", "\n")
    expect run_command("blank zpack-1.0.lobj") == CommandResult {
      exit_code: 1,
      stdout: "Searched 1 byte, loaded at 0x0, for 1 release. Ranges are offsets in the image.\n\n"
        + "No release fits.\n\nNot found\n  zpack 1.0\n",
    }
  })
}

test "--min-bytes sets how short a function may be" with scenarios {
  with_examples(() => {
    expect run_command("pump.bin ringlog-2.0.lobj --min-bytes 35").exit_code == 0
    too_short = run_command("pump.bin ringlog-2.0.lobj --min-bytes 36")
    expect too_short.exit_code == 1
    expect too_short.stdout.ends_with("has 36 or more unpatched bytes\n  ringlog 2.0\n")
  })
}

test "absolute calls are read against --base" with scenarios {
  spin = code("spin", 32)
  functions = function("spin", spin) + "bytes 0000\ncall 32 abs16 spin\n"
  with_examples(() => {
    write_file("rom.lobj", samples.file("rom 1", functions))
    write_file("rom", concat([[0xff], spin, [0x01, 0x80]]))
    expect run_command("rom rom.lobj --base {each("0x8000", "32768")}").stdout
      .ends_with("rom 1: identified\n  0x0001..0x0023  spin  only in this release\n")
    without_base = run_command("rom rom.lobj")
    expect without_base.exit_code == 1
    expect without_base.stdout.ends_with("leads outside the image (is --base right?)\n")
  })
}

test "one bad file stops the run before anything is reported" with scenarios {
  with_examples(() => {
    write_file("cut.lobj", samples.header("cut 1"))
    expect run_command("pump.bin zpack-1.1.lobj cut.lobj")
      == refusal("cut.lobj:3: no `end` follows, so the file may have been cut short")
    expect run_command("pump.bin zpack-1.1.lobj gone")
      == refusal("\"gone\": no such file or folder")
    expect run_command("gone zpack-1.1.lobj") == refusal("\"gone\": no such file or folder")
    expect run_command("pump.bin zpack-1.1.lobj zpack-1.1.lobj")
      == refusal("zpack-1.1.lobj and zpack-1.1.lobj both say that they are zpack 1.1")
  })
}

test "a wrong command line is refused" with scenarios {
  arguments = each("", "zpack-1.1.lobj --min-bytes 0", "zpack-1.1.lobj --base 8000h")
  with_examples(() => {
    result = run_command("pump.bin {arguments}")
    expect result.exit_code == 2 and result.stdout.is_empty()
  })
}

test "a report that can't be written isn't a success" with scenarios {
  with_examples(() => {
    process = start_command("pump.bin zpack-1.1.lobj")
    process.close_output()
    expect process.wait_for_exit(1m) == 3
  })
}

test "a look-alike in other code doesn't hide a library that's there" with scenarios {
  db = function("close", close, ["free"]) + function("free", free)
  expect search("{close}\u{1}{free}{close}\u{1}{app}", [("db 1", db)]) == fit("""
    db 1: identified
      0x0000..0x0021  close  only in this release
      0x0021..0x0049  free   only in this release
      0x0049..0x006a  close  look-alike: its call to free leads to other code at 0x006a
    """)
}

test "a look-alike doesn't tell releases apart, or list an absent library" with scenarios {
  db = function("open", open) + function("free", free)
  candidates = [
    ("db 1", db),
    ("db 2", db + function("close", close, ["free"])),
    ("net 1", function("hangup", close, ["drop"]) + function("drop", code("drop", 40))),
  ]
  expect search("{open}{close}\u{1}{app}", candidates) == fit("""
    db 1 or 2: ambiguous (the surviving functions don't single out one release)
      0x0000..0x0030  open   only in these releases
      0x0030..0x0051  close  look-alike: its call to free leads to other code at 0x0051

    Ruled out
      net 1: hangup at 0x0030..0x0051 matches, but its call to drop leads to other code at 0x0051
    """)
}

test "two broken matches that a call joins are both conflicts" with scenarios {
  stop = code("stop", 32)
  db = function("stop", stop, ["close"])
    + function("close", close, ["free"])
    + function("free", free)
    + function("open", open)
  expect search("{stop}\u{1}{close}\u{1}{modified_free}{open}", [("db 1", db)]) == no_fit("""
    db 1: doubtful (some calls don't fit, as with a modified release or unrelated code)
      0x0000..0x0021  stop   CONFLICT: its call to close leads to 0x0021, whose own calls don't fit
      0x0021..0x0042  close  CONFLICT: its call to free leads to other code at 0x0042
      0x006a..0x009a  open   only in this release
    """)
}

test "a broken match that also calls a confirmed one is a conflict" with scenarios {
  reset = code("reset", 32)
  db = function("reset", reset, ["open", "free"]) + function("open", open) + function("free", free)
  expect search("{reset}\u{2}\u{31}{open}{modified_free}", [("db 1", db)]) == no_fit("""
    db 1: doubtful (some calls don't fit, as with a modified release or unrelated code)
      0x0000..0x0022  reset  CONFLICT: its call to free leads to other code at 0x0052
      0x0022..0x0052  open   only in this release
    """)
}

test "a look-alike has fewer than 256 unpatched bytes" with scenarios {
  scan = code("scan", 255)
  sort = code("sort", 256)
  candidates = [
    ("a 1", function("scan", scan, ["free"]) + function("free", free)),
    ("b 1", function("sort", sort, ["free"]) + function("free", free)),
  ]
  expect search("{scan}\u{1}{app}{sort}\u{1}{app}", candidates) == no_fit("""
    b 1: doubtful (some calls don't fit, as with a modified release or unrelated code)
      0x0110..0x0211  sort  CONFLICT: its call to free leads to other code at 0x0211

    Ruled out
      a 1: scan at 0x0000..0x0100 matches, but its call to free leads to other code at 0x0100
    """)
}

test "a call that leads outside the image is a conflict" with scenarios {
  rom = function("close", close) + "bytes 0000\ncall 32 abs16 free\n" + function("free", free)
  expect search("{close}\u{22}\u{40}{free}", [("rom 1", rom)]) == no_fit("""
    rom 1: doubtful (some calls don't fit, as with a modified release or unrelated code)
      0x0000..0x0022  close  CONFLICT: its call to free leads outside the image (is --base right?)
      0x0022..0x004a  free   only in this release
    """)
}

// Three small libraries. Only sum's function in the image has 32 unpatched bytes.
fn search_small_functions(options: Str) -> (Int, Text) {
  get = code("get", 31)
  put = code("put", 31)
  candidates = [
    ("err 1", function("get", get) + function("free", free)),
    ("sum 1", function("crc", crc)),
    ("tiny 1", function("put", put)),
  ]
  search("{get}{crc}{put}", candidates, options)
}

test "a chance match of a short function doesn't identify a library" with scenarios {
  expect search_small_functions("") == fit("""
    sum 1: identified
      0x001f..0x003f  crc  only in this release

    Not found
      err 1

    Not searched for, since no function has 32 or more unpatched bytes
      tiny 1
    """)
}

test "a lower --min-bytes lets short functions count" with scenarios {
  expect search_small_functions("--min-bytes 12") == fit("""
    err 1: identified
      0x0000..0x001f  get  only in this release

    sum 1: identified
      0x001f..0x003f  crc  only in this release

    tiny 1: identified
      0x003f..0x005e  put  only in this release
    """)
}

type Count = Int where 1 <= it <= 40

test "by default a library is listed only for a function with 32 unpatched bytes" (
  functions: [(Count, Count); 3],
) with scenarios {
  // Neither patched bytes nor several short functions make up for the length.
  var image = "", library = ""
  for i, (unpatched, patched) in functions {
    bytes = "{i}".repeat(unpatched) + "?".repeat(patched)
    library.add(function("f{i}", bytes) + "patch {unpatched} {patched}\n")
    image.add(bytes)
  }

  (exit_code, report) = search(image, [("x 1", library)])
  is_there = functions.any(((unpatched, _)) => unpatched >= 32)
  expect exit_code == if is_there { 0 } else { 1 }
  for i, (unpatched, _) in functions { expect report.contains("  f{i}  ") == (unpatched >= 32) }
}

test "a release isn't ruled out by its own function, where another marks fewer bytes"
    with scenarios {
  // The linker fills in release 1's call, and the assembler had already filled in release 2's.
  tag = code("tag", 31)
  candidates = [
    ("db 1", function("tag", tag, ["free"]) + function("free", free)),
    ("db 2", function("tag", "{tag}\u{1}") + function("free", free)),
  ]
  expect search("{tag}\u{1}{free}", candidates) == fit("""
    db 1 or 2: ambiguous (the surviving functions don't single out one release)
      0x0000..0x0020  tag   only in these releases
      0x0020..0x0048  free  only in these releases
    """)
}

test "a candidate in place of the image is refused, even if it's cut short" with scenarios {
  first = each(
    samples.file("db 1", function("free", free)),
    "\u{feff}# from the vendor\r\n\r\n  lobj 1  # format\r\nlibrary db\r\nrel",
  )
  with_examples(() => {
    write_file("db-1.lobj", first)
    write_file("db-2.lobj", samples.file("db 2", function("lock", lock)))
    expect run_command("db-1.lobj db-2.lobj") == forgotten_image("db-1.lobj")
    expect run_command("db-1.lobj pump.bin") == forgotten_image("db-1.lobj")
  })
}

test "an image is searched even if it's named .lobj, or has `lobj 1` further on" with scenarios {
  expected = """
    Searched 59 bytes, loaded at 0x0, for 1 release. Ranges are offsets in the image.

    db 1: identified
      0x0000..0x0028  free  only in this release

    """
  with_examples(() => {
    write_file("pump.lobj", "{free}\nlobj 1\nlibrary db\n")
    write_file("db-1.lobj", samples.file("db 1", function("free", free)))
    expect run_command("pump.lobj db-1.lobj") == CommandResult { stdout: expected }
  })
}

// The start of a file, up to the end of its first line that isn't blank or a comment.
data Opening {
  has_byte_order_mark: Bool,
  skipped: List<(List<Blank>, Comment?)>,
  first_line: FirstLine,
  spaces: [List<Space>; 3],
  comment: Comment?,
}

// A comment needn't be UTF-8.
data Comment { bytes: List<u8> }

table Space | char: Str {
  space     | " "
  tab       | "\t"
  line_end  | "\r"
  form_feed | "\u{c}"
}

type Blank = ascii(Space) | no_break | zero_width

table FirstLine | words: Str {
  header        | "lobj 1"
  no_version    | "lobj"
  other_version | "lobj 10"
  extra_word    | "lobj 1 1"
  one_word      | "lobj1"
  capitals      | "LOBJ 1"
  after_code    | "\u{0}lobj 1"
  second_line   | "code\nlobj 1"
}

fn Comment.written(self) -> List<u8> { concat(["#", @bytes.filter(byte => byte != '\n')]) }

fn Opening.written(self) -> List<u8> {
  var file = concat([if @has_byte_order_mark { "\u{feff}" } else { "" }])
  for (blanks, comment) in @skipped {
    for blank in blanks {
      file.extend(match blank {
        :ascii(kind) => kind.char
        :no_break => "\u{a0}"
        :zero_width => "\u{200b}"
      })
    }

    if comment is some(text) { file.append(text.written()) }
    file.push('\n')
  }

  spaces = @spaces.map(run => run.map(kind => kind.char).join(""))
  file.extend("{spaces[0]}{@first_line.words.replace(" ", " {spaces[1]}")}{spaces[2]}")
  if @comment is some(text) { file.append(concat([" ", text.written()])) }
  file
}

test "a file is refused as the image exactly when a candidate can begin as it does" (
  drawn: Opening,
  rest: List<u8>?,
) with scenarios {
  with_examples(() => {
    for first_line in [FirstLine.header, drawn.first_line] {
      opening = Opening { ..drawn, first_line }.written()
      write_file("candidate", concat([opening, "\nlibrary x\nrelease 1\nend\n"]))
      expect run_command("pump.bin candidate").exit_code
        == if first_line is :header { 1 } else { 2 }

      write_file(
        "image",
        if rest is some(bytes) { concat([opening, "\n", bytes]) } else { opening },
      )
      result = run_command("image zpack-1.1.lobj")
      if first_line is :header {
        expect result == forgotten_image("image")
      } else {
        expect result.exit_code == 1 and result.stdout.starts_with("Searched ")
      }
    }
  })
}

// A library for a 16-bit processor. open calls lock, and close calls free.
fn rtos() -> Text {
  function("free", free)
    + function("open", code("open", 32))
    + "bytes 0000\ncall 32 rel16 lock 0\n"
    + function("close", close)
    + "bytes 0000\ncall 32 rel16 free 0\n"
    + function("lock", lock)
}

// Both calls reach over 32 KB, one forwards and one backwards. They hold 0x90c2 and 0x7a7a.
fn rtos_image(size: Size) -> Text {
  calls = "{free}{code("open", 32)}\u{90}{".".repeat(34_076)}{close}zz{".".repeat(2946)}{lock}"
  calls + ".".repeat(size - calls.size)
}

test "a rel16 call wraps around in an image of 65,536 bytes" with scenarios {
  expect search(rtos_image(65_536), [("rtos 1", rtos())], each("", "--base 0x4000")) == fit("""
    rtos 1: identified
      0x0000..0x0028  free   only in this release
      0x0028..0x004a  open   only in this release
      0x8566..0x8588  close  only in this release
      0x910a..0x9132  lock   only in this release
    """)
}

test "a rel16 call doesn't wrap around in a larger image" with scenarios {
  expect search(rtos_image(65_537), [("rtos 1", rtos())]) == no_fit("""
    rtos 1: doubtful (some calls don't fit, as with a modified release or unrelated code)
      0x0000..0x0028  free   only in this release
      0x0028..0x004a  open   CONFLICT: its call to lock leads outside the image
      0x8566..0x8588  close  look-alike: its call to free leads to other code at 0x10000
      0x910a..0x9132  lock   only in this release
    """)
}

test "a rel16 call can still lead past the end of a small image" with scenarios {
  expect search("{free}{close}zz", [("rtos 1", rtos())]) == no_fit("""
    rtos 1: doubtful (some calls don't fit, as with a modified release or unrelated code)
      0x0000..0x0028  free   only in this release
      0x0028..0x004a  close  CONFLICT: its call to free leads outside the image
    """)
}

test "a wrapped call to other code makes a look-alike, whose row has the wrapped offset"
    with scenarios {
  image = rtos_image(65_536).replace(lock, modified_free)
  expect search(image, [("rtos 1", rtos())]) == fit("""
    rtos 1: identified
      0x0000..0x0028  free   only in this release
      0x0028..0x004a  open   look-alike: its call to lock leads to other code at 0x910a
      0x8566..0x8588  close  only in this release
    """)
}

test "a wrapped call reaches a function that's too short to be searched for" with scenarios {
  stub = code("lock", 8)
  library = rtos().replace(function("lock", lock), function("lock", stub))
  expect search(rtos_image(65_536).replace(lock, stub), [("rtos 1", library)]) == fit("""
    rtos 1: identified
      0x0000..0x0028  free   only in this release
      0x0028..0x004a  open   only in this release
      0x8566..0x8588  close  only in this release
      0x910a..0x9112  lock   called, but too short to count
    """)
}

test "a name keeps its #, and a call to it keeps its addend" with scenarios {
  run = code("open", 32)
  candidate = "# a comment\nfunction run\nbytes {codec.hex(run)} 00\t#field\n"
    + "call 32 rel8 run\{lambda#1} 64  # a comment\n"
    + function("run\{lambda#1}", free)
    + function("run\{lambda#2}", lock)
  candidates = [("c#pack 1.1#rc2", candidate), ("c#pack 1.1", function("run", close))]
  expect search("{run}A{free}", candidates) == fit("""
    c#pack 1.1#rc2: identified
      0x0000..0x0021  run            only in this release
      0x0021..0x0049  run\{lambda#1}  only in this release

    Not found
      c#pack 1.1
    """)
}

test "a # that touches the bytes before it is bad hex" with scenarios {
  with_examples(() => {
    write_file("image", free)
    write_file("db-1.lobj", samples.file("db 1", "function free\nbytes {codec.hex(free)}#free\n"))
    expect run_command("image db-1.lobj") == refusal("db-1.lobj:5: expected pairs of hex digits")
  })
}

test "a release isn't reported as one whose name it begins with" with scenarios {
  expect search(free, [("db 1.1#rc2", function("free", free))]) == fit("""
    db 1.1#rc2: identified
      0x0000..0x0028  free  only in this release
    """)
}

// A name is any printable word that doesn't begin with #.
type Letter = hash | slash | no_break_space | other(Char)

fn drawn_name(letters: [Letter]) -> Text {
  var name = ""
  for letter in letters {
    char = match letter {
      :hash => '#'
      :slash => '/'
      :no_break_space => '\u{a0}'
      :other(drawn) => drawn
    }

    if char == ' ' or char.is_unsafe_to_print() { continue }
    if name.is_empty() and char == '#' { name.push('n') }
    name.push_char(char)
  }

  if name.is_empty() { "n" } else { name }
}

test "every name is reported whole, whatever comment follows it" (
  names: [List<Letter>; 3],
  comment: (Space, Comment)?,
) with scenarios {
  [library, release, name] = names.map(letters => drawn_name(letters)) else panic("three names")
  shared = "function b{name}\nbytes {codec.hex(free)}"
  own = "function a{name}\nbytes {codec.hex(close)} 00\ncall 32 rel8 b{name} 64"
  ending = if comment is some((gap, text)) {
    concat([gap.char, text.written(), "\n"])
  } else {
    concat(["\n"])
  }

  expected = """
    Searched 73 bytes, loaded at 0x0, for 2 releases. Ranges are offsets in the image.

    {library} {release}: identified
      0x0000..0x0021  a{name}  only in this release
      0x0021..0x0049  b{name}  also in {library} {release}+

    Ruled out
      {library} {release}+: {library} {release} explains the same bytes, and also a{name} at 0x0000..0x0021

    """
  with_examples(() => {
    write_file("image", "{close}A{free}")
    for (file, version, functions) in [("new", "", "{own}\n{shared}"), ("old", "+", "{shared}")] {
      lines = samples.file("{library} {release}{version}", "{functions}\n")
      write_file(file, lines.bytes.replace("\n", ending))
    }

    expect run_command("image new old") == CommandResult { stdout: expected }
  })
}

test "--list has a row for each listed release, in the report's order" with scenarios {
  expect run_on(pump, pump_candidates(), "--list") == listed(0, """
    ringlog,2.0,identified,1,72
    zpack,1.1,ambiguous,2,80
    zpack,1.2,ambiguous,2,80
    hash,1,possible,3,32
    """)
}

test "an empty list has its header, and the report's exit code" with scenarios {
  expect run_on(app, pump_candidates(), "--list") == empty_list()
}

test "bytes has patched bytes and counterparts, but no look-alike or short function"
    with scenarios {
  tag = code("tag", 31)
  stub = code("stub", 8)
  common = function("open", open, ["stub"])
    + function("stub", stub)
    + function("close", close, ["free"])
    + function("free", free)
  candidates = [
    ("db 1", function("tag", tag, ["free"]) + common),
    ("db 2", function("tag", "{tag}\u{1}") + common),
  ]
  expect run_on("{tag}\u{1}{free}{open}\u{1}{stub}{close}\u{1}{app}", candidates, "--list")
    == listed(0, "db,1,ambiguous,1,121\ndb,2,ambiguous,1,121")
}

test "a doubtful release is on the list, even with no evidence, and isn't a fit" with scenarios {
  db = function("close", close, ["free"]) + function("free", free)
  expect run_on("{close}z", [("db 1", db)], "--list") == listed(1, "db,1,doubtful,1,0")
}

test "bytes counts matches that overlap once, in plain digits" with scenarios {
  expect run_on("~".repeat(1234), [("fill 1", function("fill", "~".repeat(32)))], "--list")
    == listed(0, "fill,1,identified,1,1234")
}

test "a name in the list is unchanged, and quoted only for a comma or a quote" with scenarios {
  candidates = [("a,b 1\"#rc2", function("put", log_put)), ("\u{feff}c =1+1", function("sha", sha))]
  expect run_on(pump, candidates, "--list")
    == listed(0, "\"a,b\",\"1\"\"#rc2\",identified,1,40\n\u{feff}c,=1+1,identified,2,32")
}

test "a forgotten image or a bad candidate gives no list" with scenarios {
  with_examples(() => {
    expect run_command("zpack-1.0.lobj zpack-1.1.lobj --list") == forgotten_image("zpack-1.0.lobj")
    expect run_command("pump.bin zpack-1.1.lobj gone --list")
      == refusal("\"gone\": no such file or folder")
  })
}

test "declaring one of two alike releases neither confirms it nor hides the other" with scenarios {
  expect declare(pump, pump_candidates(), "zpack,1.2\nringlog,2.0\n") == passed("""
    ringlog,2.0,identified,1,72,confirmed,
    zpack,1.1,ambiguous,2,80,covered,
    zpack,1.2,ambiguous,2,80,consistent,
    hash,1,possible,3,32,covered,
    """)
}

test "declared releases that aren't listed come last, and explain nothing" with scenarios {
  expect declare(pump, pump_candidates(), "zpack,1.0\ntiny,1\nringlog,3.0\nhash,1\nRinglog,2.0\n")
    == failed("""
      ringlog,2.0,identified,1,72,undeclared,0x0070..0x0098
      zpack,1.1,ambiguous,2,80,undeclared,0x0010..0x0060
      zpack,1.2,ambiguous,2,80,undeclared,0x0010..0x0060
      hash,1,possible,3,32,consistent,
      Ringlog,2.0,no candidate,,,unchecked,
      ringlog,3.0,not found,,,disputed,
      tiny,1,not searched for,,,unchecked,
      zpack,1.0,ruled out,,,disputed,
      """)
}

test "a filed list may come from a spreadsheet, and --list adds nothing" with scenarios {
  odd = code("odd", 32)
  candidates = [("a,b 1\"#rc2", function("odd", odd)), ("ringlog 2.0", ringlog())]
  filed = "\u{feff}note,release,library\r\n\"checked, twice\r\nin May\",\"1\"\"#rc2\",\"a,b\"\r\n"
    + "\r\n,,\r\n, 2.0 ,ringlog\r\nagain,2.0,ringlog\r\n"
  expect run_on("{odd}{log_put}{app}{log_put}", candidates, "--list --declared filed.csv", filed)
    == passed(
      "\"a,b\",\"1\"\"#rc2\",identified,1,32,confirmed,\nringlog,2.0,identified,2,80,confirmed,"
    )
}

test "a second release is undeclared, and a bundle of declared code is covered" with scenarios {
  (open1, open2, query) = (code("open1", 32), code("open2", 32), code("query", 32))
  candidates = [
    ("db 1", function("open", open1) + function("query", query)),
    ("db 2", function("open", open2) + function("query", query)),
    ("bundle 1", function("checksum", checksum) + function("sha", sha)),
    ("zpack 1.1", zpack("unpack")),
    ("ringlog 2.0", ringlog()),
  ]
  image = "{open1}{query}{open2}{pack}{checksum}{log_put}{sha}"
  expect declare(image, candidates, "db,1\nringlog,2.0\nzpack,1.1\n") == failed("""
    db,1,identified,1,64,confirmed,
    db,2,identified,2,64,undeclared,0x0040..0x0060
    ringlog,2.0,identified,3,72,confirmed,
    zpack,1.1,identified,4,80,confirmed,
    bundle,1,possible,5,64,covered,
    """)
}

test "a doubtful release never passes, even if all of its evidence is explained" with scenarios {
  (start, stop) = (code("open", 32), code("stop", 32))
  db = function("open", start)
    + function("stop", stop, ["close"])
    + function("close", close, ["free"])
  candidates = [
    ("db 1", db + function("free", free)),
    ("db 2", db + function("free", code("newfree", 40))),
  ]
  expect declare("{start}{stop}\u{1}{close}\u{1}{code("other", 40)}", candidates, "db,1\n")
    == failed("db,1,doubtful,1,32,disputed,\ndb,2,doubtful,1,32,undeclared,")
}

test "a header alone passes only if nothing is listed" with scenarios {
  candidates = [
    ("zpack 1.1", zpack("unpack")),
    ("ringlog 3.0", function("put", code("newput", 40))),
  ]
  expect declare(app, candidates, "") == CommandResult { stdout: check_header }
  expect declare(pump, candidates, "")
    == failed("zpack,1.1,identified,1,80,undeclared,0x0010..0x0060")
}

test "names with no candidate fail the check, and are sorted and printed as they are"
    with scenarios {
  rows = "db,9\n\"x\ry\",\"1\n2\"\na b,c\ndb,10\na,b c\n"
  expect declare(app, pump_candidates(), rows) == failed("""
    a,b c,no candidate,,,unchecked,
    a b,c,no candidate,,,unchecked,
    db,10,no candidate,,,unchecked,
    db,9,no candidate,,,unchecked,
    "x\ry","1\n2",no candidate,,,unchecked,
    """)
}

test "a bad filed list, a bad candidate or a forgotten image gives no check" with scenarios {
  expect declare(pump, pump_candidates(), "ringlog,2.0\nzpack\n")
    == refusal("filed.csv:3: expected 2 fields, but found 1")
  with_examples(() => {
    missing = refusal("\"gone\": no such file or folder")
    write_file("filed.csv", "library,release\n")
    expect run_command("pump.bin zpack-1.1.lobj --declared gone") == missing
    expect run_command("pump.bin zpack-1.1.lobj gone --declared filed.csv") == missing
    expect run_command("zpack-1.0.lobj zpack-1.1.lobj --declared filed.csv")
      == forgotten_image("zpack-1.0.lobj")
  })
}

test "a list or a check that can't be written isn't a success" with scenarios {
  with_examples(() => {
    write_file("filed.csv", "library,release\nzpack,1.1\n")
    process = start_command("pump.bin zpack-1.1.lobj {each("--list", "--declared filed.csv")}")
    process.close_output()
    expect process.wait_for_exit(1m) == 3
  })
}

test "a list passes its own check, whatever its names are" (names: [List<Letter>; 2])
    with scenarios {
  // The two names are tried as they're drawn, and with characters that need quotes.
  ending = each("", ",\"")
  [library, release] = names.map(letters => drawn_name(letters) + ending) else panic("two names")
  title = "{library} {release}"
  candidates = [(title[..], ringlog())]
  filed = run_on(pump, candidates, "--list").stdout
  expect csv.rows(filed, ',')[1..] == [[library, release, "identified", "1", "72"]]
  expect run_on(pump, candidates, "--declared filed.csv", filed)
    == passed("{filed.lines()[1]},confirmed,")
}

fn searched(exit_code: u8, size: Size, releases: Str, report: Str) -> CommandResult {
  heading = "Searched {size} bytes, loaded at 0x0, for {releases}. Ranges are offsets in the image."
  CommandResult { exit_code, stdout: "{heading}\n\n{report}\n" }
}

test "--only reports just that library's releases" with scenarios {
  result = run_on(pump + code("more", 32), pump_candidates(), "--only zpack")
  expect result == searched(
    0,
    216,
    "4 releases of zpack",
    """
      zpack 1.1 or 1.2: ambiguous (the surviving functions don't single out one release)
        0x0010..0x0040  pack      only in these releases
        0x0040..0x0060  checksum  also in zpack 1.0

      Ruled out
        zpack 1.0: zpack 1.1 explains the same bytes, and also pack at 0x0010..0x0040

      Not found
        zpack 0.9
      """,
  )
}

test "the last --only counts, and empty headings are left out" with scenarios {
  candidates = pump_candidates().filter(((title, _)) => title != "ringlog 3.0")
  result = run_on(pump, candidates, "--only {each("zpack", "typo")} --only ringlog")
  expect result == searched(
    0,
    184,
    "1 release of ringlog",
    """
      ringlog 2.0: identified
        0x0070..0x0098  put  only in this release
        0x0098..0x00b8  sha  also in hash 1
      """,
  )
}

test "with --only, another library that fits isn't a success" with scenarios {
  result = run_on("{app}{pack}{checksum}", pump_candidates(), "--only ringlog")
  expect result == searched(
    1,
    96,
    "2 releases of ringlog",
    """
      No release of ringlog fits.

      Not found
        ringlog 2.0
        ringlog 3.0
      """,
  )
  too_short = run_on(pump, pump_candidates(), "--only tiny")
  expect too_short == searched(
    1,
    184,
    "1 release of tiny",
    """
      No release of tiny fits.

      Not searched for, since no function has 32 or more unpatched bytes
        tiny 1
      """,
  )
}

test "with --only, a doubtful release is shown, and isn't a fit" with scenarios {
  db = function("close", close, ["free"]) + function("free", free)
  candidates = [("db 1", db), ("hash 1", function("sha", sha))]
  result = run_on("{sha}{close}z", candidates, "--only db")
  expect result == searched(
    1,
    65,
    "1 release of db",
    """
      No release of db fits.

      db 1: doubtful (some calls don't fit, as with a modified release or unrelated code)
        0x0020..0x0041  close  CONFLICT: its call to free leads outside the image
      """,
  )
  expect run_on("{sha}{close}z", candidates, "--only db --list") == listed(1, "db,1,doubtful,1,0")
}

test "with --only, code that another library has too is still shared" with scenarios {
  result = run_on(pump, pump_candidates(), "--only hash")
  expect result == searched(
    0,
    184,
    "2 releases of hash",
    """
      hash 1: possible (other libraries have all of these functions too)
        0x0098..0x00b8  sha  also in ringlog 2.0

      Not found
        hash 2
      """,
  )
  expect run_on(pump, pump_candidates(), "--only hash --list") == listed(0, "hash,1,possible,1,32")
}

test "--only numbers a list's findings from 1, and keeps its header" with scenarios {
  expect run_on(pump, pump_candidates(), "--list --only zpack")
    == listed(0, "zpack,1.1,ambiguous,1,80\nzpack,1.2,ambiguous,1,80")
  candidates = pump_candidates().filter(((title, _)) => title != "ringlog 2.0")
  expect run_on(pump, candidates, "--only ringlog --list") == empty_list()
}

test "--only refuses a library that no candidate has" with scenarios {
  name = each("Zpack", "zpac", "zpack-1.1", "z\\é", "")
  expect run_on(pump, pump_candidates(), "--only zpack --only='{name}' {each("", "--list")}")
    == refusal("no candidate has the library \"{name}\"")
}

test "--only can't be used with --declared" with scenarios {
  options = each("--only zpack --declared filed.csv", "--declared filed.csv --list --only zpack")
  result = run_on(pump, pump_candidates(), options, "library,release\nzpack,1.1\n")
  expect result.exit_code == 2 and result.stdout.is_empty()
  expect result.stderr.contains("--only can't be used with --declared")
}

test "with --only, another library's damaged candidate still stops the run" with scenarios {
  with_examples(() => {
    write_file("cut.lobj", samples.header("cut 1"))
    expect run_command("pump.bin zpack-1.1.lobj cut.lobj --only zpack")
      == refusal("cut.lobj:3: no `end` follows, so the file may have been cut short")
  })
}

test "--only finds a library by any name" with scenarios {
  library = each("c#pack", "-z", "a=b", "z\u{a0}é")
  candidates = [("{library} 1"[..], function("sha", sha)), ("z 1", function("put", log_put))]
  expect run_on(pump, candidates, "--list --only={library}")
    == listed(0, "{library},1,identified,1,32")
}

test "a template counts as the library's own, unless its candidate leaves it out" with scenarios {
  // The program has zpack 1.0, and its own copy of a template that 1.1's `add` calls.
  grow = code("vector_grow", 48)
  shipped = ("zpack 1.0", function("crc", crc))
  newer = function("crc", crc) + function("add", code("add", 32)) + "bytes 00000000\n"
  with_template = newer + "call 32 rel32 vector_grow\n" + function("vector_grow", grow)
  expect declare("{grow}{crc}", [shipped, ("zpack 1.1", with_template)], "zpack,1.0\n")
    == failed("""
      zpack,1.1,identified,1,80,undeclared,0x0000..0x0050
      zpack,1.0,ruled out,,,disputed,
      """)
  expect declare("{grow}{crc}", [shipped, ("zpack 1.1", newer + "patch 32 4\n")], "zpack,1.0\n")
    == passed("zpack,1.0,ambiguous,1,32,consistent,\nzpack,1.1,ambiguous,1,32,covered,")
}

// A program with sdk 1, which contains zpack 1.1.
const sdk_image = "{code("boot", 32)}{crc}{pack}"

fn sdk_candidates() -> List<(Str, Text)> {
  linked = function("crc", crc) + function("pack", pack)
  [
    ("sdk 1", function("boot", code("boot", 32)) + linked),
    ("zpack 1.0", function("crc", crc) + function("pack", code("oldpack", 48))),
    ("zpack 1.1", linked + function("unpack", code("unpack", 32))),
  ]
}

test "a candidate that bundles a library doesn't make its old releases fit" with scenarios {
  newest = function("crc", crc) + function("pack", pack) + function("unpack", code("newunpack", 32))
  expect search(sdk_image, sdk_candidates() + [("zpack 1.2", newest)]) == fit("""
    sdk 1: identified
      0x0000..0x0020  boot  only in this release
      0x0020..0x0040  crc   also in zpack 1.0, 1.1, 1.2
      0x0040..0x0070  pack  also in zpack 1.1, 1.2

    zpack 1.1 or 1.2: possible (other libraries have all of these functions too)
      0x0020..0x0040  crc   also in sdk 1; zpack 1.0
      0x0040..0x0070  pack  also in sdk 1

    Ruled out
      zpack 1.0: zpack 1.1 explains the same bytes, and also pack at 0x0040..0x0070
    """)
}

test "an old release of a bundled library is disputed" with scenarios {
  expect declare(sdk_image, sdk_candidates(), "sdk,1\nzpack,1.0\n") == failed("""
    sdk,1,identified,1,112,confirmed,
    zpack,1.1,possible,2,80,covered,
    zpack,1.0,ruled out,,,disputed,
    """)
}

test "a library that has the deciding function, and isn't a bundle, keeps both releases listed"
    with scenarios {
  candidates = sdk_candidates() + [("tar 1", function("pack", pack))]
  expect run_on(sdk_image, candidates, "--list") == listed(0, """
    sdk,1,identified,1,112
    tar,1,possible,2,48
    zpack,1.0,possible,3,32
    zpack,1.1,possible,4,80
    """)
}

test "a list or a check warns of a library that a forgotten --base rules out" with scenarios {
  // ringlog is linked at 0x10, so both calls hold 0x54.
  (put, get, stub) = (code("put", 32), code("get", 32), code("lock", 12))
  calls_lock = "bytes 0000\ncall 32 abs16 lock 0\n"
  library =
    function("put", put) + calls_lock + function("get", get) + calls_lock + function("lock", stub)
  candidates = [("ringlog 2.0", library), ("ringlog 2.1", library)]
  image = "{put}T\u{0}{get}T\u{0}{stub}{code("app", 32)}"
  stderr = "libid: warning: not listed: ringlog 2.0: put at 0x0000..0x0022 matches, but its call "
    + "to lock leads to other code at 0x0054 (is --base right?)\n"
  expect declare(image, candidates, "") == CommandResult { stdout: check_header, stderr }
  expect declare(image, candidates, "ringlog,2.1\n")
    == CommandResult { ..failed("ringlog,2.1,ruled out,,,disputed,"), stderr }
  expect run_on(image, candidates, "--list") == CommandResult { ..empty_list(), stderr }
  expect run_on(image, candidates, each("", "--list --base 0x10")).stderr == ""
}

// What the image has of a release's one long function. A look-alike has two cases so that it's
// drawn twice as often, since only a look-alike leads to a warning.
type Trace = absent | linked | look_alike | look_alike_again | conflict

test "a list or a check warns once of each library that's asked about and only ruled out" (
  traces: [(Trace, Bool); 6],
) with scenarios {
  titles = ["b 2", "b 10", "ab 1", "ab 2", "a 1", "a 2"]
  var image = "", filed = "library,release\n", candidates = List<(Str, Text)>()
  for i, (kind, is_declared) in traces {
    bytes = code("f{i}", 32)
    candidates.push((titles[i], function("f", bytes, ["g"]) + function("g", "g")))
    if is_declared { filed.add("{titles[i].replace(" ", ",")}\n") }
    image.add(match kind {
      :absent => ""
      :linked => "{bytes}\u{1}g"
      :look_alike | :look_alike_again => "{bytes}\u{1}x"
      :conflict => "{code("h", 32)}\u{1}{bytes}\u{0}"
    })

    if kind is :conflict { candidates[i].1.add(function("h", code("h", 32), ["f"])) }
  }

  (scope, form) = each(("", "--list"), ("", "--declared filed.csv"), ("--only ab", "--list"))
  whole = run_on(image + app, candidates, scope)
  expect whole.stderr == ""
  expect run_on(image + app, candidates, "{scope} {form}", filed).stderr
    == model.expected_warnings(whole.stdout)
      .map(line => "libid: warning: not listed: {line}\n")
      .join("")
}

// The calls have an addend of 80, so that ASCII bytes can lead backwards.
fn calling(name: Str, callees: [Str]) -> Text {
  function(name, code(name, 32), callees, addend: 80)
}

const visit = code("visit", 32)
const modified_visit = "<VISIT-visit-visit-visit-visit->"

test "the call that goes astray is blamed, and not a correct one before it" with scenarios {
  tree = calling("walk", ["walk", "visit"]) + function("visit", visit)
  expect search("{code("walk", 32)}0Q{modified_visit}", [("tree 1", tree)]) == no_fit("""
    Ruled out
      tree 1: walk at 0x0000..0x0022 matches, but its call to visit leads to other code at 0x0022
    """)
}

test "in a cycle, the blamed calls lead to the one that goes astray" with scenarios {
  tree =
    calling("even", ["even", "odd"]) + calling("odd", ["even", "visit"]) + function("visit", visit)
  image = "{code("even", 32)}0Q{code("odd", 32)}\u{e}Q{modified_visit}"
  expect search(image, [("tree 1", tree)]) == no_fit("""
    tree 1: doubtful (some calls don't fit, as with a modified release or unrelated code)
      0x0000..0x0022  even  CONFLICT: its call to odd leads to 0x0022, whose own calls don't fit
      0x0022..0x0044  odd   CONFLICT: its call to visit leads to other code at 0x0044
    """)
}

test "abs32 and abs64 calls reach a short function, with --base and an addend" with scenarios {
  (put, get, stub) = (code("put", 32), code("get", 32), code("lock", 12))
  library = function("put", put)
    + "bytes 00000000\ncall 32 abs32 lock\n"
    + function("get", get)
    + "bytes 0000000000000000\ncall 32 abs64 lock 2\n"
    + function("lock", stub)
  image = "{put}\u{5c}{"\u{0}".repeat(3)}{get}\u{5e}{"\u{0}".repeat(7)}{stub}"
  expected = """
    Searched 88 bytes, loaded at 0x10, for 1 release. Ranges are offsets in the image.

    ringlog 2.0: identified
      0x0000..0x0024  put   only in this release
      0x0024..0x004c  get   only in this release
      0x004c..0x0058  lock  called, but too short to count

    """
  expect run_on(image, [("ringlog 2.0", library)], "--base 16")
    == CommandResult { stdout: expected }
}

test "where a call leads can identify a release whose bytes are all shared" with scenarios {
  (run, fast, safe) = (code("run", 32), code("fast", 32), code("safe", 32))
  callees = function("fast", fast) + function("safe", safe)
  candidates = [
    ("db 1", function("run", run, ["fast"]) + callees),
    ("db 2", function("run", run, ["safe"]) + callees),
  ]
  expect search("{run}\u{21}{fast}{safe}", candidates) == fit("""
    db 2: identified
      0x0000..0x0021  run   also in db 1
      0x0021..0x0041  fast  also in db 1
      0x0041..0x0061  safe  also in db 1

    Ruled out
      db 1: run at 0x0000..0x0021 matches, but its call to fast leads to other code at 0x0041
    """)
}

test "with --only, code is shared whatever another library calls it" with scenarios {
  put = code("put", 32)
  candidates = [
    ("hash 1", function("sha", sha) + function("md5", code("md5", 32))),
    ("ringlog 2.0", function("put", put) + function("digest", sha)),
  ]
  expect search("{put}{sha}", candidates, "--only hash") == fit("""
    hash 1: possible (other libraries have all of these functions too)
      0x0020..0x0040  sha  also in ringlog 2.0
    """)
}

test "a doubtful release can get a declared one disputed" with scenarios {
  (short_pack, stop) = (code("pack", 32), code("stop", 32))
  newer = function("crc", crc)
    + function("pack", short_pack)
    + function("stop", stop, ["close"])
    + function("close", close, ["free"])
    + function("free", free)
  candidates = [("zpack 1.0", function("crc", crc)), ("zpack 1.1", newer)]
  expect declare("{crc}{short_pack}{stop}\u{1}{close}\u{1}{app}", candidates, "zpack,1.0\n")
    == failed("""
      zpack,1.1,doubtful,1,64,undeclared,0x0000..0x0040
      zpack,1.0,ruled out,,,disputed,
      """)
}

test "the blamed call may be just the first step, and on a tie it's the first line's"
    with scenarios {
  walk = code("walk", 32)
  tree = function("walk", walk)
    + "bytes 0000\ncall 33 rel8 right\ncall 32 rel8 left\n"
    + function("left", "<l", ["free"])
    + function("right", "<r", ["free"])
    + function("free", free)
  expect search("{walk}\u{2}\u{4}<l\u{4}<r\u{1}{app}", [("tree 1", tree)]) == no_fit("""
    Ruled out
      tree 1: walk at 0x0000..0x0022 matches, but its call to right leads to 0x0025, whose own calls don't fit
    """)
}

test "a true filing is disputed if another library's bundled release explains it" with scenarios {
  // The program has sdk 1, and then its own copy of zpack 1.0's crc.
  (boot, short_pack) = (code("boot", 32), code("pack", 32))
  bundled = function("crc", crc) + function("pack", short_pack)
  candidates = [
    ("sdk 1", function("boot", boot) + bundled),
    ("zpack 1.0", function("crc", crc) + function("pack", code("oldpack", 32))),
    ("zpack 1.1", bundled),
  ]
  expect declare("{boot}{crc}{short_pack}{app}{crc}", candidates, "sdk,1\nzpack,1.0\n")
    == failed("""
      sdk,1,identified,1,128,confirmed,
      zpack,1.1,possible,2,96,covered,
      zpack,1.0,ruled out,,,disputed,
      """)
}

test "two files for one release are refused before the filed list is read" with scenarios {
  release = ("zpack 1.0", function("crc", crc))
  expect run_on(crc, [release, release], "--declared filed.csv", "library\nzpack\n")
    == refusal("0.lobj and 1.lobj both say that they are zpack 1.0")
}

import ./answers { Answer }
import ./images { Image }
import ./lobj
import ./modeled
import ./objects { Call, Function }
import ./samples

// Every report in this file is also compared with the plain model's.
fn modeled_report(releases: [Release], bytes: [u8]) -> Answer {
  modeled.report(releases, Image { bytes, base: 0 })
}

fn report_on(image: Str, candidates: [(Str, Str)]) -> Answer {
  releases = candidates.map(((title, functions)) => lobj.parse(samples.candidate(title, functions)))
  modeled_report(releases, image)
}

fn fits(text: Str) -> Answer { Answer { text: "{text}\n", is_success: true } }

test "one release is identified, and every other candidate is accounted for" {
  candidates = [
    ("x 1", "f=old g=sum"),
    ("x 2", "f=new?>h g=sum h=r unused=gone"),
    ("y 1", "f=absent"),
    ("z 1", "f=r"),
  ]
  expect report_on("..new!\u{1}rsum", candidates) == fits("""
    x 2: identified
      0x0002..0x0007  f  only in this release
      0x0007..0x0008  h  called, but too short to count
      0x0008..0x000b  g  also in x 1

    Ruled out
      x 1: x 2 explains the same bytes, and also f at 0x0002..0x0007

    Not found
      y 1

    Not searched for, since no function has 3 or more unpatched bytes
      z 1
    """)
}

test "releases that differ only in functions that were stripped are listed together" {
  candidates = [("x 1", "f=old g=sum c=cpy"), ("x 2", "f=new renamed=sum c=cpy"), ("y 1", "c=cpy")]
  expect report_on("sumcpy", candidates) == fits("""
    x 1 or 2: ambiguous (the surviving functions don't single out one release)
      0x0000..0x0003  g        only in these releases
      0x0000..0x0003  renamed  only in these releases
      0x0003..0x0006  c        also in y 1

    y 1: possible (other libraries have all of these functions too)
      0x0003..0x0006  c  also in x 1, 2
    """)
}

test "a separate copy that a bundled release wholly explains is ruled out" {
  // The program has sdk 1 and then x 1, but sdk 1 with two copies of `sum` has the same bytes.
  candidates = [("sdk 1", "b=boot f=new g=sum"), ("x 1", "f=old g=sum"), ("x 2", "f=new g=sum")]
  report = report_on("bootnewsum.sum", candidates)
  expect report.text.contains("x 2: possible")
  expect report.text.ends_with("x 1: x 2 explains the same bytes, and also f at 0x0004..0x0007\n")

  // With a function of its own, the copy is listed.
  expect report_on("bootnewsum.sumold", candidates).text.contains("x 1: identified")
}

test "a shared function is shown as shared, even if only one release's calls hold" {
  expect report_on("top\u{1}2", [("x 1", "f=top>v v=1"), ("x 2", "f=top>v v=2")]) == fits("""
    x 2: identified
      0x0000..0x0004  f  also in x 1
      0x0004..0x0005  v  called, but too short to count

    Ruled out
      x 1: f at 0x0000..0x0004 matches, but its call to v leads to other code at 0x0004
    """)
}

test "where a call leads can be all that tells two releases apart" {
  candidates = [("x 1", "f=top>a a=aaa b=bbb"), ("x 2", "f=top>b a=aaa b=bbb")]
  expect report_on("top\u{4}aaabbb", candidates) == fits("""
    x 2: identified
      0x0000..0x0004  f  also in x 1
      0x0004..0x0007  a  also in x 1
      0x0007..0x000a  b  also in x 1

    Ruled out
      x 1: f at 0x0000..0x0004 matches, but its call to a leads to other code at 0x0007
    """)
}

test "a modified release is doubtful, and isn't a fit" {
  report =
    report_on("top\u{1}mid\u{1}EDITsumfar~", [("x 1", "f=top>g g=mid>h h=leaf s=sum o=far>s")])
  expect not report.is_success
  expect report.text == """
    No release fits.

    x 1: doubtful (some calls don't fit, as with a modified release or unrelated code)
      0x0000..0x0004  f  CONFLICT: its call to g leads to 0x0004, whose own calls don't fit
      0x0004..0x0008  g  CONFLICT: its call to h leads to other code at 0x0008
      0x000c..0x000f  s  only in this release
      0x000f..0x0013  o  CONFLICT: its call to s leads outside the image

    """
}

test "the call that's nearest to going astray is blamed, even through short functions" {
  // g is two calls from the changed function, and h is one.
  report = report_on("top\u{2}\u{3}g\u{1}h\u{1}EDIT", [("x 1", "f=top>g>h g=g>h h=h>l l=leaf")])
  expect report.text.ends_with("its call to h leads to 0x0007, whose own calls don't fit\n")
}

test "a call that leaves the image is blamed before one whose callee is broken" {
  report = report_on("top\u{2}~g\u{1}EDIT", [("x 1", "f=top>g>l g=g>l l=leaf")])
  expect report.text.contains("f  CONFLICT: its call to l leads outside the image\n")
}

test "a look-alike and a conflict may have the same bytes" {
  report = report_on("top\u{1}mid\u{1}EDIT", [("x 1", "f=top>g g=mid>h h=leaf alias=mid>h")])
  expect report.text == """
    No release fits.

    x 1: doubtful (some calls don't fit, as with a modified release or unrelated code)
      0x0000..0x0004  f      CONFLICT: its call to g leads to 0x0004, whose own calls don't fit
      0x0004..0x0008  alias  look-alike: its call to h leads to other code at 0x0008
      0x0004..0x0008  g      CONFLICT: its call to h leads to other code at 0x0008

    """
}

test "a look-alike doesn't save a release from being ruled out" {
  candidates = [("x 1", "s=sum w=top>h h=leaf"), ("x 2", "s=sum f=new")]
  expect report_on("sumnewtop\u{1}app", candidates) == fits("""
    x 2: identified
      0x0000..0x0003  s  also in x 1
      0x0003..0x0006  f  only in this release

    Ruled out
      x 1: x 2 explains the same bytes, and also f at 0x0003..0x0006
    """)
}

// A toy library of four functions, each of which has two possible bodies and may call one other.
type Name = a | b | c | d

data Body { is_revised: Bool, callee: Name? }

type Source = [Body; 4]

fn fixed_code(name: Name, body: Body) -> Text {
  "({name.name}{Int(body.is_revised)}{Int(body.callee is not none)})"
}

fn object_code(source: Source) -> Text {
  functions = Name.all.map(name => {
    body = source[Int(name)]
    call = if body.callee is some(callee) { ">{callee.name}" } else { "" }
    "{name.name}={fixed_code(name, body)}?{call}"
  })

  functions.join(" ")
}

// The functions that the program uses, and those that they call.
fn survivors(source: Source, used: [Name]) -> List<Name> {
  var kept = List<Name>()
  for root in used {
    var next: Name? = root
    while next is some(name) and not kept.has(name) {
      kept.push(name)
      next = source[Int(name)].callee
    }
  }

  kept
}

const slot_size = 9

fn link(source: Source, kept: [Name], filler: u8) -> List<u8> {
  var image = List.filled(slot_size * kept.size, filler)
  for slot, name in kept {
    body = source[Int(name)]
    code = fixed_code(name, body)
    for i, byte in code.bytes { image[slot * slot_size + i] = byte }
    callee = body.callee else continue
    field = slot * slot_size + code.size + 1
    image[field] = u8.wrap((kept.find(callee) else panic("callees survive")) * slot_size - field)
  }

  image
}

// The linked release, and then others that each differ from it in up to two functions.
fn versions(linked: Source, changes: [List<(Name, Body)>]) -> List<Source> {
  var sources: List<Source> = [linked]
  for edits in changes {
    var source = linked
    for (name, body) in edits.first_items(2) { source[Int(name)] = body }
    sources.push(source)
  }

  sources
}

fn as_releases(sources: [Source]) -> List<Release> {
  List.filled_by(sources.size, version => {
    lobj.parse(samples.candidate("x {version}", object_code(sources[version])))
  })
}

test "the releases listed are those whose surviving functions are the linked release's" (
  linked: Source,
  changes: [List<(Name, Body)>; 3],
  used: List<Name>,
  filler: u8,
) {
  sources = versions(linked, changes)
  releases = as_releases(sources)
  kept = survivors(linked, used)
  report = modeled_report(releases, link(linked, kept, filler))
  expect report.is_success == (kept.size > 0)
  if kept.is_empty() { return }

  var alike = List<Text>()
  for version, source in sources {
    if kept.all(name => source[Int(name)] == linked[Int(name)]) { alike.push("{version}") }
  }

  verdict = if alike.size == 1 { "identified" } else { "ambiguous" }
  headings = report.text.lines().filter(line => line.starts_with("x "))
  expect headings.size == 1
  expect headings[0].starts_with("x {alike.join(" or ")}: {verdict}")

  // Each surviving function has a row, which owns up to any other release that has its bytes.
  for slot, name in kept {
    code = fixed_code(name, linked[Int(name)])
    sharers = sources.count(source => fixed_code(name, source[Int(name)]) == code)
    evidence = report.text.lines()[1 + slot]
    expect evidence.starts_with("  0x{(slot * slot_size).hex(4)}..")
    expect evidence.contains("  {name.name}  only in") == (sharers == alike.size)
  }
}

// The listed releases and their rows, apart from the look-alikes.
fn listed_lines(report: Answer) -> List<Str> {
  report.text.lines().filter(line => {
    line.starts_with("x ") or line.starts_with("  0x") and not line.contains("  look-alike: ")
  })
}

test "a program's own small wrappers change neither the list nor the evidence" (
  linked: Source,
  changes: [List<(Name, Body)>; 3],
  used: List<Name>,
  wrappers: List<(Name, Bool)>,
) {
  releases = as_releases(versions(linked, changes))
  var bytes = link(linked, survivors(linked, used), '.')
  alone = modeled_report(releases, bytes)

  // Each has the bytes that a library function might have, and calls the program's own code.
  for (name, is_revised) in wrappers {
    bytes.extend("{fixed_code(name, Body { is_revised, callee: name })}.\u{1}app")
  }

  with_wrappers = modeled_report(releases, bytes)
  expect with_wrappers.is_success == alone.is_success
  expect listed_lines(with_wrappers) == listed_lines(alone)
}

// A tangle is an image of one release's functions, any number of times each, whose calls may lead
// anywhere.
table Length | unpatched: Size {
  too_short  | 2
  shortest   | 3
  small      | 255
  large      | 256
}

type Index = Int where 0 <= it < 3
type Target = first | second | third | fourth | other_code | outside

data Shape { length: Length, callees: (Index?, Index?) }
data Slot { function: Index, targets: [Target; 2] }
type Slots = List<Slot> where it.size <= 4
data Tangle { shapes: [Shape; 3], slots: Slots }

const tangle_slot_size = 0x200

fn Shape.calls(self) -> List<Index> { [@callees.0, @callees.1].filter_map(callee => callee) }

fn Tangle.code(self, function: Index) -> List<u8> {
  [u8('a' + function)] + List.filled(@shapes[function].length.unpatched - 1, u8('-'))
}

fn Tangle.release(self) -> Release {
  functions = List.filled_by(3, index => {
    code = @code(index)
    callees = @shapes[index].calls()
    Function {
      name: "f{index}",
      pattern: code.map(byte => some(byte)) + List.filled(2 * callees.size, none),
      calls: List.filled_by(callees.size, i => {
        Call { offset: code.size + 2 * i, encoding: :abs16, callee: callees[i], addend: 0 }
      }),
    }
  })

  Release { library: "x", version: "1", functions }
}

fn Tangle.image(self) -> List<u8> {
  var image = List<u8>()
  for at, slot in @slots {
    image.extend(@code(slot.function))
    for target in slot.targets { image.put_le16(u16(Int(target) * tangle_slot_size)) }
    image.grow_to((at + 1) * tangle_slot_size, 0)
  }

  image.grow_to(Int(Target.outside) * tangle_slot_size, 0)
  image
}

// For each of a slot's calls, the slot that it leads to, if that holds the function that it names.
fn Tangle.reached(self, at: Size) -> List<Size?> {
  callees = @shapes[@slots[at].function].calls()
  List.filled_by(callees.size, i => {
    target = Int(@slots[at].targets[i])
    if @slots.get(target)?.function == callees[i] { some(target) } else { none }
  })
}

fn Tangle.holds(self, at: Size, depth: Size) -> Bool {
  depth == 0 or @reached(at).all(callee => callee is some(next) and @holds(next, depth - 1))
}

// How the slot's row has to be marked, by README.md's rule. It's none if the slot isn't a match.
fn Tangle.mark(self, at: Size) -> Str? {
  matches = List
    .filled_by(@slots.size, i => i)
    .filter(i => @shapes[@slots[i].function].length is not :too_short)
  if not matches.has(at) { return none }
  if @holds(at, @slots.size) { return "only in this release" }

  shape = @shapes[@slots[at].function]
  leaves_image = @slots[at].targets[..shape.calls().size].has(:outside)
  is_joined = matches.any(other => {
    other != at and (@reached(at).has(other) or @reached(other).has(at))
  })

  if shape.length is :large or leaves_image or is_joined { "CONFLICT:" } else { "look-alike:" }
}

test "each match is evidence, a conflict or a look-alike, as a plain model says" (
  tangles: [Tangle; 8],
) {
  for tangle in tangles {
    report = modeled_report([tangle.release()], tangle.image())
    marks = List.filled_by(tangle.slots.size, at => tangle.mark(at))
    has_evidence = marks.has("only in this release")
    has_conflict = marks.has("CONFLICT:")
    expect report.is_success == (has_evidence and not has_conflict)
    expect report.text.contains("x 1: doubtful") == has_conflict
    if not has_evidence and not has_conflict {
      expect report.text.contains("Ruled out\n  x 1: f") == marks.has("look-alike:")
      continue
    }

    for at, mark in marks {
      expected = mark else continue
      start = "  0x{(at * tangle_slot_size).hex(4)}.."
      expect report.text.lines().any(line => line.starts_with(start) and line.contains(expected))
    }
  }
}

test "a release isn't ruled out by one that explains only the two ends of its function" {
  expect report_on("topMIDendnew", [("x 1", "f=topMIDend"), ("x 2", "a=top b=end c=new")])
    == fits("""
      x 2: identified
        0x0000..0x0003  a  also in x 1
        0x0006..0x0009  b  also in x 1
        0x0009..0x000c  c  only in this release

      x 1: ambiguous (the surviving functions don't single out one release)
        0x0000..0x0009  f  also in x 2
      """)
}

test "functions that touch can together explain a longer one" {
  expect report_on("topendnew", [("x 1", "f=topend"), ("x 2", "a=top b=end c=new")]) == fits("""
    x 2: identified
      0x0000..0x0003  a  also in x 1
      0x0003..0x0006  b  also in x 1
      0x0006..0x0009  c  only in this release

    Ruled out
      x 1: x 2 explains the same bytes, and also c at 0x0006..0x0009
    """)
}

test "a short function shares a range that it fills" {
  expect report_on("topsum", [("x 1", "f=to? g=sum"), ("x 2", "f=top g=sum")]) == fits("""
    x 1 or 2: ambiguous (the surviving functions don't single out one release)
      0x0000..0x0003  f  only in these releases
      0x0003..0x0006  g  only in these releases
    """)
}

test "a short function doesn't share a range with another library" {
  expect report_on("topsum", [("x 1", "f=top"), ("y 1", "f=to? g=sum")]) == fits("""
    x 1: identified
      0x0000..0x0003  f  only in this release

    y 1: identified
      0x0003..0x0006  g  only in this release
    """)
}

test "a short function that shares a range has its calls checked, and is never a conflict" {
  candidates = [("x 1", "f=to>v v=1"), ("x 2", "f=to>v v=2"), ("x 3", "f=to\u{1}")]
  expect report_on("to\u{1}1", candidates) == fits("""
    x 1 or 3: ambiguous (the surviving functions don't single out one release)
      0x0000..0x0003  f  only in these releases
      0x0003..0x0004  v  called, but too short to count

    Not searched for, since no function has 3 or more unpatched bytes
      x 2
    """)
}

test "a short function doesn't share a range that's longer than itself" {
  expect report_on("topsum", [("x 1", "f=to g=sum"), ("x 2", "f=top g=sum")]) == fits("""
    x 2: identified
      0x0000..0x0003  f  only in this release
      0x0003..0x0006  g  also in x 1

    Ruled out
      x 1: x 2 explains the same bytes, and also f at 0x0000..0x0003
    """)
}

test "a broken match that lies across two functions that only touch is a conflict" {
  expect report_on("topend", [("x 1", "a=top b=end"), ("y 1", "f=open>f")]) == fits("""
    x 1: identified
      0x0000..0x0003  a  only in this release
      0x0003..0x0006  b  only in this release

    y 1: doubtful (some calls don't fit, as with a modified release or unrelated code)
      0x0001..0x0006  f  CONFLICT: its call to f leads outside the image
    """)
}

// A function that's cut from an image of distinct bytes, so that matches nest, overlap and touch.
// With a call, its last byte leads outside the image.
type Start = Int where 0 <= it < 14
type Extra = Int where 0 <= it < 7

// A plain ending has two cases so that it's drawn twice as often, since only such a function can be
// evidence.
type Ending = plain | plain_again | broken_call

data Cut { start: Start, extra: Extra, ending: Ending }

const alphabet = "ABCDEFGHIJKLMNOP"

fn Cut.code(self) -> Text {
  letters = alphabet[@start..].first_bytes(3 + @extra)
  if @ending is :broken_call { "{letters}>a" } else { letters }
}

fn cut_functions(cuts: [Cut?]) -> Text {
  codes = cuts.filter_map(cut => cut?.code())
  List.filled_by(codes.size, i => "{Char(u8('a' + i))}={codes[i]}").join(" ")
}

test "matches that overlap are reported as the model says" (cases: [[[Cut?; 3]; 3]; 16]) {
  for releases in cases {
    functions = releases.map(cuts => cut_functions(cuts))
    _ = report_on(alphabet, [("x 1", functions[0]), ("x 2", functions[1]), ("y 1", functions[2])])
  }
}

test "matches that overlap are checked as the model says" (cases: [[([Cut?; 3], Bool); 3]; 16]) {
  for drawn in cases {
    var releases = List<Release>(), declared = List<(Text, Text)>()
    for i, (cuts, is_declared) in drawn {
      release = lobj.parse(samples.candidate(["x 1", "x 2", "y 1"][i], cut_functions(cuts)))
      if is_declared { declared.push((release.library, release.version)) }
      releases.push(release)
    }

    _ = modeled.check(releases, Image { bytes: alphabet, base: 0 }, declared)
  }
}

// Four functions of four letters each, which are all linked. Each release marks any of their bytes
// for patching, so a function may be long enough in one release and too short in another.
type Marks = [[Bool; 4]; 4]

fn marked_functions(marks: Marks) -> Text {
  functions = List.filled_by(4, function => {
    var code = "f{function}="
    for i, is_patched in marks[function] {
      code.push(if is_patched { '?' } else { alphabet[4 * function + i] })
    }

    code
  })

  functions.join(" ")
}

test "releases that differ only in what they mark for patching are listed together" (
  cases: [[Marks; 3]; 8],
) {
  for marks in cases {
    report = report_on(alphabet, [
      ("x 1", marked_functions(marks[0])),
      ("x 2", marked_functions(marks[1])),
      ("x 3", marked_functions(marks[2])),
    ])
    has_long_function = marks.any(release => {
      release.any(function => function.count(is_patched => not is_patched) >= 3)
    })

    expect report.is_success == has_long_function
    expect report.text.starts_with("x 1 or 2 or 3: ambiguous") == has_long_function
  }
}

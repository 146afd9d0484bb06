import ./lobj
import ./samples

fn report_on(image: Str, candidates: [(Str, Str)]) -> Report {
  releases = candidates.map(((title, functions)) => lobj.parse(samples.candidate(title, functions)))
  identify(releases, Image { bytes: image, base: 0 }, 3)
}

fn fits(text: Str) -> Report { Report { text: "{text}\n", has_fit: true } }

test "one release is identified, and every other candidate is accounted for" {
  candidates = [
    ("x 1", "f=old g=sum"),
    ("x 2", "f=new?>h g=sum h=r unused=gone"),
    ("y 1", "f=absent"),
    ("z 1", "f=r"),
  ]
  expect report_on("..new!\u{1}rsum", candidates) == fits("""
    x 2: identified
      0x0002..0x0007  f  only in this release
      0x0007..0x0008  h  called, but too short to count
      0x0008..0x000b  g  also in x 1

    Ruled out
      x 1: x 2 explains the same bytes, and also f at 0x0002..0x0007

    Not found
      y 1

    Not searched for, since no function has 3 or more unpatched bytes
      z 1
    """)
}

test "releases that differ only in functions that were stripped are listed together" {
  candidates = [("x 1", "f=old g=sum c=cpy"), ("x 2", "f=new renamed=sum c=cpy"), ("y 1", "c=cpy")]
  expect report_on("sumcpy", candidates) == fits("""
    x 1 or 2: ambiguous (the surviving functions don't single out one release)
      0x0000..0x0003  g        only in these releases
      0x0000..0x0003  renamed  only in these releases
      0x0003..0x0006  c        also in y 1

    y 1: possible (other libraries have all of these functions too)
      0x0003..0x0006  c  also in x 1, 2
    """)
}

test "a shared function is shown as shared, even if only one release's calls hold" {
  expect report_on("top\u{1}2", [("x 1", "f=top>v v=1"), ("x 2", "f=top>v v=2")]) == fits("""
    x 2: identified
      0x0000..0x0004  f  also in x 1
      0x0004..0x0005  v  called, but too short to count

    Ruled out
      x 1: f at 0x0000..0x0004 matches, but its call to v leads to other code at 0x0004
    """)
}

test "where a call leads can be all that tells two releases apart" {
  candidates = [("x 1", "f=top>a a=aaa b=bbb"), ("x 2", "f=top>b a=aaa b=bbb")]
  expect report_on("top\u{4}aaabbb", candidates) == fits("""
    x 2: identified
      0x0000..0x0004  f  also in x 1
      0x0004..0x0007  a  also in x 1
      0x0007..0x000a  b  also in x 1

    Ruled out
      x 1: f at 0x0000..0x0004 matches, but its call to a leads to other code at 0x0007
    """)
}

test "a modified release is doubtful, and isn't a fit" {
  report =
    report_on("top\u{1}mid\u{1}EDITsumfar~", [("x 1", "f=top>g g=mid>h h=leaf s=sum o=far>s")])
  expect not report.has_fit
  expect report.text == """
    No release fits.

    x 1: doubtful (some calls don't fit, as with a modified release or look-alike code)
      0x0000..0x0004  f  CONFLICT: its call to g leads to 0x0004, whose own calls don't fit
      0x0004..0x0008  g  CONFLICT: its call to h leads to other code at 0x0008
      0x000c..0x000f  s  only in this release
      0x000f..0x0013  o  CONFLICT: its call to s leads outside the image

    """
}

// A toy library of four functions, each of which has two possible bodies and may call one other.
type Name = a | b | c | d

data Body { is_revised: Bool, callee: Name? }

type Source = [Body; 4]

fn fixed_code(name: Name, body: Body) -> Text {
  "({name.name}{Int(body.is_revised)}{Int(body.callee is not none)})"
}

fn object_code(source: Source) -> Text {
  functions = Name.all.map(name => {
    body = source[Int(name)]
    call = if body.callee is some(callee) { ">{callee.name}" } else { "" }
    "{name.name}={fixed_code(name, body)}?{call}"
  })

  functions.join(" ")
}

// The functions that the program uses, and those that they call.
fn survivors(source: Source, used: [Name]) -> List<Name> {
  var kept = List<Name>()
  for root in used {
    var next: Name? = root
    while next is some(name) and not kept.has(name) {
      kept.push(name)
      next = source[Int(name)].callee
    }
  }

  kept
}

const slot_size = 9

fn link(source: Source, kept: [Name], filler: u8) -> List<u8> {
  var image = List.filled(slot_size * kept.size, filler)
  for slot, name in kept {
    body = source[Int(name)]
    code = fixed_code(name, body)
    for i, byte in code.bytes { image[slot * slot_size + i] = byte }
    callee = body.callee else continue
    field = slot * slot_size + code.size + 1
    image[field] = u8.wrap((kept.find(callee) else panic("callees survive")) * slot_size - field)
  }

  image
}

test "the releases listed are those whose surviving functions are the linked release's" (
  linked: Source,
  changes: [List<(Name, Body)>; 3],
  used: List<Name>,
  filler: u8,
) {
  var sources: List<Source> = [linked]
  for edits in changes {
    var source = linked
    for (name, body) in edits.first_items(2) { source[Int(name)] = body }
    sources.push(source)
  }

  kept = survivors(linked, used)
  releases = List.filled_by(sources.size, version => {
    lobj.parse(samples.candidate("x {version}", object_code(sources[version])))
  })

  report = identify(releases, Image { bytes: link(linked, kept, filler), base: 0 }, 3)
  expect report.has_fit == (kept.size > 0)
  if kept.is_empty() { return }

  var alike = List<Text>()
  for version, source in sources {
    if kept.all(name => source[Int(name)] == linked[Int(name)]) { alike.push("{version}") }
  }

  verdict = if alike.size == 1 { "identified" } else { "ambiguous" }
  headings = report.text.lines().filter(line => line.starts_with("x "))
  expect headings.size == 1
  expect headings[0].starts_with("x {alike.join(" or ")}: {verdict}")

  // Each surviving function has a row, which owns up to any other release that has its bytes.
  for slot, name in kept {
    code = fixed_code(name, linked[Int(name)])
    sharers = sources.count(source => fixed_code(name, source[Int(name)]) == code)
    evidence = report.text.lines()[1 + slot]
    expect evidence.starts_with("  0x{(slot * slot_size).hex(4)}..")
    expect evidence.contains("  {name.name}  only in") == (sharers == alike.size)
  }
}

import ./lobj
import ./samples

fn report_on(image: Str, candidates: [(Str, Str)]) -> Report {
  releases = candidates.map(((title, functions)) => lobj.parse(samples.candidate(title, functions)))
  identify(releases, Image { bytes: image, base: 0 }, 3)
}

fn fits(text: Str) -> Report { Report { text: "{text}\n", has_fit: true } }

test "one release is identified, and every other candidate is accounted for" {
  candidates = [
    ("x 1", "f=old g=sum"),
    ("x 2", "f=new?>h g=sum h=r unused=gone"),
    ("y 1", "f=absent"),
    ("z 1", "f=r"),
  ]
  expect report_on("..new!\u{1}rsum", candidates) == fits("""
    x 2: identified
      0x0002..0x0007  f  only in this release
      0x0007..0x0008  h  called, but too short to count
      0x0008..0x000b  g  also in x 1

    Ruled out
      x 1: x 2 explains the same bytes, and also f at 0x0002..0x0007

    Not found
      y 1

    Not searched for, since no function has 3 or more unpatched bytes
      z 1
    """)
}

test "releases that differ only in functions that were stripped are listed together" {
  candidates = [("x 1", "f=old g=sum c=cpy"), ("x 2", "f=new renamed=sum c=cpy"), ("y 1", "c=cpy")]
  expect report_on("sumcpy", candidates) == fits("""
    x 1 or 2: ambiguous (the surviving functions don't single out one release)
      0x0000..0x0003  g        only in these releases
      0x0000..0x0003  renamed  only in these releases
      0x0003..0x0006  c        also in y 1

    y 1: possible (other libraries have all of these functions too)
      0x0003..0x0006  c  also in x 1, 2
    """)
}

test "a shared function is shown as shared, even if only one release's calls hold" {
  expect report_on("top\u{1}2", [("x 1", "f=top>v v=1"), ("x 2", "f=top>v v=2")]) == fits("""
    x 2: identified
      0x0000..0x0004  f  also in x 1
      0x0004..0x0005  v  called, but too short to count

    Ruled out
      x 1: f at 0x0000..0x0004 matches, but its call to v leads to other code at 0x0004
    """)
}

test "where a call leads can be all that tells two releases apart" {
  candidates = [("x 1", "f=top>a a=aaa b=bbb"), ("x 2", "f=top>b a=aaa b=bbb")]
  expect report_on("top\u{4}aaabbb", candidates) == fits("""
    x 2: identified
      0x0000..0x0004  f  also in x 1
      0x0004..0x0007  a  also in x 1
      0x0007..0x000a  b  also in x 1

    Ruled out
      x 1: f at 0x0000..0x0004 matches, but its call to a leads to other code at 0x0007
    """)
}

test "a modified release is doubtful, and isn't a fit" {
  report =
    report_on("top\u{1}mid\u{1}EDITsumfar~", [("x 1", "f=top>g g=mid>h h=leaf s=sum o=far>s")])
  expect not report.has_fit
  expect report.text == """
    No release fits.

    x 1: doubtful (some calls don't fit, so this may be a modified or unknown release)
      0x0000..0x0004  f  CONFLICT: its call to g leads to 0x0004, whose own calls don't fit
      0x0004..0x0008  g  CONFLICT: its call to h leads to other code at 0x0008
      0x000c..0x000f  s  only in this release
      0x000f..0x0013  o  CONFLICT: its call to s leads outside the image

    """
}

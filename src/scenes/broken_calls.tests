// Whether a match with broken calls is a look-alike or a conflict, and which call is blamed.
import server/scenarios
import ./commands { fit, no_fit, search }
import ./programs { app, close, code, free, function, modified_free, open }

const visit = code("visit", 32)

const modified_visit = "<VISIT-visit-visit-visit-visit->"

// The calls have an addend of 80, so that ASCII bytes can lead backwards.
fn calling(name: Str, callees: [Str]) -> Text {
  function(name, code(name, 32), callees, addend: 80)
}

test "a look-alike in other code doesn't hide a library that's there" with scenarios {
  db = function("close", close, ["free"]) + function("free", free)
  expect search("{close}\u{1}{free}{close}\u{1}{app}", [("db 1", db)]) == fit("""
    db 1: identified
      0x0000..0x0021  close  only in this release
      0x0021..0x0049  free   only in this release
      0x0049..0x006a  close  look-alike: its call to free leads to other code at 0x006a
    """)
}

test "a look-alike doesn't tell releases apart, or list an absent library" with scenarios {
  db = function("open", open) + function("free", free)
  candidates = [
    ("db 1", db),
    ("db 2", db + function("close", close, ["free"])),
    ("net 1", function("hangup", close, ["drop"]) + function("drop", code("drop", 40))),
  ]
  expect search("{open}{close}\u{1}{app}", candidates) == fit("""
    db 1 or 2: ambiguous (the surviving functions don't single out one release)
      0x0000..0x0030  open   only in these releases
      0x0030..0x0051  close  look-alike: its call to free leads to other code at 0x0051

    Ruled out
      net 1: hangup at 0x0030..0x0051 matches, but its call to drop leads to other code at 0x0051
    """)
}

test "two broken matches that a call joins are both conflicts" with scenarios {
  stop = code("stop", 32)
  db = function("stop", stop, ["close"])
    + function("close", close, ["free"])
    + function("free", free)
    + function("open", open)
  expect search("{stop}\u{1}{close}\u{1}{modified_free}{open}", [("db 1", db)]) == no_fit("""
    db 1: doubtful (some calls don't fit, as with a modified release or unrelated code)
      0x0000..0x0021  stop   CONFLICT: its call to close leads to 0x0021, whose own calls don't fit
      0x0021..0x0042  close  CONFLICT: its call to free leads to other code at 0x0042
      0x006a..0x009a  open   only in this release
    """)
}

test "a broken match that also calls a confirmed one is a conflict" with scenarios {
  reset = code("reset", 32)
  db = function("reset", reset, ["open", "free"]) + function("open", open) + function("free", free)
  expect search("{reset}\u{2}\u{31}{open}{modified_free}", [("db 1", db)]) == no_fit("""
    db 1: doubtful (some calls don't fit, as with a modified release or unrelated code)
      0x0000..0x0022  reset  CONFLICT: its call to free leads to other code at 0x0052
      0x0022..0x0052  open   only in this release
    """)
}

test "a look-alike has fewer than 256 unpatched bytes" with scenarios {
  scan = code("scan", 255)
  sort = code("sort", 256)
  candidates = [
    ("a 1", function("scan", scan, ["free"]) + function("free", free)),
    ("b 1", function("sort", sort, ["free"]) + function("free", free)),
  ]
  expect search("{scan}\u{1}{app}{sort}\u{1}{app}", candidates) == no_fit("""
    b 1: doubtful (some calls don't fit, as with a modified release or unrelated code)
      0x0110..0x0211  sort  CONFLICT: its call to free leads to other code at 0x0211

    Ruled out
      a 1: scan at 0x0000..0x0100 matches, but its call to free leads to other code at 0x0100
    """)
}

test "a call that leads outside the image is a conflict" with scenarios {
  rom = function("close", close) + "bytes 0000\ncall 32 abs16 free\n" + function("free", free)
  expect search("{close}\u{22}\u{40}{free}", [("rom 1", rom)]) == no_fit("""
    rom 1: doubtful (some calls don't fit, as with a modified release or unrelated code)
      0x0000..0x0022  close  CONFLICT: its call to free leads outside the image (is --base right?)
      0x0022..0x004a  free   only in this release
    """)
}

test "where a call leads can identify a release whose bytes are all shared" with scenarios {
  (run, fast, safe) = (code("run", 32), code("fast", 32), code("safe", 32))
  callees = function("fast", fast) + function("safe", safe)
  candidates = [
    ("db 1", function("run", run, ["fast"]) + callees),
    ("db 2", function("run", run, ["safe"]) + callees),
  ]
  expect search("{run}\u{21}{fast}{safe}", candidates) == fit("""
    db 2: identified
      0x0000..0x0021  run   also in db 1
      0x0021..0x0041  fast  also in db 1
      0x0041..0x0061  safe  also in db 1

    Ruled out
      db 1: run at 0x0000..0x0021 matches, but its call to fast leads to other code at 0x0041
    """)
}

test "the call that goes astray is blamed, and not a correct one before it" with scenarios {
  tree = calling("walk", ["walk", "visit"]) + function("visit", visit)
  expect search("{code("walk", 32)}0Q{modified_visit}", [("tree 1", tree)]) == no_fit("""
    Ruled out
      tree 1: walk at 0x0000..0x0022 matches, but its call to visit leads to other code at 0x0022
    """)
}

test "in a cycle, the blamed calls lead to the one that goes astray" with scenarios {
  tree =
    calling("even", ["even", "odd"]) + calling("odd", ["even", "visit"]) + function("visit", visit)
  image = "{code("even", 32)}0Q{code("odd", 32)}\u{e}Q{modified_visit}"
  expect search(image, [("tree 1", tree)]) == no_fit("""
    tree 1: doubtful (some calls don't fit, as with a modified release or unrelated code)
      0x0000..0x0022  even  CONFLICT: its call to odd leads to 0x0022, whose own calls don't fit
      0x0022..0x0044  odd   CONFLICT: its call to visit leads to other code at 0x0044
    """)
}

test "the blamed call may be just the first step, and on a tie it's the first line's"
    with scenarios {
  walk = code("walk", 32)
  tree = function("walk", walk)
    + "bytes 0000\ncall 33 rel8 right\ncall 32 rel8 left\n"
    + function("left", "<l", ["free"])
    + function("right", "<r", ["free"])
    + function("free", free)
  expect search("{walk}\u{2}\u{4}<l\u{4}<r\u{1}{app}", [("tree 1", tree)]) == no_fit("""
    Ruled out
      tree 1: walk at 0x0000..0x0022 matches, but its call to right leads to 0x0025, whose own calls don't fit
    """)
}

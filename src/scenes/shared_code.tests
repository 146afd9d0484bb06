// Code that isn't just one library's: a bundle's copy of it, or the compiler's.
import server/scenarios
import ./commands { declare, failed, fit, listed, passed, run_on, search }
import ./programs { app, code, crc, function, pack }

// A program with sdk 1, which contains zpack 1.1.
const sdk_image = "{code("boot", 32)}{crc}{pack}"

fn sdk_candidates() -> List<(Str, Text)> {
  linked = function("crc", crc) + function("pack", pack)
  [
    ("sdk 1", function("boot", code("boot", 32)) + linked),
    ("zpack 1.0", function("crc", crc) + function("pack", code("oldpack", 48))),
    ("zpack 1.1", linked + function("unpack", code("unpack", 32))),
  ]
}

test "a candidate that bundles a library doesn't make its old releases fit" with scenarios {
  newest = function("crc", crc) + function("pack", pack) + function("unpack", code("newunpack", 32))
  expect search(sdk_image, sdk_candidates() + [("zpack 1.2", newest)]) == fit("""
    sdk 1: identified
      0x0000..0x0020  boot  only in this release
      0x0020..0x0040  crc   also in zpack 1.0, 1.1, 1.2
      0x0040..0x0070  pack  also in zpack 1.1, 1.2

    zpack 1.1 or 1.2: possible (other libraries have all of these functions too)
      0x0020..0x0040  crc   also in sdk 1; zpack 1.0
      0x0040..0x0070  pack  also in sdk 1

    Ruled out
      zpack 1.0: zpack 1.1 explains the same bytes, and also pack at 0x0040..0x0070
    """)
}

test "an old release of a bundled library is disputed" with scenarios {
  expect declare(sdk_image, sdk_candidates(), "sdk,1\nzpack,1.0\n") == failed("""
    sdk,1,identified,1,112,confirmed,
    zpack,1.1,possible,2,80,covered,
    zpack,1.0,ruled out,,,disputed,
    """)
}

test "a library that has the deciding function, and isn't a bundle, keeps both releases listed"
    with scenarios {
  candidates = sdk_candidates() + [("tar 1", function("pack", pack))]
  expect run_on(sdk_image, candidates, "--list") == listed(0, """
    sdk,1,identified,1,112
    tar,1,possible,2,48
    zpack,1.0,possible,3,32
    zpack,1.1,possible,4,80
    """)
}

test "a true filing is disputed if another library's bundled release explains it" with scenarios {
  // The program has sdk 1, and then its own copy of zpack 1.0's crc.
  (boot, short_pack) = (code("boot", 32), code("pack", 32))
  bundled = function("crc", crc) + function("pack", short_pack)
  candidates = [
    ("sdk 1", function("boot", boot) + bundled),
    ("zpack 1.0", function("crc", crc) + function("pack", code("oldpack", 32))),
    ("zpack 1.1", bundled),
  ]
  expect declare("{boot}{crc}{short_pack}{app}{crc}", candidates, "sdk,1\nzpack,1.0\n")
    == failed("""
      sdk,1,identified,1,128,confirmed,
      zpack,1.1,possible,2,96,covered,
      zpack,1.0,ruled out,,,disputed,
      """)
}

test "a template counts as the library's own, unless its candidate leaves it out" with scenarios {
  // The program has zpack 1.0, and its own copy of a template that 1.1's `add` calls.
  grow = code("vector_grow", 48)
  shipped = ("zpack 1.0", function("crc", crc))
  newer = function("crc", crc) + function("add", code("add", 32)) + "bytes 00000000\n"
  with_template = newer + "call 32 rel32 vector_grow\n" + function("vector_grow", grow)
  expect declare("{grow}{crc}", [shipped, ("zpack 1.1", with_template)], "zpack,1.0\n")
    == failed("""
      zpack,1.1,identified,1,80,undeclared,0x0000..0x0050
      zpack,1.0,ruled out,,,disputed,
      """)
  expect declare("{grow}{crc}", [shipped, ("zpack 1.1", newer + "patch 32 4\n")], "zpack,1.0\n")
    == passed("zpack,1.0,ambiguous,1,32,consistent,\nzpack,1.1,ambiguous,1,32,covered,")
}

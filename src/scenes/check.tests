// The check that --declared prints.
import csv
import server/scenarios { CommandResult, run_command, write_file }
import ./commands {
  check_header, declare, failed, forgotten_image, passed, refusal, run_on, with_examples,
}
import ./drawn_text { Letter, drawn_name }
import ./programs {
  app, checksum, close, code, crc, free, function, log_put, pack, pump, pump_candidates, ringlog,
  sha, zpack,
}

test "declaring one of two alike releases neither confirms it nor hides the other" with scenarios {
  expect declare(pump, pump_candidates(), "zpack,1.2\nringlog,2.0\n") == passed("""
    ringlog,2.0,identified,1,72,confirmed,
    zpack,1.1,ambiguous,2,80,covered,
    zpack,1.2,ambiguous,2,80,consistent,
    hash,1,possible,3,32,covered,
    """)
}

test "declared releases that aren't listed come last, and explain nothing" with scenarios {
  expect declare(pump, pump_candidates(), "zpack,1.0\ntiny,1\nringlog,3.0\nhash,1\nRinglog,2.0\n")
    == failed("""
      ringlog,2.0,identified,1,72,undeclared,0x0070..0x0098
      zpack,1.1,ambiguous,2,80,undeclared,0x0010..0x0060
      zpack,1.2,ambiguous,2,80,undeclared,0x0010..0x0060
      hash,1,possible,3,32,consistent,
      Ringlog,2.0,no candidate,,,unchecked,
      ringlog,3.0,not found,,,disputed,
      tiny,1,not searched for,,,unchecked,
      zpack,1.0,ruled out,,,disputed,
      """)
}

test "a filed list may come from a spreadsheet, and --list adds nothing" with scenarios {
  odd = code("odd", 32)
  candidates = [("a,b 1\"#rc2", function("odd", odd)), ("ringlog 2.0", ringlog())]
  filed = "\u{feff}note,release,library\r\n\"checked, twice\r\nin May\",\"1\"\"#rc2\",\"a,b\"\r\n"
    + "\r\n,,\r\n, 2.0 ,ringlog\r\nagain,2.0,ringlog\r\n"
  expect run_on("{odd}{log_put}{app}{log_put}", candidates, "--list --declared filed.csv", filed)
    == passed(
      "\"a,b\",\"1\"\"#rc2\",identified,1,32,confirmed,\nringlog,2.0,identified,2,80,confirmed,"
    )
}

test "a second release is undeclared, and a bundle of declared code is covered" with scenarios {
  (open1, open2, query) = (code("open1", 32), code("open2", 32), code("query", 32))
  candidates = [
    ("db 1", function("open", open1) + function("query", query)),
    ("db 2", function("open", open2) + function("query", query)),
    ("bundle 1", function("checksum", checksum) + function("sha", sha)),
    ("zpack 1.1", zpack("unpack")),
    ("ringlog 2.0", ringlog()),
  ]
  image = "{open1}{query}{open2}{pack}{checksum}{log_put}{sha}"
  expect declare(image, candidates, "db,1\nringlog,2.0\nzpack,1.1\n") == failed("""
    db,1,identified,1,64,confirmed,
    db,2,identified,2,64,undeclared,0x0040..0x0060
    ringlog,2.0,identified,3,72,confirmed,
    zpack,1.1,identified,4,80,confirmed,
    bundle,1,possible,5,64,covered,
    """)
}

test "a doubtful release never passes, even if all of its evidence is explained" with scenarios {
  (start, stop) = (code("open", 32), code("stop", 32))
  db = function("open", start)
    + function("stop", stop, ["close"])
    + function("close", close, ["free"])
  candidates = [
    ("db 1", db + function("free", free)),
    ("db 2", db + function("free", code("newfree", 40))),
  ]
  expect declare("{start}{stop}\u{1}{close}\u{1}{code("other", 40)}", candidates, "db,1\n")
    == failed("db,1,doubtful,1,32,disputed,\ndb,2,doubtful,1,32,undeclared,")
}

test "a doubtful release can get a declared one disputed" with scenarios {
  (short_pack, stop) = (code("pack", 32), code("stop", 32))
  newer = function("crc", crc)
    + function("pack", short_pack)
    + function("stop", stop, ["close"])
    + function("close", close, ["free"])
    + function("free", free)
  candidates = [("zpack 1.0", function("crc", crc)), ("zpack 1.1", newer)]
  expect declare("{crc}{short_pack}{stop}\u{1}{close}\u{1}{app}", candidates, "zpack,1.0\n")
    == failed("""
      zpack,1.1,doubtful,1,64,undeclared,0x0000..0x0040
      zpack,1.0,ruled out,,,disputed,
      """)
}

test "a header alone passes only if nothing is listed" with scenarios {
  candidates = [
    ("zpack 1.1", zpack("unpack")),
    ("ringlog 3.0", function("put", code("newput", 40))),
  ]
  expect declare(app, candidates, "") == CommandResult { stdout: check_header }
  expect declare(pump, candidates, "")
    == failed("zpack,1.1,identified,1,80,undeclared,0x0010..0x0060")
}

test "names with no candidate fail the check, and are sorted and printed as they are"
    with scenarios {
  rows = "db,9\n\"x\ry\",\"1\n2\"\na b,c\ndb,10\na,b c\n"
  expect declare(app, pump_candidates(), rows) == failed("""
    a,b c,no candidate,,,unchecked,
    a b,c,no candidate,,,unchecked,
    db,10,no candidate,,,unchecked,
    db,9,no candidate,,,unchecked,
    "x\ry","1\n2",no candidate,,,unchecked,
    """)
}

test "a list passes its own check, whatever its names are" (names: [List<Letter>; 2])
    with scenarios {
  // The two names are tried as they're drawn, and with characters that need quotes.
  ending = each("", ",\"")
  [library, release] = names.map(letters => drawn_name(letters) + ending) else panic("two names")
  title = "{library} {release}"
  candidates = [(title[..], ringlog())]
  filed = run_on(pump, candidates, "--list").stdout
  expect csv.rows(filed, ',')[1..] == [[library, release, "identified", "1", "72"]]
  expect run_on(pump, candidates, "--declared filed.csv", filed)
    == passed("{filed.lines()[1]},confirmed,")
}

test "a bad filed list, a bad candidate or a forgotten image gives no check" with scenarios {
  expect declare(pump, pump_candidates(), "ringlog,2.0\nzpack\n")
    == refusal("filed.csv:3: expected 2 fields, but found 1")
  with_examples(() => {
    missing = refusal("\"gone\": no such file or folder")
    write_file("filed.csv", "library,release\n")
    expect run_command("pump.bin zpack-1.1.lobj --declared gone") == missing
    expect run_command("pump.bin zpack-1.1.lobj gone --declared filed.csv") == missing
    expect run_command("zpack-1.0.lobj zpack-1.1.lobj --declared filed.csv")
      == forgotten_image("zpack-1.0.lobj")
  })
}

test "two files for one release are refused before the filed list is read" with scenarios {
  release = ("zpack 1.0", function("crc", crc))
  expect run_on(crc, [release, release], "--declared filed.csv", "library\nzpack\n")
    == refusal("0.lobj and 1.lobj both say that they are zpack 1.0")
}

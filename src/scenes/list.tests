// The list that --list prints.
import server/scenarios { run_command }
import ./commands { empty_list, forgotten_image, listed, refusal, run_on, with_examples }
import ./programs { app, close, code, free, function, log_put, open, pump, pump_candidates, sha }

test "--list has a row for each listed release, in the report's order" with scenarios {
  expect run_on(pump, pump_candidates(), "--list") == listed(0, """
    ringlog,2.0,identified,1,72
    zpack,1.1,ambiguous,2,80
    zpack,1.2,ambiguous,2,80
    hash,1,possible,3,32
    """)
}

test "an empty list has its header, and the report's exit code" with scenarios {
  expect run_on(app, pump_candidates(), "--list") == empty_list()
}

test "bytes has patched bytes and counterparts, but no look-alike or short function"
    with scenarios {
  tag = code("tag", 31)
  stub = code("stub", 8)
  common = function("open", open, ["stub"])
    + function("stub", stub)
    + function("close", close, ["free"])
    + function("free", free)
  candidates = [
    ("db 1", function("tag", tag, ["free"]) + common),
    ("db 2", function("tag", "{tag}\u{1}") + common),
  ]
  expect run_on("{tag}\u{1}{free}{open}\u{1}{stub}{close}\u{1}{app}", candidates, "--list")
    == listed(0, "db,1,ambiguous,1,121\ndb,2,ambiguous,1,121")
}

test "a doubtful release is on the list, even with no evidence, and isn't a fit" with scenarios {
  db = function("close", close, ["free"]) + function("free", free)
  expect run_on("{close}z", [("db 1", db)], "--list") == listed(1, "db,1,doubtful,1,0")
}

test "bytes counts matches that overlap once, in plain digits" with scenarios {
  expect run_on("~".repeat(1234), [("fill 1", function("fill", "~".repeat(32)))], "--list")
    == listed(0, "fill,1,identified,1,1234")
}

test "a name in the list is unchanged, and quoted only for a comma or a quote" with scenarios {
  candidates = [("a,b 1\"#rc2", function("put", log_put)), ("\u{feff}c =1+1", function("sha", sha))]
  expect run_on(pump, candidates, "--list")
    == listed(0, "\"a,b\",\"1\"\"#rc2\",identified,1,40\n\u{feff}c,=1+1,identified,2,32")
}

test "a forgotten image or a bad candidate gives no list" with scenarios {
  with_examples(() => {
    expect run_command("zpack-1.0.lobj zpack-1.1.lobj --list") == forgotten_image("zpack-1.0.lobj")
    expect run_command("pump.bin zpack-1.1.lobj gone --list")
      == refusal("\"gone\": no such file or folder")
  })
}

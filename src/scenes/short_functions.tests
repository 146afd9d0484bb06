// What a function under --min-bytes does and doesn't count for.
import server/scenarios { run_command }
import ./commands { fit, search, with_examples }
import ./programs { code, crc, free, function }

type Count = Int where 1 <= it <= 40

// Three small libraries. Only sum's function in the image has 32 unpatched bytes.
fn search_small_functions(options: Str) -> (Int, Text) {
  get = code("get", 31)
  put = code("put", 31)
  candidates = [
    ("err 1", function("get", get) + function("free", free)),
    ("sum 1", function("crc", crc)),
    ("tiny 1", function("put", put)),
  ]
  search("{get}{crc}{put}", candidates, options)
}

test "--min-bytes sets how short a function may be" with scenarios {
  with_examples(() => {
    expect run_command("pump.bin ringlog-2.0.lobj --min-bytes 35").exit_code == 0
    too_short = run_command("pump.bin ringlog-2.0.lobj --min-bytes 36")
    expect too_short.exit_code == 1
    expect too_short.stdout.ends_with("has 36 or more unpatched bytes\n  ringlog 2.0\n")
  })
}

test "a chance match of a short function doesn't identify a library" with scenarios {
  expect search_small_functions("") == fit("""
    sum 1: identified
      0x001f..0x003f  crc  only in this release

    Not found
      err 1

    Not searched for, since no function has 32 or more unpatched bytes
      tiny 1
    """)
}

test "a lower --min-bytes lets short functions count" with scenarios {
  expect search_small_functions("--min-bytes 12") == fit("""
    err 1: identified
      0x0000..0x001f  get  only in this release

    sum 1: identified
      0x001f..0x003f  crc  only in this release

    tiny 1: identified
      0x003f..0x005e  put  only in this release
    """)
}

test "by default a library is listed only for a function with 32 unpatched bytes" (
  functions: [(Count, Count); 3],
) with scenarios {
  // Neither patched bytes nor several short functions make up for the length.
  var image = "", library = ""
  for i, (unpatched, patched) in functions {
    bytes = "{i}".repeat(unpatched) + "?".repeat(patched)
    library.add(function("f{i}", bytes) + "patch {unpatched} {patched}\n")
    image.add(bytes)
  }

  (exit_code, report) = search(image, [("x 1", library)])
  is_there = functions.any(((unpatched, _)) => unpatched >= 32)
  expect exit_code == if is_there { 0 } else { 1 }
  for i, (unpatched, _) in functions { expect report.contains("  f{i}  ") == (unpatched >= 32) }
}

test "a release isn't ruled out by its own function, where another marks fewer bytes"
    with scenarios {
  // The linker fills in release 1's call, and the assembler had already filled in release 2's.
  tag = code("tag", 31)
  candidates = [
    ("db 1", function("tag", tag, ["free"]) + function("free", free)),
    ("db 2", function("tag", "{tag}\u{1}") + function("free", free)),
  ]
  expect search("{tag}\u{1}{free}", candidates) == fit("""
    db 1 or 2: ambiguous (the surviving functions don't single out one release)
      0x0000..0x0020  tag   only in these releases
      0x0020..0x0048  free  only in these releases
    """)
}

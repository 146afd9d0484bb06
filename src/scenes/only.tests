// The report and the list on one library, with --only.
import server/scenarios { CommandResult, run_command, write_file }
import ../samples
import ./commands { empty_list, fit, listed, refusal, run_on, search, with_examples }
import ./programs {
  app, checksum, close, code, free, function, log_put, pack, pump, pump_candidates, sha,
}

fn searched(exit_code: u8, size: Size, releases: Str, report: Str) -> CommandResult {
  heading = "Searched {size} bytes, loaded at 0x0, for {releases}. Ranges are offsets in the image."
  CommandResult { exit_code, stdout: "{heading}\n\n{report}\n" }
}

test "--only reports just that library's releases" with scenarios {
  result = run_on(pump + code("more", 32), pump_candidates(), "--only zpack")
  expect result == searched(
    0,
    216,
    "4 releases of zpack",
    """
      zpack 1.1 or 1.2: ambiguous (the surviving functions don't single out one release)
        0x0010..0x0040  pack      only in these releases
        0x0040..0x0060  checksum  also in zpack 1.0

      Ruled out
        zpack 1.0: zpack 1.1 explains the same bytes, and also pack at 0x0010..0x0040

      Not found
        zpack 0.9
      """,
  )
}

test "the last --only counts, and empty headings are left out" with scenarios {
  candidates = pump_candidates().filter(((title, _)) => title != "ringlog 3.0")
  result = run_on(pump, candidates, "--only {each("zpack", "typo")} --only ringlog")
  expect result == searched(
    0,
    184,
    "1 release of ringlog",
    """
      ringlog 2.0: identified
        0x0070..0x0098  put  only in this release
        0x0098..0x00b8  sha  also in hash 1
      """,
  )
}

test "with --only, another library that fits isn't a success" with scenarios {
  result = run_on("{app}{pack}{checksum}", pump_candidates(), "--only ringlog")
  expect result == searched(
    1,
    96,
    "2 releases of ringlog",
    """
      No release of ringlog fits.

      Not found
        ringlog 2.0
        ringlog 3.0
      """,
  )
  too_short = run_on(pump, pump_candidates(), "--only tiny")
  expect too_short == searched(
    1,
    184,
    "1 release of tiny",
    """
      No release of tiny fits.

      Not searched for, since no function has 32 or more unpatched bytes
        tiny 1
      """,
  )
}

test "with --only, a doubtful release is shown, and isn't a fit" with scenarios {
  db = function("close", close, ["free"]) + function("free", free)
  candidates = [("db 1", db), ("hash 1", function("sha", sha))]
  result = run_on("{sha}{close}z", candidates, "--only db")
  expect result == searched(
    1,
    65,
    "1 release of db",
    """
      No release of db fits.

      db 1: doubtful (some calls don't fit, as with a modified release or unrelated code)
        0x0020..0x0041  close  CONFLICT: its call to free leads outside the image
      """,
  )
  expect run_on("{sha}{close}z", candidates, "--only db --list") == listed(1, "db,1,doubtful,1,0")
}

test "with --only, code that another library has too is still shared" with scenarios {
  result = run_on(pump, pump_candidates(), "--only hash")
  expect result == searched(
    0,
    184,
    "2 releases of hash",
    """
      hash 1: possible (other libraries have all of these functions too)
        0x0098..0x00b8  sha  also in ringlog 2.0

      Not found
        hash 2
      """,
  )
  expect run_on(pump, pump_candidates(), "--only hash --list") == listed(0, "hash,1,possible,1,32")
}

test "with --only, code is shared whatever another library calls it" with scenarios {
  put = code("put", 32)
  candidates = [
    ("hash 1", function("sha", sha) + function("md5", code("md5", 32))),
    ("ringlog 2.0", function("put", put) + function("digest", sha)),
  ]
  expect search("{put}{sha}", candidates, "--only hash") == fit("""
    hash 1: possible (other libraries have all of these functions too)
      0x0020..0x0040  sha  also in ringlog 2.0
    """)
}

test "--only numbers a list's findings from 1, and keeps its header" with scenarios {
  expect run_on(pump, pump_candidates(), "--list --only zpack")
    == listed(0, "zpack,1.1,ambiguous,1,80\nzpack,1.2,ambiguous,1,80")
  candidates = pump_candidates().filter(((title, _)) => title != "ringlog 2.0")
  expect run_on(pump, candidates, "--only ringlog --list") == empty_list()
}

test "--only finds a library by any name" with scenarios {
  library = each("c#pack", "-z", "a=b", "z\u{a0}é")
  candidates = [("{library} 1"[..], function("sha", sha)), ("z 1", function("put", log_put))]
  expect run_on(pump, candidates, "--list --only={library}")
    == listed(0, "{library},1,identified,1,32")
}

test "--only refuses a library that no candidate has" with scenarios {
  name = each("Zpack", "zpac", "zpack-1.1", "z\\é", "")
  expect run_on(pump, pump_candidates(), "--only zpack --only='{name}' {each("", "--list")}")
    == refusal("no candidate has the library \"{name}\"")
}

test "--only can't be used with --declared" with scenarios {
  options = each("--only zpack --declared filed.csv", "--declared filed.csv --list --only zpack")
  result = run_on(pump, pump_candidates(), options, "library,release\nzpack,1.1\n")
  expect result.exit_code == 2 and result.stdout.is_empty()
  expect result.stderr.contains("--only can't be used with --declared")
}

test "with --only, another library's damaged candidate still stops the run" with scenarios {
  with_examples(() => {
    write_file("cut.lobj", samples.header("cut 1"))
    expect run_command("pump.bin zpack-1.1.lobj cut.lobj --only zpack")
      == refusal("cut.lobj:3: no `end` follows, so the file may have been cut short")
  })
}

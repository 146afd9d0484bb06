// The warnings of a list or a check.
import server/scenarios { CommandResult }
import ../model
import ./commands { check_header, declare, empty_list, failed, run_on }
import ./programs { app, code, function }

// What the image has of a release's one long function. A look-alike has two cases so that it's
// drawn twice as often, since only a look-alike leads to a warning.
type Trace = absent | linked | look_alike | look_alike_again | conflict

test "a list or a check warns of a library that a forgotten --base rules out" with scenarios {
  // ringlog is linked at 0x10, so both calls hold 0x54.
  (put, get, stub) = (code("put", 32), code("get", 32), code("lock", 12))
  calls_lock = "bytes 0000\ncall 32 abs16 lock 0\n"
  library =
    function("put", put) + calls_lock + function("get", get) + calls_lock + function("lock", stub)
  candidates = [("ringlog 2.0", library), ("ringlog 2.1", library)]
  image = "{put}T\u{0}{get}T\u{0}{stub}{code("app", 32)}"
  stderr = "libid: warning: not listed: ringlog 2.0: put at 0x0000..0x0022 matches, but its call "
    + "to lock leads to other code at 0x0054 (is --base right?)\n"
  expect declare(image, candidates, "") == CommandResult { stdout: check_header, stderr }
  expect declare(image, candidates, "ringlog,2.1\n")
    == CommandResult { ..failed("ringlog,2.1,ruled out,,,disputed,"), stderr }
  expect run_on(image, candidates, "--list") == CommandResult { ..empty_list(), stderr }
  expect run_on(image, candidates, each("", "--list --base 0x10")).stderr == ""
}

test "a list or a check warns once of each library that's asked about and only ruled out" (
  traces: [(Trace, Bool); 6],
) with scenarios {
  titles = ["b 2", "b 10", "ab 1", "ab 2", "a 1", "a 2"]
  var image = "", filed = "library,release\n", candidates = List<(Str, Text)>()
  for i, (kind, is_declared) in traces {
    bytes = code("f{i}", 32)
    candidates.push((titles[i], function("f", bytes, ["g"]) + function("g", "g")))
    if is_declared { filed.add("{titles[i].replace(" ", ",")}\n") }
    image.add(match kind {
      :absent => ""
      :linked => "{bytes}\u{1}g"
      :look_alike | :look_alike_again => "{bytes}\u{1}x"
      :conflict => "{code("h", 32)}\u{1}{bytes}\u{0}"
    })

    if kind is :conflict { candidates[i].1.add(function("h", code("h", 32), ["f"])) }
  }

  (scope, form) = each(("", "--list"), ("", "--declared filed.csv"), ("--only ab", "--list"))
  whole = run_on(image + app, candidates, scope)
  expect whole.stderr == ""
  expect run_on(image + app, candidates, "{scope} {form}", filed).stderr
    == model.expected_warnings(whole.stdout)
      .map(line => "libid: warning: not listed: {line}\n")
      .join("")
}

import ./patterns { Span }
import ./stretches { Coverage }

// Each letter is a function in the image. A capital one has broken calls.
fn footprint(library: Str, functions: Str) -> Footprint {
  var evidence = Set<Region>(), spans = List<Span>(), conflicts = Set<Span>()
  for letter in functions.bytes {
    span = Span { start: 100 * Int(letter), end: 100 * Int(letter) + 50 }
    if letter is 'a'..='z' {
      _ = evidence.add(letter)
      spans.push(span)
    } else {
      _ = conflicts.add(span)
    }
  }

  Footprint { library, evidence, bytes: Coverage.new(spans), conflicts }
}

fn verdicts_on(all: [Footprint]) -> Text {
  lineup = Lineup.new(all)
  words = List.filled_by(all.size, index => match lineup.judge(index) {
    :listed(listing) => "{listing.name}"
    :outranked(by) => "out for {by}"
    :no_evidence => "nothing"
  })

  words.join(", ")
}

fn verdicts(releases: [(Str, Str)]) -> Text {
  verdicts_on(releases.map(((library, functions)) => footprint(library, functions)))
}

test "a function of its own identifies a release, and rules out those that it explains" {
  expect verdicts([("x", "a"), ("x", "ab"), ("x", "")]) == "out for 1, identified, nothing"
  expect verdicts([("x", "a"), ("x", "ab"), ("x", "abc")]) == "out for 2, out for 2, identified"
  expect verdicts([("x", "abc"), ("x", "ab"), ("x", "a")]) == "identified, out for 0, out for 0"
}

test "releases with the same evidence are both listed" {
  expect verdicts([("x", "ab"), ("x", "ba"), ("x", "a")]) == "ambiguous, ambiguous, out for 0"
}

test "the one release that has two shared functions together is identified" {
  expect verdicts([("x", "a"), ("x", "ab"), ("x", "b")]) == "out for 1, identified, out for 1"
}

test "two releases of a library are both identified if each has its own evidence" {
  expect verdicts([("x", "ab"), ("x", "ac")]) == "identified, identified"
  expect verdicts([("x", "ab"), ("x", "bc"), ("x", "cd")]) == "identified, ambiguous, identified"
}

test "one library never rules out another" {
  expect verdicts([("x", "ab"), ("y", "a")]) == "identified, possible"
  expect verdicts([("x", "a"), ("y", "a")]) == "possible, possible"
}

test "a function that another library has too doesn't choose between releases" {
  expect verdicts([("x", "a"), ("x", "am"), ("libc", "mn")]) == "ambiguous, ambiguous, identified"
}

test "a bundle, whatever its verdict, doesn't count against the release that it bundles" {
  expect verdicts([("x", "a"), ("x", "ab"), ("sdk", "abs")]) == "out for 1, possible, identified"
  expect verdicts([("x", "a"), ("x", "ab"), ("sdk", "abS")]) == "out for 1, possible, doubtful"
  expect verdicts([("x", "a"), ("x", "ab"), ("sdk", "ab"), ("sdk", "abs")])
    == "out for 1, possible, out for 3, identified"
}

test "a partial bundle counts against a release, even if it's ruled out" {
  expect verdicts([("x", "a"), ("x", "ab"), ("sdk", "b"), ("sdk", "abs")])
    == "possible, possible, out for 3, identified"
}

test "a library that has only part of a function doesn't bundle its release" {
  var partial = footprint("sdk", "ab")
  partial.bytes = Coverage.new([Span { start: 9710, end: 9750 }, Span { start: 9800, end: 9850 }])
  expect verdicts_on([footprint("x", "a"), footprint("x", "ab"), partial])
    == "possible, possible, possible"
}

test "a bundled release can rule out one that more libraries bundle" {
  expect verdicts([("x", "a"), ("x", "ab"), ("sdk", "abs"), ("y", "a")])
    == "out for 1, possible, identified, possible"
}

test "a conflict makes a release doubtful, and rules nothing out" {
  expect verdicts([("x", "aB"), ("x", "a")]) == "doubtful, ambiguous"
  expect verdicts([("x", "B")]) == "doubtful"
}

test "a release with a conflict is only ruled out by one that has the same conflict" {
  expect verdicts([("x", "aB"), ("x", "ac")]) == "doubtful, identified"
  expect verdicts([("x", "aB"), ("x", "aBc")]) == "out for 1, doubtful"
}

test "a doubtful release can rule out one that has no conflict" {
  expect verdicts([("x", "a"), ("x", "abC")]) == "out for 1, doubtful"
}

test "a release isn't ruled out by one that explains only part of its function" {
  var partial = footprint("x", "ab")
  partial.bytes = Coverage.new([Span { start: 9710, end: 9750 }, Span { start: 9800, end: 9850 }])
  expect verdicts_on([footprint("x", "a"), partial]) == "ambiguous, identified"
}

import ./lobj
import ./samples

fn span(start: Size, end: Size) -> Span { Span { start, end } }

fn footprints(image: Str, releases: [Str]) -> List<Footprint> {
  parsed = releases.map(functions => lobj.parse(samples.candidate("x 1", functions)))
  Survey.new(parsed, Image { bytes: image, base: 0 }, 3).lineup.footprints
}

fn evidence(image: Str, releases: [Str]) -> List<(List<Region>, List<Span>)> {
  footprints(image, releases).map(footprint => (footprint.evidence.keys(), footprint.bytes.spans))
}

test "functions that touch are separate evidence, and a shared one is the same evidence" {
  expect evidence("abcdef", ["f=abc g=def", "other=d?f h=def"])
    == [([0, 1], [span(0, 6)]), ([1], [span(3, 6)])]
}

test "a function that's found inside another shares its region" {
  expect evidence("abcdef", ["f=abcdef", "f=bcd"]) == [([0], [span(0, 6)]), ([0], [span(1, 4)])]
}

test "a function needs enough unpatched bytes to be evidence by itself" {
  expect evidence("abcdef", ["f=ab", "f=a????f"]) == [([], []), ([], [])]
  expect evidence("abcdef", ["f=ab", "f=a????f", "f=a?c??f"])
    == [([], []), ([0], [span(0, 6)]), ([0], [span(0, 6)])]
}

test "a broken match is a conflict unless a confirmed one accounts for it" {
  image = "abc\u{2}\u{4}newsum"
  stale = "f=abc>g>s g=old s=sum"
  expect footprints(image, [stale])[0].conflicts == Set.of([span(0, 5)])
  expect footprints(image, [stale, "f=abc>g>s g=new s=sum"])[0].conflicts.is_empty()
  expect footprints(image, [stale, "f=abc"])[0].conflicts == Set.of([span(0, 5)])
}

test "a look-alike leaves no footprint, even if it calls another release's match" {
  others = each("f=abc>g g=new", "f=abc", "g=new", "g=absent")
  expect footprints("abc\u{1}new", ["f=abc>g g=old", others])[0]
    == Footprint { library: "x", evidence: Set(), bytes: Coverage.new([]), conflicts: Set() }
}

// The bytes that are marked with an x, each as a span of its own.
fn coverage(marks: Str) -> Coverage {
  var spans = List<Span>()
  for at, mark in marks.bytes {
    if mark == 'x' { spans.push(Span { start: at, end: at + 1 }) }
  }

  Coverage.new(spans)
}

test "a run continues across spans that touch, and stops where the other's bytes start" {
  own = coverage("xx.xxxxx.xx")
  expect own.first_run_outside(coverage("")) == Span { start: 0, end: 2 }
  expect own.first_run_outside(coverage("xxxx..x")) == Span { start: 4, end: 6 }
  expect own.first_run_outside(coverage("xxxxxxxx.x")) == Span { start: 10, end: 11 }
  expect own.first_run_outside(own) is none
  expect coverage("").first_run_outside(own) is none
}

test "the first run and the size are those that a byte-by-byte scan finds" (
  marks: List<(Bool, Bool)>,
) {
  own = coverage(marks.map(mark => if mark.0 { "x" } else { "." }).join(""))
  other = coverage(marks.map(mark => if mark.1 { "x" } else { "." }).join(""))
  expected = marks.find((true, false)).map(start => {
    var end = start + 1
    while marks.get(end) == (true, false) { end += 1 }
    Span { start, end }
  })

  expect own.first_run_outside(other) == expected
  expect own.size() == marks.count(mark => mark.0)
}

// Merges the spans of matches into stretches of the image.
import ./patterns { Span }

pub spec fn lies_in(span: Span, outer: Span) -> Bool {
  outer.start <= span.start and span.end <= outer.end
}

pub spec fn covers(spans: [Span], at: Int) -> Bool {
  any span in spans { span.start <= at < span.end }
}

// One span has both this byte and the one before it.
pub spec fn bridges(spans: [Span], at: Int) -> Bool {
  any span in spans { span.start < at < span.end }
}

// The spans are in order, with at least `gap` bytes between any two.
spec fn are_apart(spans: [Span], gap: Int) -> Bool {
  every j in 0..spans.size {
    every i in 0..j { spans[i].end + gap <= spans[j].start }
  }
}

// Names a stretch of the image with one or more confirmed matches that overlap. Releases that
// match in the same region share it, whatever they call the function.
pub type Region = Size

// The stretches of the image that some spans cover, in order. Spans that overlap are in one
// stretch, and spans that only touch aren't.
pub type Regions { pub readonly spans: List<Span> }
  claim are_apart(@spans, 0)

pub fn Regions.new(take spans: List<Span>) -> Regions {
  claim every span in old spans {
    any region in result.spans { lies_in(span, region) }
  }

  claim every at: Size { covers(result.spans, at) == covers(old spans, at) }
  claim every at: Size { bridges(result.spans, at) == bridges(old spans, at) }

  Regions { spans: merge(spans, joins_touching: false) }
}

pub fn Regions.containing(self, span: Span) -> Region? {
  claim if result is some(found) { found < @spans.size and lies_in(span, @spans[found]) }
  claim every region in 0..@spans.size {
    if lies_in(span, @spans[region]) { result == region }
  }

  find_containing(@spans, span)
}

// The bytes that some spans cover, however they're divided among the spans.
pub type Coverage { pub readonly spans: List<Span> }
  claim are_apart(@spans, 1)

pub fn Coverage.new(take spans: List<Span>) -> Coverage {
  claim every at: Size { covers(result.spans, at) == covers(old spans, at) }

  Coverage { spans: merge(spans, joins_touching: true) }
}

pub fn Coverage.size(self) -> Int { @spans.sum(span => span.end - span.start) }

pub spec fn covers_all(a: Coverage, b: Coverage) -> Bool {
  every at: Size {
    if covers(b.spans, at) { covers(a.spans, at) }
  }
}

pub fn Coverage.includes(self, other: Coverage) -> Bool {
  claim result == covers_all(self, other)

  // Related releases have nearly the same spans, so the next one is tried before any search.
  var next = 0
  for span in other.spans {
    if not (@spans.get(next) is some(own) and own.contains(span)) {
      next = find_containing(@spans, span) else return false
    }

    next += 1
  }

  true
}

// `run` starts at the first byte that only a has, and goes on for as long as only a has the next.
spec fn is_first_run(run: Span, a: Coverage, b: Coverage) -> Bool {
  every at: Size {
    if at <= run.end {
      (covers(a.spans, at) and not covers(b.spans, at)) == (run.start <= at < run.end)
    }
  }
}

// Returns the first unbroken run of these bytes that the other lacks.
pub fn Coverage.first_run_outside(self, other: Coverage) -> Span? {
  claim (result is none) == covers_all(other, self)
  claim if result is some(run) { is_first_run(run, self, other) }

  for span in @spans {
    if other.first_gap_in(span) is some(run) { return run }
  }

  none
}

fn Coverage.first_gap_in(self, span: Span) -> Span? {
  var start = span.start, next = @spans.partition_point(own => own.end <= span.start)
  if @spans.get(next) is some(own) and own.start <= start {
    start = own.end
    next += 1
  }

  end = if @spans.get(next) is some(own) { min(own.start, span.end) } else { span.end }
  if start < end { Span { start, end } } else { none }
}

fn merge(take spans: List<Span>, joins_touching: Bool) -> List<Span> {
  claim are_apart(result, Int(joins_touching))
  claim every span in old spans {
    any stretch in result { lies_in(span, stretch) }
  }

  claim every at: Size {
    if covers(result, at) { covers(old spans, at) }
  }

  claim every at: Size {
    if bridges(result, at) and not joins_touching { bridges(old spans, at) }
  }

  spans.sort_by(span => span.start)
  var merged = List<Span>()
  for i, span in spans {
    invariant every later in i..spans.size {
      merged.size == 0 or merged[merged.size - 1].start <= spans[later].start
    }

    if edit merged.last() is some(last)
        and (span.start < last.end or (joins_touching and span.start == last.end)) {
      last = last.stretched_over(span)
    } else {
      merged.push(span)
    }
  }

  merged
}

fn find_containing(stretches: [Span], span: Span) -> Size? {
  proved require are_apart(stretches, 0)
  claim if result is some(found) { found < stretches.size and lies_in(span, stretches[found]) }
  claim every at in 0..stretches.size {
    if lies_in(span, stretches[at]) { result == at }
  }

  at = stretches.partition_point(other => other.end <= span.start)
  if (try stretches.get(at)).contains(span) { at } else { none }
}

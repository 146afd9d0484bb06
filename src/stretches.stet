// Merges the spans of matches into stretches of the image.
import ./patterns { Span }

// Names a stretch of the image with one or more confirmed matches that overlap. Releases that
// match in the same region share it, whatever they call the function.
pub type Region = Size

// The stretches of the image that some spans cover, in order. Spans that overlap are in one
// stretch, and spans that only touch aren't.
pub type Regions { pub readonly spans: List<Span> }

pub fn Regions.new(take spans: List<Span>) -> Regions {
  Regions { spans: merge(spans, joins_touching: false) }
}

pub fn Regions.containing(self, span: Span) -> Region? {
  claim if result is some(found) {
    found < @spans.size and @spans[found].start <= span.start and span.end <= @spans[found].end
  }

  find_containing(@spans, span)
}

// The bytes that some spans cover, however they're divided among the spans.
pub type Coverage { pub readonly spans: List<Span> }

pub fn Coverage.new(take spans: List<Span>) -> Coverage {
  Coverage { spans: merge(spans, joins_touching: true) }
}

pub fn Coverage.includes(self, other: Coverage) -> Bool {
  other.spans.all(span => find_containing(@spans, span) is not none)
}

fn merge(take spans: List<Span>, joins_touching: Bool) -> List<Span> {
  spans.sort_by(span => span.start)
  var merged = List<Span>()
  for span in spans {
    if edit merged.last() is some(last)
        and (span.start < last.end or (joins_touching and span.start == last.end)) {
      last = last.stretched_over(span)
    } else {
      merged.push(span)
    }
  }

  merged
}

fn find_containing(stretches: [Span], span: Span) -> Size? {
  at = stretches.partition_point(other => other.end <= span.start)
  if (try stretches.get(at)).contains(span) { at } else { none }
}

// A function's bytes with holes where the linker fills in addresses, and what it means to match.

// The bytes from `start` up to, but not including, `end`.
pub data Span { start: Size, end: Size } where start < end

pub fn Span.contains(self, other: Span) -> Bool {
  claim result == every at in other.start..other.end { @start <= at < @end }

  @start <= other.start and other.end <= @end
}

pub fn Span.stretched_over(self, other: Span) -> Span {
  Span { start: min(@start, other.start), end: max(@end, other.end) }
}

// How a range of the image is printed, as in "0x0010..0x003c".
pub fn Span.range_text(self) -> Text { "{offset_text(@start)}..{offset_text(@end)}" }

pub fn offset_text(at: Size) -> Text { "0x{at.hex(4)}" }

// A byte that's marked for patching is none.
pub type Pattern = List<u8?>

pub fn with_holes(bytes: [u8], patches: [Span]) -> Pattern {
  require patches.all(patch => patch.end <= bytes.size)
  claim result.size == bytes.size
  claim every i in 0..bytes.size {
    if any patch in patches { patch.start <= i < patch.end } {
      result[i] is none
    } else {
      result[i] == bytes[i]
    }
  }

  var pattern: Pattern = bytes.map(byte => some(byte))
  for patch in patches {
    for i in patch.start..patch.end { pattern[i] = none }
  }

  pattern
}

pub fn fixed_size(pattern: [u8?]) -> Size { pattern.count(byte => byte is not none) }

pub spec fn appears(pattern: [u8?], image: [u8], start: Int) -> Bool {
  0 <= start
    and start + pattern.size <= image.size
    and every i in 0..pattern.size { pattern[i] is none or pattern[i] == image[start + i] }
}

pub fn matches(pattern: [u8?], image: [u8], start: Int) -> Bool {
  claim result == appears(pattern, image, start)

  if start < 0 or start > image.size - pattern.size { return false }
  for i, expected in pattern {
    if expected is some(byte) and byte != image[start + i] { return false }
  }

  true
}

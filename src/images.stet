// A finished binary, and the places in it where a release's functions may be.
import ./objects { Release }
import ./patterns { Span, appears }

// `base` is the address at which the first byte is loaded.
pub data Image { bytes: [u8], base: u64 }

// A release's function, by its index, at an offset in the image.
pub data Placement { function: Size, start: Size }

pub spec fn end_of(release: Release, placement: Placement) -> Int {
  placement.start + (release.functions.get(placement.function)?.pattern.size else 0)
}

pub fn Placement.span(self, release: Release) -> Span {
  claim result.start == @start and result.end == end_of(release, self)

  Span { start: @start, end: @start + release.functions[@function].pattern.size }
}

pub spec fn is_in_image(release: Release, image: Image, placement: Placement) -> Bool {
  placement.function < release.functions.size
    and appears(release.functions[placement.function].pattern, image.bytes, placement.start)
}

pub fn is_present(release: Release, image: Image, placement: Placement) -> Bool {
  patterns.matches(release.functions[placement.function].pattern, image.bytes, placement.start)
}

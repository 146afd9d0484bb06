// Finds many patterns without reading the whole image once for each.
//
// Each pattern gets an anchor, which is a few of its unpatched bytes. The image is scanned for all
// the anchors at once, and a pattern is only compared where its anchor turned up. The anchor is the
// one that's rarest in this image, since many functions begin and end alike.
import ./patterns { appears }

// A single byte is for patterns that don't have four unpatched ones in a row.
table Window | size: Size {
  word       | 4
  byte       | 1
}

data Anchor { window: Window, offset: Size, key: u32 }

// Returns, for each pattern, every offset at which it's in the image.
pub fn find_all(wanted: [[u8?]], image: [u8]) -> List<List<Size>> {
  claim result.size == wanted.size
  claim every i in 0..wanted.size {
    every start: Size { result[i].has(start) == appears(wanted[i], image, start) }
  }

  word_counts = Census.new(image, :word)
  byte_counts = Census.new(image, :byte)
  anchors = wanted.map(pattern => {
    word_counts.rarest_anchor(pattern)
      else byte_counts.rarest_anchor(pattern)
      else panic("a pattern that's searched for has an unpatched byte")
  })

  words = find_anchors(anchors, image, :word)
  bytes = find_anchors(anchors, image, :byte)
  var found = List<List<Size>>()
  for i, anchor in anchors {
    invariant found.size == i

    positions = match anchor.window {
      :word => words[anchor.key]
      :byte => bytes[anchor.key]
    }

    found.push(starts_near(wanted[i], image, anchor, positions))
  }

  found
}

spec fn is_anchor_of(anchor: Anchor, pattern: [u8?]) -> Bool {
  anchor.offset + anchor.window.size <= pattern.size
    and fixed_key_at(pattern, anchor.offset, anchor.window) == anchor.key
}

spec fn lists_key(positions: [Size], image: [u8], window: Window, key: u32) -> Bool {
  every at in 0..image.size - window.size + 1 {
    if key_at(image, at, window) == key { positions.has(at) }
  }
}

// Compares the pattern at each position of its anchor.
fn starts_near(pattern: [u8?], image: [u8], anchor: Anchor, positions: [Size]) -> List<Size> {
  proved require is_anchor_of(anchor, pattern)
  proved require lists_key(positions, image, anchor.window, anchor.key)
  claim every start: Size { result.has(start) == appears(pattern, image, start) }

  // No match is missed, since each one has the anchor's bytes in it.
  prove every start: Size {
    if appears(pattern, image, start) {
      key_at(image, start + anchor.offset, anchor.window) == anchor.key
    }
  }

  var starts = List<Size>()
  for i, at in positions {
    invariant every start: Size {
      starts.has(start)
        == (appears(pattern, image, start) and positions[..i].has(start + anchor.offset))
    }

    start = at - anchor.offset
    if patterns.matches(pattern, image, start) { starts.push(start) }
  }

  starts
}

// Returns the positions in the image of each key that an anchor with this window has.
fn find_anchors(anchors: [Anchor], image: [u8], window: Window) -> Map<u32, List<Size>> {
  claim every anchor in anchors {
    if anchor.window == window { result.has(anchor.key) }
  }

  claim every at in 0..image.size - window.size + 1 {
    if result.get(key_at(image, at, window)) is some(listed) { listed.has(at) }
  }

  var positions = Map<u32, List<Size>>()
  for anchor in anchors {
    if anchor.window == window { positions[anchor.key] = [] }
  }

  for at in 0..image.size - window.size + 1 {
    invariant every done in 0..at {
      if positions.get(key_at(image, done, window)) is some(listed) { listed.has(done) }
    }

    if edit positions.get(key_at(image, at, window)) is some(listed) { listed.push(at) }
  }

  positions
}

fn key_at(image: [u8], at: Size, window: Window) -> u32 {
  require at + window.size <= image.size

  match window {
    :word => word_key(image[at], image[at + 1], image[at + 2], image[at + 3])
    :byte => image[at]
  }
}

// Returns none if the window has a patched byte in it.
fn fixed_key_at(pattern: [u8?], at: Size, window: Window) -> u32? {
  require at + window.size <= pattern.size

  first = try pattern[at]
  match window {
    :word => word_key(first, try pattern[at + 1], try pattern[at + 2], try pattern[at + 3])
    :byte => u32(first)
  }
}

fn word_key(a: u32, b: u32, c: u32, d: u32) -> u32 { a | (b <<% 8) | (c <<% 16) | (d <<% 24) }

// Roughly how often each key is in the image. Keys share counters, which can only cost time.
type Census { window: Window, counts: List<Int> } where counts.size > 0

const image_bytes_per_counter = 64

fn Census.new(image: [u8], window: Window) -> Census {
  var counts = List.filled(256 + image.size / image_bytes_per_counter, 0)
  for at in 0..image.size - window.size + 1 {
    counts[counter_for(key_at(image, at, window), counts.size)] += 1
  }

  Census { window, counts }
}

fn counter_for(key: u32, counters: Size) -> Size { Int(key *% 0x9e3779b1) % counters }

fn Census.rarest_anchor(self, pattern: [u8?]) -> Anchor? {
  claim if result is some(anchor) { is_anchor_of(anchor, pattern) }

  var best: Anchor? = none, best_count = Int.max_value()
  for offset in 0..pattern.size - @window.size + 1 {
    key = fixed_key_at(pattern, offset, @window) else continue
    count = @counts[counter_for(key, @counts.size)]
    if count < best_count {
      best = Anchor { window: @window, offset, key }
      best_count = count
    }
  }

  best
}

// `?` is a patched byte.
fn pattern_of(text: Str) -> List<u8?> {
  text.bytes.map(byte => if byte == '?' { none } else { some(byte) })
}

fn starts_of(text: Str, image: Str) -> List<Size> {
  pattern = pattern_of(text)
  find_all([pattern[..]], image)[0]
}

test "matches are found at both ends of the image, and where they overlap" {
  expect starts_of("abcd", "abcd..abcd") == [0, 6]
  expect starts_of("aaaa", "aaaaaa") == [0, 1, 2]
  expect starts_of("abcd", each("", "abc", "abce")) == []
}

test "an anchor near an end of the image doesn't make a match that hangs over it" {
  expect starts_of("??abcd??", ".abcd..") == []
  expect starts_of("??abcd??", "..abcd.") == []
  expect starts_of("??abcd??", "..abcd..") == [0]
}

test "a pattern without four unpatched bytes in a row is found" {
  expect starts_of("a?b?c", "..a1b2c.a3b4d") == [2]
}

test "the search agrees with trying every offset" (shapes: List<List<Bool?>>, bits: List<Bool>) {
  image = bits.map(bit => u8(Int(bit)))
  searched = shapes.filter(shape => shape.any(bit => bit is not none))
  wanted = searched.map(shape => shape.map(cell => cell.map(bit => u8(Int(bit)))))
  found = find_all(wanted.map(pattern => pattern[..]), image)
  for i, shape in searched {
    var expected = List<Size>()
    for start in 0..bits.size - shape.size + 1 {
      var is_match = true
      for at, cell in shape {
        if cell == (not bits[start + at]) { is_match = false }
      }

      if is_match { expected.push(start) }
    }

    expect found[i] == expected
  }
}

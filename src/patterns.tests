fn sample() -> Pattern { with_holes("abcdef", [Span { start: 2, end: 4 }]) }

expect fixed_size(sample()) == 4

test "a changed byte is ignored only inside a patch" {
  changed = each(0..6)
  var image = copy "..abcdef".bytes
  image[2 + changed] = '!'
  expect matches(sample(), image, 2) == (changed == 2 or changed == 3)
}

test "a match lies wholly inside the image, holes and all" {
  pattern = with_holes("abc", [Span { start: 0, end: 1 }, Span { start: 2, end: 3 }])
  expect matches(pattern, "xbx", 0)
  expect not matches(pattern, "xb", 0)
  expect not matches(pattern, "bx", -1)
  expect not matches(pattern, "", each(0, Int.min_value(), Int.max_value()))
}

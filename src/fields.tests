import ./objects { Encoding }

test "each encoding leads back to the address that a linker stored" (
  caller: u8,
  callee: u8,
  addend: i8,
  base: u64,
) {
  for encoding in Encoding.all {
    field = Int(caller) + 1
    origin = if encoding.is_relative { -i128(field) } else { i128(base) }
    value = origin + callee + addend
    range = i128(1) << (8 * encoding.width)
    lowest = if encoding.is_relative { -range / 2 } else { 0 }
    if value < lowest or value >= lowest + range { continue }  // A linker would refuse it.

    var bytes = List.filled(300, u8(0xee))
    for i in 0..encoding.width { bytes[field + i] = u8.wrap(value >> (8 * i)) }
    call = Call { offset: 1, encoding, callee: 7, addend }
    expect destination(Image { bytes, base }, caller, call)
      == Placement { function: 7, start: callee }
  }
}

test "only rel16 reaches its callee by overflowing its field, and only in a 16-bit image" (
  caller: u16,
  callee: u16,
  addend: Int,
  base: u64,
) {
  smallest = max(Int(caller) + 8, Int(callee) + 1)
  for size in [smallest, max(smallest, 65_536), max(smallest, 65_537)] {
    var bytes = List.filled(size, u8(0xee))
    for encoding in Encoding.all {
      origin = if encoding.is_relative { -i128(caller) } else { i128(base) }
      value = origin + callee + addend
      range = i128(1) << (8 * encoding.width)
      lowest = if encoding.is_relative { -range / 2 } else { 0 }
      for i in 0..encoding.width { bytes[Int(caller) + i] = u8.wrap(value >> (8 * i)) }

      call = Call { offset: 0, encoding, callee: 7, addend }
      arrives = destination(Image { bytes, base }, caller, call)
        == Placement { function: 7, start: callee }
      expect arrives
        == (lowest <= value < lowest + range or (encoding is :rel16 and size <= 65_536))
    }
  }
}

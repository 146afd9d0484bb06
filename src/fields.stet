// Reads the field that a linker filled in for a call, to find where the call leads.
import ./images { Image, Placement }
import ./objects { Call, Release }

// An image that fits in this many bytes may be for a 16-bit processor, whose addresses wrap around.
const address_space_16 = 65_536

// The image offset that a call's field names, by the rule on Encoding.
pub spec fn named_offset(image: Image, caller_start: Int, call: Call) -> Int {
  field = caller_start + call.offset
  end = field + call.encoding.width
  if field < 0 or end > image.bytes.size { return -1 }
  if call.encoding.is_relative {
    named = signed_value(image.bytes[field..end]) + field - call.addend
    if call.encoding is :rel16 and image.bytes.size <= 65_536 {
      named.floor_mod(65_536)
    } else {
      named
    }
  } else {
    unsigned_value(image.bytes[field..end]) - image.base - call.addend
  }
}

spec fn unsigned_value(bytes: [u8]) -> Int {
  if bytes.size == 0 { 0 } else { bytes[0] + 256 * unsigned_value(bytes[1..]) }
}

spec fn signed_value(bytes: [u8]) -> Int {
  if bytes.size == 0 { return 0 }
  if bytes.size == 1 {
    return if bytes[0] >= 128 { bytes[0] - 256 } else { bytes[0] }
  }

  bytes[0] + 256 * signed_value(bytes[1..])
}

pub spec fn calls_of(release: Release, placement: Placement) -> [Call] {
  if placement.function < release.functions.size {
    release.functions[placement.function].calls
  } else {
    []
  }
}

pub spec fn leads_to(image: Image, caller: Placement, call: Call, callee: Placement) -> Bool {
  callee.function == call.callee
    and callee.start == named_offset(image, caller.start, call)
    and callee.start < image.bytes.size
}

// A linker for a 16-bit processor stores the low 16 bits of the distance. However far that is, the
// call leads to its function.
pub proof fn linked_rel16_call_arrives(image: Image, caller: Placement, call: Call, start: Size) {
  spec field = caller.start + call.offset

  require call.encoding is :rel16, image.bytes.size <= 65_536
  require start < image.bytes.size, field + 2 <= image.bytes.size
  require image.bytes[field] + 256 * image.bytes[field + 1]
    == (start + call.addend - field).floor_mod(65_536)

  claim leads_to(image, caller, call, Placement { function: call.callee, start })
}

// Undoes the linker's arithmetic. Returns none if the call leads outside the image.
pub fn destination(image: Image, caller_start: Size, call: Call) -> Placement? {
  claim (result is not none) == (0 <= named_offset(image, caller_start, call) < image.bytes.size)
  claim if result is some(callee) {
    callee.function == call.callee and callee.start == named_offset(image, caller_start, call)
  }

  field = caller_start + call.offset
  stored = read_field(image.bytes[field..field + call.encoding.width], call.encoding.is_relative)
  origin = if call.encoding.is_relative { i128(field) } else { -i128(image.base) }
  var start = origin + stored - call.addend
  if call.encoding is :rel16 and image.bytes.size <= address_space_16 {
    start = start.floor_mod(address_space_16)
  }

  if start < 0 or start >= image.bytes.size { return none }
  Placement { function: call.callee, start: Int(start) }
}

fn read_field(bytes: [u8], is_signed: Bool) -> i128 {
  require 1 <= bytes.size <= 8
  claim result == if is_signed { signed_value(bytes) } else { unsigned_value(bytes) }

  highest = bytes[bytes.size - 1]
  var value = if is_signed { i128(i8.wrap(highest)) } else { i128(highest) }
  for at in reverse 0..bytes.size - 1 {
    invariant value
      == if is_signed { signed_value(bytes[at..]) } else { unsigned_value(bytes[at..]) }

    value = value * 256 + bytes[at]
  }

  value
}

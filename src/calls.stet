// Checks that the functions of one release, as found in an image, call one another.
import ./objects { Call, Release }
import ./patterns { Span, appears }

// `base` is the address at which the first byte is loaded.
pub data Image { bytes: [u8], base: u64 }

// A release's function, by its index, at an offset in the image.
pub data Placement { function: Size, start: Size }

pub fn Placement.span(self, release: Release) -> Span {
  Span { start: @start, end: @start + release.functions[@function].pattern.size }
}

// Where a call leads, if that's not to its callee in good order. The numbers are image offsets.
pub type Fault = outside_image | other_bytes(Size) | broken_callee(Size)

pub data BrokenMatch { placement: Placement, call: Call, fault: Fault }

// Each match is either confirmed or broken. The helpers are the other functions that the confirmed
// ones lead to, which were too short to search for.
pub data Checked { confirmed: List<Placement>, helpers: List<Placement>, broken: List<BrokenMatch> }

pub fn check(release: Release, image: Image, matches: [Placement]) -> Checked {
  reached = follow_calls(release, image, matches)
  sound = drop_broken(release, image, reached)
  var confirmed = List<Placement>(), broken = List<BrokenMatch>()
  for placement in matches {
    if sound.has(placement) {
      confirmed.push(placement)
    } else {
      call = first_stray_call(release, image, placement, sound)
        else panic("a match is only dropped for one of its calls")
      broken.push(BrokenMatch { placement, call, fault: fault_of(release, image, placement, call) })
    }
  }

  helpers = follow_calls(release, image, confirmed).difference(Set.of(confirmed)).keys()
  Checked { confirmed, helpers, broken }
}

// Undoes the linker's arithmetic. Returns none if the call leads outside the image.
fn destination(image: Image, caller_start: Size, call: Call) -> Placement? {
  field = caller_start + call.offset
  stored = read_field(image.bytes[field..field + call.encoding.width], call.encoding.is_relative)
  origin = if call.encoding.is_relative { i128(field) } else { -i128(image.base) }
  start = origin + stored - call.addend
  if start < 0 or start >= image.bytes.size { return none }
  Placement { function: call.callee, start: Int(start) }
}

fn read_field(bytes: [u8], is_signed: Bool) -> i128 {
  require 1 <= bytes.size <= 8

  var value: i128 = if is_signed and bytes[bytes.size - 1] >= 0x80 { -1 } else { 0 }
  for byte in reverse bytes { value = value * 256 + byte }
  value
}

fn is_present(release: Release, image: Image, placement: Placement) -> Bool {
  patterns.matches(release.functions[placement.function].pattern, image.bytes, placement.start)
}

// Returns the matches, and each function whose bytes are where a chain of their calls leads.
fn follow_calls(release: Release, image: Image, matches: [Placement]) -> Set<Placement> {
  var reached = Set.of(matches), pending = copy matches
  while pending.pop() is some(caller) {
    for call in release.functions[caller.function].calls {
      callee = destination(image, caller.start, call) else continue
      if not reached.has(callee) and is_present(release, image, callee) {
        _ = reached.add(callee)
        pending.push(callee)
      }
    }
  }

  reached
}

// Drops the placements that have a stray call, then their callers, and so on. Working by
// elimination lets functions that call each other in a cycle stand together.
fn drop_broken(release: Release, image: Image, take sound: Set<Placement>) -> Set<Placement> {
  callers = callers_of(release, image, sound)
  var pending = sound.keys()
  while pending.pop() is some(placement) {
    if sound.has(placement) and first_stray_call(release, image, placement, sound) is not none {
      _ = sound.swap_remove(placement)
      if callers.get(placement) is some(affected) { pending.extend(affected) }
    }
  }

  sound
}

fn callers_of(
  release: Release,
  image: Image,
  placements: Set<Placement>,
) -> Map<Placement, List<Placement>> {
  var callers = Map<Placement, List<Placement>>()
  for caller in placements {
    for call in release.functions[caller.function].calls {
      callee = destination(image, caller.start, call) else continue
      callers.get_or_insert(callee, []).push(caller)
    }
  }

  callers
}

fn first_stray_call(
  release: Release,
  image: Image,
  caller: Placement,
  sound: Set<Placement>,
) -> Call? {
  for call in release.functions[caller.function].calls {
    callee = destination(image, caller.start, call) else return call
    if not sound.has(callee) { return call }
  }

  none
}

fn fault_of(release: Release, image: Image, caller: Placement, call: Call) -> Fault {
  callee = destination(image, caller.start, call) else return :outside_image
  if is_present(release, image, callee) {
    :broken_callee(callee.start)
  } else {
    :other_bytes(callee.start)
  }
}

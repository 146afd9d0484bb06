// What a candidate release holds, and how its calls are filled in by a linker.
import ./patterns { Pattern }

pub type Width = Int where 1 <= it <= 8

// How a call's address is stored, always with the low byte first. An absolute field holds
// `callee + addend`, and a relative one holds `callee + addend - field`, as a signed number.
// In an image of at most 65,536 bytes, rel16 holds that modulo 65,536.
pub table Encoding | width: Width | is_relative: Bool {
  rel8             | 1            | true
  rel16            | 2            | true
  rel32            | 4            | true
  abs16            | 2            | false
  abs32            | 4            | false
  abs64            | 8            | false
}

// `offset` is where the field starts in the caller. `callee` is an index into the release's
// functions.
pub data Call { offset: Size, encoding: Encoding, callee: Size, addend: Int }

pub data Function { name: Text, pattern: Pattern, calls: List<Call> }
  where pattern.size > 0, calls.all(call => call.offset + call.encoding.width <= pattern.size)

pub data Release { library: Text, version: Text, functions: List<Function> }
  where functions.all(function => function.calls.all(call => call.callee < functions.size))

pub fn Release.title(self) -> Text { "{@library} {@version}" }

// `only` is the one library that was asked about, or none for all of them.
pub fn Release.is_asked_about(self, only: Str?) -> Bool { only is none or only == @library[..] }

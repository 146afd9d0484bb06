// The made-up code, candidates and images that several files of scenes share.
import codec

// Stands for a function's unpatched bytes, as in "<open-open-op>".
pub fn code(name: Str, size: Size) -> Text { "<{"{name}-".repeat(size)[..size - 2]}>" }

pub const app = code("app", 16)
pub const checksum = code("checksum", 32)
pub const close = code("close", 32)
pub const crc = code("crc", 32)
pub const free = code("free", 40)
pub const lock = code("lock", 40)
pub const log_put = code("put", 40)
pub const open = code("open", 48)
pub const pack = code("pack", 48)
pub const sha = code("sha", 32)
pub const modified_free = "<free-free-free-free!free-free-free-fre>"

// Writes a function that has those bytes, and then a one-byte call to each callee.
pub fn function(name: Str, bytes: Str, callees: [Str] = [], addend: Int? = none) -> Text {
  ending = if addend is some(number) { " {number}" } else { "" }
  var text = "function {name}\nbytes {codec.hex(bytes)}\n"
  for i, callee in callees {
    text.add("bytes 00\ncall {bytes.size + i} rel8 {callee}{ending}\n")
  }

  text
}

// A program with zpack 1.1 or 1.2, and with ringlog 2.0, which has some of hash's code.
pub const pump = "{app}{pack}{checksum}{app}{log_put}{sha}"

pub fn zpack(unpack: Str) -> Text {
  function("pack", pack) + function("checksum", checksum) + function("unpack", code(unpack, 32))
}

pub fn ringlog() -> Text { function("put", log_put) + function("sha", sha) }

// zpack2's name begins with zpack's.
pub fn pump_candidates() -> List<(Str, Text)> {
  [
    ("zpack 0.9", function("squeeze", code("squeeze", 32))),
    ("zpack 1.0", function("pack", code("oldpack", 48)) + function("checksum", checksum)),
    ("zpack 1.1", zpack("unpack")),
    ("zpack 1.2", zpack("newunpack")),
    ("ringlog 2.0", ringlog()),
    ("ringlog 3.0", function("put", code("newput", 40))),
    ("hash 1", function("sha", sha) + function("md5", code("md5", 32))),
    ("hash 2", function("sha", code("newsha", 32))),
    ("tiny 1", function("nop", code("nop", 8))),
    ("zpack2 1", function("more", code("more", 32))),
  ]
}

// Writes small candidates for tests.
import codec

// The lines that a candidate begins with. A title is a library and a release, as in "zpack 1.1".
pub fn header(title: Str) -> Text {
  (library, some(version)) = title.cut(' ') else panic("no version")
  "lobj 1\nlibrary {library}\nrelease {version}\n"
}

pub fn file(title: Str, functions: Str) -> Text { "{header(title)}{functions}end\n" }

// Each function is written as `name=code`, with letters for machine code. `?` is a patched byte,
// and `>` and a one-letter name is a call, which is one byte that holds the distance to the callee.
pub fn candidate(title: Str, functions: Str) -> Text {
  var text = ""
  for function in functions.words() {
    (name, some(code)) = function.cut('=') else panic("no code")
    text.add("function {name}\n")
    var at = 0, offset = 0
    while at < code.size {
      text.add("bytes {codec.hex([code[at]])}\n")
      if code[at] == '?' { text.add("patch {offset} 1\n") }
      if code[at] == '>' {
        at += 1
        text.add("call {offset} rel8 {Char(code[at])}\n")
      }

      at += 1
      offset += 1
    }
  }

  file(title, text)
}

// Writes small candidates for tests, with letters for machine code.
import codec

// Each function is written as `name=code`. In the code, `?` is a patched byte, and `>` and a
// one-letter name is a call, which is one byte that holds the distance to the callee.
pub fn candidate(title: Str, functions: Str) -> Text {
  (library, version) = title.cut(' ')
  var file = "lobj 1\nlibrary {library}\nrelease {version else panic("no version")}\n"
  for function in functions.words() {
    (name, some(code)) = function.cut('=') else panic("no code")
    file.add("function {name}\n")
    var at = 0, offset = 0
    while at < code.size {
      file.add("bytes {codec.hex([code[at]])}\n")
      if code[at] == '?' { file.add("patch {offset} 1\n") }
      if code[at] == '>' {
        at += 1
        file.add("call {offset} rel8 {Char(code[at])}\n")
      }

      at += 1
      offset += 1
    }
  }

  file + "end\n"
}

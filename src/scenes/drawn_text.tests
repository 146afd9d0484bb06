// The comments, spaces and names that the scenes draw.

// A comment needn't be UTF-8.
pub data Comment { bytes: List<u8> }

pub fn Comment.written(self) -> List<u8> { concat(["#", @bytes.filter(byte => byte != '\n')]) }

pub table Space | char: Str {
  space         | " "
  tab           | "\t"
  line_end      | "\r"
  form_feed     | "\u{c}"
}

// A name is any printable word that doesn't begin with #.
pub type Letter = hash | slash | no_break_space | other(Char)

pub fn drawn_name(letters: [Letter]) -> Text {
  var name = ""
  for letter in letters {
    char = match letter {
      :hash => '#'
      :slash => '/'
      :no_break_space => '\u{a0}'
      :other(drawn) => drawn
    }

    if char == ' ' or char.is_unsafe_to_print() { continue }
    if name.is_empty() and char == '#' { name.push('n') }
    name.push_char(char)
  }

  if name.is_empty() { "n" } else { name }
}

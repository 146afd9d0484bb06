// A name is read and reported whole, and a comment is never a part of it.
import codec
import server/scenarios { CommandResult, run_command, write_file }
import ../samples
import ./commands { fit, refusal, search, with_examples }
import ./drawn_text { Comment, Letter, Space, drawn_name }
import ./programs { close, code, free, function, lock }

test "a name keeps its #, and a call to it keeps its addend" with scenarios {
  run = code("open", 32)
  candidate = "# a comment\nfunction run\nbytes {codec.hex(run)} 00\t#field\n"
    + "call 32 rel8 run\{lambda#1} 64  # a comment\n"
    + function("run\{lambda#1}", free)
    + function("run\{lambda#2}", lock)
  candidates = [("c#pack 1.1#rc2", candidate), ("c#pack 1.1", function("run", close))]
  expect search("{run}A{free}", candidates) == fit("""
    c#pack 1.1#rc2: identified
      0x0000..0x0021  run            only in this release
      0x0021..0x0049  run\{lambda#1}  only in this release

    Not found
      c#pack 1.1
    """)
}

test "a # that touches the bytes before it is bad hex" with scenarios {
  with_examples(() => {
    write_file("image", free)
    write_file("db-1.lobj", samples.file("db 1", "function free\nbytes {codec.hex(free)}#free\n"))
    expect run_command("image db-1.lobj") == refusal("db-1.lobj:5: expected pairs of hex digits")
  })
}

test "a release isn't reported as one whose name it begins with" with scenarios {
  expect search(free, [("db 1.1#rc2", function("free", free))]) == fit("""
    db 1.1#rc2: identified
      0x0000..0x0028  free  only in this release
    """)
}

test "every name is reported whole, whatever comment follows it" (
  names: [List<Letter>; 3],
  comment: (Space, Comment)?,
) with scenarios {
  [library, release, name] = names.map(letters => drawn_name(letters)) else panic("three names")
  shared = "function b{name}\nbytes {codec.hex(free)}"
  own = "function a{name}\nbytes {codec.hex(close)} 00\ncall 32 rel8 b{name} 64"
  ending = if comment is some((gap, text)) {
    concat([gap.char, text.written(), "\n"])
  } else {
    concat(["\n"])
  }

  expected = """
    Searched 73 bytes, loaded at 0x0, for 2 releases. Ranges are offsets in the image.

    {library} {release}: identified
      0x0000..0x0021  a{name}  only in this release
      0x0021..0x0049  b{name}  also in {library} {release}+

    Ruled out
      {library} {release}+: {library} {release} explains the same bytes, and also a{name} at 0x0000..0x0021

    """
  with_examples(() => {
    write_file("image", "{close}A{free}")
    for (file, version, functions) in [("new", "", "{own}\n{shared}"), ("old", "+", "{shared}")] {
      lines = samples.file("{library} {release}{version}", "{functions}\n")
      write_file(file, lines.bytes.replace("\n", ending))
    }

    expect run_command("image new old") == CommandResult { stdout: expected }
  })
}

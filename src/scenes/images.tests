// Which files are refused as the image.
import server/scenarios { CommandResult, run_command, write_file }
import ../samples
import ./commands { forgotten_image, refusal, with_examples }
import ./drawn_text { Comment, Space }
import ./programs { free, function, lock }

// The start of a file, up to the end of its first line that isn't blank or a comment.
data Opening {
  has_byte_order_mark: Bool,
  skipped: List<(List<Blank>, Comment?)>,
  first_line: FirstLine,
  spaces: [List<Space>; 3],
  comment: Comment?,
}

type Blank = ascii(Space) | no_break | zero_width

table FirstLine | words: Str {
  header        | "lobj 1"
  no_version    | "lobj"
  other_version | "lobj 10"
  extra_word    | "lobj 1 1"
  one_word      | "lobj1"
  capitals      | "LOBJ 1"
  after_code    | "\u{0}lobj 1"
  second_line   | "code\nlobj 1"
}

fn Opening.written(self) -> List<u8> {
  var file = concat([if @has_byte_order_mark { "\u{feff}" } else { "" }])
  for (blanks, comment) in @skipped {
    for blank in blanks {
      file.extend(match blank {
        :ascii(kind) => kind.char
        :no_break => "\u{a0}"
        :zero_width => "\u{200b}"
      })
    }

    if comment is some(text) { file.append(text.written()) }
    file.push('\n')
  }

  spaces = @spaces.map(run => run.map(kind => kind.char).join(""))
  file.extend("{spaces[0]}{@first_line.words.replace(" ", " {spaces[1]}")}{spaces[2]}")
  if @comment is some(text) { file.append(concat([" ", text.written()])) }
  file
}

test "an empty image is refused, whatever is asked" with scenarios {
  options = each("", "--list", "--only zpack", "--declared nothing.csv")
  with_examples(() => {
    write_file("pump.bin", "")
    write_file("nothing.csv", "library,release\n")
    expect run_command("pump.bin zpack-1.0.lobj {options}")
      == refusal("the image pump.bin is empty")
  })
}

test "an image of one byte is searched, and holds nothing" with scenarios {
  with_examples(() => {
    write_file("blank", "\n")
    expect run_command("blank zpack-1.0.lobj") == CommandResult {
      exit_code: 1,
      stdout: "Searched 1 byte, loaded at 0x0, for 1 release. Ranges are offsets in the image.\n\n"
        + "No release fits.\n\nNot found\n  zpack 1.0\n",
    }
  })
}

test "a candidate in place of the image is refused, even if it's cut short" with scenarios {
  first = each(
    samples.file("db 1", function("free", free)),
    "\u{feff}# from the vendor\r\n\r\n  lobj 1  # format\r\nlibrary db\r\nrel",
  )
  with_examples(() => {
    write_file("db-1.lobj", first)
    write_file("db-2.lobj", samples.file("db 2", function("lock", lock)))
    expect run_command("db-1.lobj db-2.lobj") == forgotten_image("db-1.lobj")
    expect run_command("db-1.lobj pump.bin") == forgotten_image("db-1.lobj")
  })
}

test "an image is searched even if it's named .lobj, or has `lobj 1` further on" with scenarios {
  expected = """
    Searched 59 bytes, loaded at 0x0, for 1 release. Ranges are offsets in the image.

    db 1: identified
      0x0000..0x0028  free  only in this release

    """
  with_examples(() => {
    write_file("pump.lobj", "{free}\nlobj 1\nlibrary db\n")
    write_file("db-1.lobj", samples.file("db 1", function("free", free)))
    expect run_command("pump.lobj db-1.lobj") == CommandResult { stdout: expected }
  })
}

test "a file is refused as the image exactly when a candidate can begin as it does" (
  drawn: Opening,
  rest: List<u8>?,
) with scenarios {
  with_examples(() => {
    for first_line in [FirstLine.header, drawn.first_line] {
      opening = Opening { ..drawn, first_line }.written()
      write_file("candidate", concat([opening, "\nlibrary x\nrelease 1\nend\n"]))
      expect run_command("pump.bin candidate").exit_code
        == if first_line is :header { 1 } else { 2 }

      write_file(
        "image",
        if rest is some(bytes) { concat([opening, "\n", bytes]) } else { opening },
      )
      result = run_command("image zpack-1.1.lobj")
      if first_line is :header {
        expect result == forgotten_image("image")
      } else {
        expect result.exit_code == 1 and result.stdout.starts_with("Searched ")
      }
    }
  })
}

// Where absolute calls and rel16 calls lead.
import server/scenarios { CommandResult, run_command, write_file }
import ../samples
import ./commands { fit, no_fit, run_on, search, with_examples }
import ./programs { close, code, free, function, lock, modified_free }

// A library for a 16-bit processor. open calls lock, and close calls free.
fn rtos() -> Text {
  function("free", free)
    + function("open", code("open", 32))
    + "bytes 0000\ncall 32 rel16 lock 0\n"
    + function("close", close)
    + "bytes 0000\ncall 32 rel16 free 0\n"
    + function("lock", lock)
}

// Both calls reach over 32 KB, one forwards and one backwards. They hold 0x90c2 and 0x7a7a.
fn rtos_image(size: Size) -> Text {
  calls = "{free}{code("open", 32)}\u{90}{".".repeat(34_076)}{close}zz{".".repeat(2946)}{lock}"
  calls + ".".repeat(size - calls.size)
}

test "absolute calls are read against --base" with scenarios {
  spin = code("spin", 32)
  functions = function("spin", spin) + "bytes 0000\ncall 32 abs16 spin\n"
  with_examples(() => {
    write_file("rom.lobj", samples.file("rom 1", functions))
    write_file("rom", concat([[0xff], spin, [0x01, 0x80]]))
    expect run_command("rom rom.lobj --base {each("0x8000", "32768")}").stdout
      .ends_with("rom 1: identified\n  0x0001..0x0023  spin  only in this release\n")
    without_base = run_command("rom rom.lobj")
    expect without_base.exit_code == 1
    expect without_base.stdout.ends_with("leads outside the image (is --base right?)\n")
  })
}

test "abs32 and abs64 calls reach a short function, with --base and an addend" with scenarios {
  (put, get, stub) = (code("put", 32), code("get", 32), code("lock", 12))
  library = function("put", put)
    + "bytes 00000000\ncall 32 abs32 lock\n"
    + function("get", get)
    + "bytes 0000000000000000\ncall 32 abs64 lock 2\n"
    + function("lock", stub)
  image = "{put}\u{5c}{"\u{0}".repeat(3)}{get}\u{5e}{"\u{0}".repeat(7)}{stub}"
  expected = """
    Searched 88 bytes, loaded at 0x10, for 1 release. Ranges are offsets in the image.

    ringlog 2.0: identified
      0x0000..0x0024  put   only in this release
      0x0024..0x004c  get   only in this release
      0x004c..0x0058  lock  called, but too short to count

    """
  expect run_on(image, [("ringlog 2.0", library)], "--base 16")
    == CommandResult { stdout: expected }
}

test "a rel16 call wraps around in an image of 65,536 bytes" with scenarios {
  expect search(rtos_image(65_536), [("rtos 1", rtos())], each("", "--base 0x4000")) == fit("""
    rtos 1: identified
      0x0000..0x0028  free   only in this release
      0x0028..0x004a  open   only in this release
      0x8566..0x8588  close  only in this release
      0x910a..0x9132  lock   only in this release
    """)
}

test "a rel16 call doesn't wrap around in a larger image" with scenarios {
  expect search(rtos_image(65_537), [("rtos 1", rtos())]) == no_fit("""
    rtos 1: doubtful (some calls don't fit, as with a modified release or unrelated code)
      0x0000..0x0028  free   only in this release
      0x0028..0x004a  open   CONFLICT: its call to lock leads outside the image
      0x8566..0x8588  close  look-alike: its call to free leads to other code at 0x10000
      0x910a..0x9132  lock   only in this release
    """)
}

test "a rel16 call can still lead past the end of a small image" with scenarios {
  expect search("{free}{close}zz", [("rtos 1", rtos())]) == no_fit("""
    rtos 1: doubtful (some calls don't fit, as with a modified release or unrelated code)
      0x0000..0x0028  free   only in this release
      0x0028..0x004a  close  CONFLICT: its call to free leads outside the image
    """)
}

test "a wrapped call to other code makes a look-alike, whose row has the wrapped offset"
    with scenarios {
  image = rtos_image(65_536).replace(lock, modified_free)
  expect search(image, [("rtos 1", rtos())]) == fit("""
    rtos 1: identified
      0x0000..0x0028  free   only in this release
      0x0028..0x004a  open   look-alike: its call to lock leads to other code at 0x910a
      0x8566..0x8588  close  only in this release
    """)
}

test "a wrapped call reaches a function that's too short to be searched for" with scenarios {
  stub = code("lock", 8)
  library = rtos().replace(function("lock", lock), function("lock", stub))
  expect search(rtos_image(65_536).replace(lock, stub), [("rtos 1", library)]) == fit("""
    rtos 1: identified
      0x0000..0x0028  free   only in this release
      0x0028..0x004a  open   only in this release
      0x8566..0x8588  close  only in this release
      0x910a..0x9112  lock   called, but too short to count
    """)
}

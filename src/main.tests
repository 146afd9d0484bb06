// These tests run the real main on a simulated machine.
import server/scenarios { CommandResult, run_command, start_command, write_file }

const examples = embed "../examples/"

fn with_examples(scene: fn()) {
  scenarios.run(main, autostart: false, () => {
    for (name, bytes) in examples { write_file(name, bytes) }
    scene()
  })
}

fn refusal(message: Str) -> CommandResult {
  CommandResult { exit_code: 2, stderr: "libid: {message}\n" }
}

test "the README's example, whatever the order of the candidates" with scenarios {
  candidates = each(
    "ringlog-2.0.lobj ringlog-3.0.lobj zpack-1.0.lobj zpack-1.1.lobj zpack-1.2.lobj",
    "zpack-1.2.lobj ringlog-3.0.lobj zpack-1.1.lobj ringlog-2.0.lobj zpack-1.0.lobj",
  )
  expected = """
    Searched 112 bytes, loaded at 0x0, for 5 releases. Ranges are offsets in the image.

    ringlog 2.0: identified
      0x0050..0x005f  log_put  only in this release

    zpack 1.1 or 1.2: ambiguous (the surviving functions don't single out one release)
      0x0010..0x0028  pack      only in these releases
      0x0030..0x0045  checksum  also in zpack 1.0

    Ruled out
      zpack 1.0: zpack 1.1 explains the same bytes, and also pack at 0x0010..0x0028

    Not found
      ringlog 3.0

    """
  with_examples(() => {
    expect run_command("pump.bin {candidates}") == CommandResult { stdout: expected }
  })
}

test "an empty image holds nothing" with scenarios {
  with_examples(() => {
    write_file("empty", "")
    expect run_command("empty zpack-1.0.lobj") == CommandResult {
      exit_code: 1,
      stdout: "Searched 0 bytes, loaded at 0x0, for 1 release. Ranges are offsets in the image.\n\n"
        + "No release fits.\n\nNot found\n  zpack 1.0\n",
    }
  })
}

test "--min-bytes sets how short a function may be" with scenarios {
  with_examples(() => {
    expect run_command("pump.bin ringlog-2.0.lobj --min-bytes 15").exit_code == 0
    too_short = run_command("pump.bin ringlog-2.0.lobj --min-bytes 16")
    expect too_short.exit_code == 1
    expect too_short.stdout.ends_with("has 16 or more unpatched bytes\n  ringlog 2.0\n")
  })
}

test "absolute calls are read against --base" with scenarios {
  with_examples(() => {
    write_file(
      "rom.lobj",
      "lobj 1\nlibrary rom\nrelease 1\nfunction spin\nbytes 0102030405060708090a0b0c 0000\n"
        + "call 12 abs16 spin\nend\n",
    )
    write_file("rom", [0xff, 1, 2, 3, 4, 5, 6, 7, 8, 9, 10, 11, 12, 0x01, 0x80])
    expect run_command("rom rom.lobj --base {each("0x8000", "32768")}").stdout
      .ends_with("rom 1: identified\n  0x0001..0x000f  spin  only in this release\n")
    without_base = run_command("rom rom.lobj")
    expect without_base.exit_code == 1
    expect without_base.stdout.ends_with("leads outside the image (is --base right?)\n")
  })
}

test "one bad file stops the run before anything is reported" with scenarios {
  with_examples(() => {
    write_file("cut.lobj", "lobj 1\nlibrary cut\nrelease 1\n")
    expect run_command("pump.bin zpack-1.1.lobj cut.lobj")
      == refusal("cut.lobj:3: no `end` follows, so the file may have been cut short")
    expect run_command("pump.bin zpack-1.1.lobj gone")
      == refusal("\"gone\": no such file or folder")
    expect run_command("gone zpack-1.1.lobj") == refusal("\"gone\": no such file or folder")
    expect run_command("pump.bin zpack-1.1.lobj zpack-1.1.lobj")
      == refusal("zpack-1.1.lobj and zpack-1.1.lobj both say that they are zpack 1.1")
  })
}

test "a wrong command line is refused" with scenarios {
  arguments = each("", "zpack-1.1.lobj --min-bytes 0", "zpack-1.1.lobj --base 8000h")
  with_examples(() => {
    result = run_command("pump.bin {arguments}")
    expect result.exit_code == 2 and result.stdout.is_empty()
  })
}

test "a report that can't be written isn't a success" with scenarios {
  with_examples(() => {
    process = start_command("pump.bin zpack-1.1.lobj")
    process.close_output()
    expect process.wait_for_exit(1m) == 3
  })
}

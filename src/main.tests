// These tests run the real main on a simulated machine. So do those in scenes/, where each file has
// one subject.
import server/scenarios { CommandResult, run_command, start_command, write_file }
import ./samples
import ./scenes/commands { refusal, with_examples }

test "the README's example, whatever the order of the candidates" with scenarios {
  candidates = each(
    "ringlog-2.0.lobj ringlog-3.0.lobj zpack-1.0.lobj zpack-1.1.lobj zpack-1.2.lobj",
    "zpack-1.2.lobj ringlog-3.0.lobj zpack-1.1.lobj ringlog-2.0.lobj zpack-1.0.lobj",
  )
  expected = """
    Searched 160 bytes, loaded at 0x0, for 5 releases. Ranges are offsets in the image.

    ringlog 2.0: identified
      0x0060..0x0083  log_put  only in this release

    zpack 1.1 or 1.2: ambiguous (the surviving functions don't single out one release)
      0x0010..0x003c  pack      only in these releases
      0x0040..0x0060  checksum  also in zpack 1.0

    Ruled out
      zpack 1.0: zpack 1.1 explains the same bytes, and also pack at 0x0010..0x003c

    Not found
      ringlog 3.0

    """
  with_examples(() => {
    expect run_command("pump.bin {candidates}") == CommandResult { stdout: expected }
  })
}

test "one bad file stops the run before anything is reported" with scenarios {
  with_examples(() => {
    write_file("cut.lobj", samples.header("cut 1"))
    expect run_command("pump.bin zpack-1.1.lobj cut.lobj")
      == refusal("cut.lobj:3: no `end` follows, so the file may have been cut short")
    expect run_command("pump.bin zpack-1.1.lobj gone")
      == refusal("\"gone\": no such file or folder")
    expect run_command("gone zpack-1.1.lobj") == refusal("\"gone\": no such file or folder")
    expect run_command("pump.bin zpack-1.1.lobj zpack-1.1.lobj")
      == refusal("zpack-1.1.lobj and zpack-1.1.lobj both say that they are zpack 1.1")
  })
}

test "a wrong command line is refused" with scenarios {
  arguments = each("", "zpack-1.1.lobj --min-bytes 0", "zpack-1.1.lobj --base 8000h")
  with_examples(() => {
    result = run_command("pump.bin {arguments}")
    expect result.exit_code == 2 and result.stdout.is_empty()
  })
}

test "a report that can't be written isn't a success" with scenarios {
  with_examples(() => {
    process = start_command("pump.bin zpack-1.1.lobj")
    process.close_output()
    expect process.wait_for_exit(1m) == 3
  })
}

test "a list or a check that can't be written isn't a success" with scenarios {
  with_examples(() => {
    write_file("filed.csv", "library,release\nzpack,1.1\n")
    process = start_command("pump.bin zpack-1.1.lobj {each("--list", "--declared filed.csv")}")
    process.close_output()
    expect process.wait_for_exit(1m) == 3
  })
}

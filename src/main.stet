// libid IMAGE CANDIDATE...
//
// Reads the files and prints the report or the list. No other module uses a port.
import cli
import io
import system
import ./calls { Image }
import ./check
import ./filing { Name }
import ./list
import ./lobj
import ./objects { Release }
import ./report { Warnings }
import ./survey { MinBytes }

// Lists the library releases whose functions are in a linked image.
data Options {
  image: cli.File,                       // the finished binary
  candidates: Candidates,                // a .lobj file for each release to look for
  base: Address = Address { value: 0 },  // the address at which the image's first byte is loaded
  min_bytes: MinBytes = 32,              // the unpatched bytes that a function needs to be evidence
  list: Bool,                            // print the listed releases as CSV, in place of the report
  declared: cli.File?,                   // check this filed list against the image (implies --list)
  only: Text?,                           // show just this library's releases
}
  where only is none or declared is none,
    "--only can't be used with --declared, which checks the whole product"

Options is cli.Cli {
  image as "IMAGE",
  candidates as "CANDIDATE",
  base as "--base ADDRESS",
  min_bytes as "--min-bytes N",
  declared as "--declared FILE",
  only as "--only LIBRARY"
}

type Candidates = List<cli.File> where it.size > 0

data Address { value: u64 }

Address is Shown {
  fn text(self) -> Text { "0x{@value.hex(1)}" }
}

Address is FromText {
  misfit = "must be an address, such as 4096 or 0x1000"
  fn read(text: Str) -> Address? { Address { value: try lobj.parse_number(text) } }
}

data BadInput { message: Text }

// What to print. It's a success if a release fits, or with --declared, if the check passes.
data Answer { text: Text, is_success: Bool, warnings: Warnings = Map() }

// Returns the releases in order, so that the report doesn't depend on the order of the arguments.
fn read_candidates(files: [cli.File]) -> List<Release> {
  // A file that can't be read or parsed never just makes the list shorter.
  claim if succeeds {
    result.size == files.size and io.read never failed and lobj.parse never failed
  }

  var releases = List<Release>(), sources = Map<Text, Text>()
  for file in files {
    release = lobj.parse(io.read(file.path())) catch lobj.Error(e) {
      fail BadInput { message: "{file.text()}:{e.line}: {e.message}" }
    }

    title = release.title()
    if sources.get(title) is some(earlier) {
      fail BadInput { message: "{earlier} and {file.text()} both say that they are {title}" }
    }

    sources[title] = file.text()
    releases.push(release)
  }

  releases.sort_by(release => (release.library[..], release.version[..]))
  releases
}

fn read_declared(file: cli.File) -> Set<Name> {
  filing.parse(io.read(file.path())) catch filing.Error(e) {
    fail BadInput { message: "{file.text()}:{e.line}: {e.message}" }
  }
}

fn examine(options: Options) -> Answer {
  claim if succeeds and options.declared is none and not options.list {
    any report.identify(releases, image, min_bytes, only) returned found {
      releases.size == options.candidates.size
        and image.base == options.base.value
        and min_bytes == options.min_bytes
        and only == options.only
        and result.is_success == found.has_fit
        and result.warnings.size == 0
        and result.text.ends_with(found.text)
    }
  }

  claim if succeeds and options.declared is none and options.list {
    any list.write(releases, image, min_bytes, only) returned found {
      releases.size == options.candidates.size
        and image.base == options.base.value
        and min_bytes == options.min_bytes
        and only == options.only
        and result
          == Answer { text: found.text, is_success: found.has_fit, warnings: found.warnings }
    }
  }

  claim if succeeds and options.declared is not none {
    any check.write(releases, image, min_bytes, declared) returned checked {
      releases.size == options.candidates.size
        and image.base == options.base.value
        and min_bytes == options.min_bytes
        and (any filing.parse(_) returned names { names == declared })
        and result
          == Answer { text: checked.text, is_success: checked.passes, warnings: checked.warnings }
    }
  }

  // A typing mistake never reads as "not in this product".
  claim if succeeds and options.only is some(name) {
    any read_candidates(_) returned releases {
      any release in releases { release.library == name }
    }
  }

  // A candidate is never searched in place of the image.
  claim before survey.Survey.new(_, image, _) {
    any lobj.begins_as_candidate(file) returned false { file == image.bytes }
  }

  // An empty image, as a failed copy leaves, never reads as "no outside code".
  claim before survey.Survey.new(_, image, _) { image.bytes.size > 0 }

  bytes = io.read(options.image.path())
  if bytes.is_empty() {
    fail BadInput { message: "the image {options.image.text()} is empty" }
  }

  if lobj.begins_as_candidate(bytes) {
    fail BadInput { message: "{options.image.text()} is a candidate, but the image comes first" }
  }

  releases = read_candidates(options.candidates)
  loaded = Image { bytes, base: options.base.value }
  if options.declared is some(file) {
    checked = check.write(releases, loaded, options.min_bytes, read_declared(file))
    return Answer { text: checked.text, is_success: checked.passes, warnings: checked.warnings }
  }

  if options.only is some(name) and not releases.any(release => release.library == name) {
    fail BadInput { message: "no candidate has the library \"{name}\"" }
  }

  if options.list {
    listed = list.write(releases, loaded, options.min_bytes, options.only)
    return Answer { text: listed.text, is_success: listed.has_fit, warnings: listed.warnings }
  }

  found = report.identify(releases, loaded, options.min_bytes, options.only)
  count = releases.count(release => release.is_asked_about(options.only))
  heading = "Searched {bytes.size.with_noun("byte", "bytes")}, loaded at {options.base}, for "
    + "{count.with_noun("release", "releases")}{report.of_library(options.only)}. "
    + "Ranges are offsets in the image.\n\n"
  Answer { text: heading + found.text, is_success: found.has_fit }
}

fn main() -> u8 {
  // Nothing is reported after a bad file.
  claim before io.write_stdout(text) {
    io.read never failed
      and lobj.parse never failed
      and filing.parse never failed
      and last examine returned found
      and text == found.text.bytes
  }

  // A list is never printed without its warnings.
  claim before io.write_stdout(_) {
    last examine returned found and io.print_error.calls.size == found.warnings.size
  }

  // Once the arguments are accepted, the exit code is as README.md says.
  claim after cli.read<Options>(_, _, _, _, _) returned _ { examine called }
  claim after examine(_) returned _ { io.write_stdout called }
  claim if examine failed _ { result == 2 }
  claim if io.write_stdout failed _ { result == 3 }
  claim (not io.write_stdout returned _)
    or (last examine returned found and result == if found.is_success { 0 } else { 1 })

  options = cli.read<Options>("libid") catch e { return cli.report(e) }
  found = examine(options) catch e {
    return match e {
      io.Error(problem) => io.report(2, "libid: {problem}")
      BadInput(bad) => io.report(2, "libid: {system.unquoted_line(bad.message)}")
    }
  }

  // A warning that can't be written changes neither the list nor the exit code.
  for _, line in found.warnings { io.print_error("libid: warning: not listed: {line}") }

  io.write_stdout(found.text) catch e {
    return io.report(3, "libid: the report is incomplete: {e}")
  }

  if found.is_success { 0 } else { 1 }
}

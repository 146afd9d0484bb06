// libid IMAGE CANDIDATE...
//
// Reads the files and prints the answer. No other module uses a port.
import cli
import io
import system
import ./answers { Answer, Question }
import ./filing { Name }
import ./images { Image }
import ./lobj
import ./objects { Release }
import ./survey { MinBytes }

// Lists the library releases whose functions are in a linked image.
data Options {
  image: cli.File,                       // the finished binary
  candidates: Candidates,                // a .lobj file for each release to look for
  base: Address = Address { value: 0 },  // the address at which the image's first byte is loaded
  min_bytes: MinBytes = 32,              // the unpatched bytes that a function needs to be evidence
  list: Bool,                            // print the listed releases as CSV, in place of the report
  declared: cli.File?,                   // check this filed list against the image (implies --list)
  only: Text?,                           // show just this library's releases
}
  where only is none or declared is none,
    "--only can't be used with --declared, which checks the whole product"

Options is cli.Cli {
  image as "IMAGE",
  candidates as "CANDIDATE",
  base as "--base ADDRESS",
  min_bytes as "--min-bytes N",
  declared as "--declared FILE",
  only as "--only LIBRARY"
}

type Candidates = List<cli.File> where it.size > 0

data Address { value: u64 }

Address is Shown {
  fn text(self) -> Text { "0x{@value.hex(1)}" }
}

Address is FromText {
  misfit = "must be an address, such as 4096 or 0x1000"
  fn read(text: Str) -> Address? { Address { value: try lobj.parse_number(text) } }
}

data BadInput { message: Text }

fn read_image(file: cli.File) -> List<u8> {
  bytes = io.read(file.path())
  if bytes.is_empty() {
    fail BadInput { message: "the image {file.text()} is empty" }
  }

  if lobj.begins_as_candidate(bytes) {
    fail BadInput { message: "{file.text()} is a candidate, but the image comes first" }
  }

  bytes
}

// Returns the releases in order, so that the report doesn't depend on the order of the arguments.
fn read_candidates(files: [cli.File]) -> List<Release> {
  // A file that can't be read or parsed never just makes the list shorter.
  claim if succeeds {
    result.size == files.size and io.read never failed and lobj.parse never failed
  }

  var releases = List<Release>(), sources = Map<Text, Text>()
  for file in files {
    release = lobj.parse(io.read(file.path())) catch lobj.Error(e) {
      fail BadInput { message: "{file.text()}:{e.line}: {e.message}" }
    }

    title = release.title()
    if sources.get(title) is some(earlier) {
      fail BadInput { message: "{earlier} and {file.text()} both say that they are {title}" }
    }

    sources[title] = file.text()
    releases.push(release)
  }

  releases.sort_by(release => (release.library[..], release.version[..]))
  releases
}

fn read_declared(file: cli.File) -> Set<Name> {
  filing.parse(io.read(file.path())) catch filing.Error(e) {
    fail BadInput { message: "{file.text()}:{e.line}: {e.message}" }
  }
}

fn read_question(options: Options, releases: [Release]) -> Question {
  claim if succeeds {
    match result {
      :report(only) => options.declared is none and not options.list and only == options.only
      :list(only) => options.declared is none and options.list and only == options.only
      :check(declared) => options.declared is not none
        and any filing.parse(_) returned names { names == declared }
    }
  }

  if options.declared is some(file) { return :check(read_declared(file)) }
  if options.only is some(name) and not releases.any(release => release.library == name) {
    fail BadInput { message: "no candidate has the library \"{name}\"" }
  }

  if options.list { :list(options.only) } else { :report(options.only) }
}

fn examine(options: Options) -> Answer {
  claim if succeeds {
    any answers.answer(question, releases, image, min_bytes) returned answer {
      (any read_question(given, _) returned asked {
        identical(given, options) and asked == question
      })
        and releases.size == options.candidates.size
        and image.base == options.base.value
        and min_bytes == options.min_bytes
        and result == answer
    }
  }

  // A typing mistake never reads as "not in this product".
  claim if succeeds and options.only is some(name) {
    any read_candidates(_) returned releases {
      any release in releases { release.library == name }
    }
  }

  // A candidate is never searched in place of the image.
  claim before survey.Survey.new(_, image, _) {
    any lobj.begins_as_candidate(file) returned false { file == image.bytes }
  }

  // An empty image, as a failed copy leaves, never reads as "no outside code".
  claim before survey.Survey.new(_, image, _) { image.bytes.size > 0 }

  bytes = read_image(options.image)
  releases = read_candidates(options.candidates)
  question = read_question(options, releases)
  answers.answer(question, releases, Image { bytes, base: options.base.value }, options.min_bytes)
}

fn main() -> u8 {
  // Nothing is reported after a bad file.
  claim before io.write_stdout(text) {
    io.read never failed
      and lobj.parse never failed
      and filing.parse never failed
      and last examine returned answer
      and text == answer.text.bytes
  }

  // A list is never printed without its warnings.
  claim before io.write_stdout(_) {
    last examine returned answer and io.print_error.calls.size == answer.warnings.size
  }

  // Once the arguments are accepted, the exit code is as README.md says.
  claim after cli.read<Options>(_, _, _, _, _) returned _ { examine called }
  claim after examine(_) returned _ { io.write_stdout called }
  claim if examine failed _ { result == 2 }
  claim if io.write_stdout failed _ { result == 3 }
  claim (not io.write_stdout returned _)
    or (last examine returned answer and result == if answer.is_success { 0 } else { 1 })

  options = cli.read<Options>("libid") catch e { return cli.report(e) }
  answer = examine(options) catch e {
    return match e {
      io.Error(problem) => io.report(2, "libid: {problem}")
      BadInput(bad) => io.report(2, "libid: {system.unquoted_line(bad.message)}")
    }
  }

  // A warning that can't be written changes neither the list nor the exit code.
  for _, line in answer.warnings { io.print_error("libid: warning: not listed: {line}") }

  io.write_stdout(answer.text) catch e {
    return io.report(3, "libid: the report is incomplete: {e}")
  }

  if answer.is_success { 0 } else { 1 }
}

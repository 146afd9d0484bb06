// A slow, plain model of the whole report, written from README.md and NOTES.md. It shares no code
// with the program: it tries every offset, and compares releases a byte at a time.
import ./objects { Call, Release }

// A release's function whose bytes are in the image.
data Found { release: Size, function: Size, start: Size, end: Size }

fn Found.overlaps(self, other: Found) -> Bool { @start < other.end and other.start < @end }

// `present` has the short functions too, and `holding` is those of it whose calls hold.
type Model {
  releases: [Release],
  image: [u8],
  base: Int,
  min_bytes: Int,
  present: List<Found> = [],
  holding: List<Found> = [],
  confirmed: List<Found> = [],
  broken: List<Found> = [],
}

fn Model.new(releases: [Release], image: [u8], base: Int, min_bytes: Int) -> Model {
  var model = Model { releases, image, base, min_bytes }
  for release, candidate in releases {
    for function, code in candidate.functions {
      for start in 0..image.size - code.pattern.size + 1 {
        var is_same = true
        for i, byte in code.pattern {
          is_same = byte is none or byte == image[start + i]
          if not is_same { break }
        }

        if is_same {
          model.present.push(Found { release, function, start, end: start + code.pattern.size })
        }
      }
    }
  }

  var holding = copy model.present
  loop {
    kept = holding.filter(caller => model.calls(caller)
      .all(call => { holding.any(callee => model.leads(caller, call, callee)) }))

    if kept.size == holding.size { break }
    holding = kept
  }

  matches = model.present.filter(found => model.unpatched(found) >= min_bytes)
  long = matches.filter(found => holding.has(found))
  model.confirmed = holding.filter(found => {
    alike = long.filter(other => {
      (other.start, other.end) == (found.start, found.end)
        and releases[other.release].library == releases[found.release].library
    })

    is_counterpart = not alike.is_empty() and alike.all(other => other.release != found.release)
    long.has(found) or is_counterpart
  })

  model.broken = matches.filter(found => not holding.has(found))
  model.holding = holding
  model
}

fn Model.calls(self, found: Found) -> [Call] {
  @releases[found.release].functions[found.function].calls
}

fn Model.unpatched(self, found: Found) -> Int {
  @releases[found.release].functions[found.function].pattern.count(byte => byte is not none)
}

// This has no room for a 64-bit field.
fn Model.target(self, caller: Found, call: Call) -> Int {
  field = caller.start + call.offset
  bits = 8 * call.encoding.width
  var value = 0
  for i in 0..call.encoding.width { value += Int(@image[field + i]) << (8 * i) }
  if not call.encoding.is_relative { return value - @base - call.addend }
  if value >= 1 << (bits - 1) { value -= 1 << bits }
  named = field + value - call.addend
  if call.encoding is :rel16 and @image.size <= 65_536 { named & 0xffff } else { named }
}

fn Model.leads(self, caller: Found, call: Call, callee: Found) -> Bool {
  callee.release == caller.release
    and callee.function == call.callee
    and callee.start == @target(caller, call)
}

fn Model.is_caller(self, caller: Found, callee: Found) -> Bool {
  @calls(caller).any(call => @leads(caller, call, callee))
}

fn Model.is_look_alike(self, found: Found) -> Bool {
  @unpatched(found) < 256
    and @calls(found).all(call => 0 <= @target(found, call) < @image.size)
    and not (@confirmed + @broken).any(other => {
      other != found and (@is_caller(found, other) or @is_caller(other, found))
    })
}

// Whether the call goes astray, or reaches one that does through at most that many further calls.
fn Model.strays(self, caller: Found, call: Call, further: Size) -> Bool {
  callee = @present.first_where(other => @leads(caller, call, other)) else return true
  further > 0 and @calls(callee).any(next => @strays(callee, next, further - 1))
}

fn Model.blame(self, found: Found) -> Text {
  var further = 0
  while not @calls(found).any(call => @strays(found, call, further)) { further += 1 }
  call = @calls(found).filter(call => @strays(found, call, further))[0]
  target = @target(found, call)
  outcome = if further > 0 {
    "to 0x{target.hex(4)}, whose own calls don't fit"
  } else if 0 <= target < @image.size {
    "to other code at 0x{target.hex(4)}"
  } else {
    "outside the image"
  }

  hint = if call.encoding.is_relative { "" } else { " (is --base right?)" }
  "its call to {@releases[found.release].functions[call.callee].name} leads {outcome}{hint}"
}

// The piece of evidence that a byte is in: a confirmed match, with all that overlap it, and so on.
fn Model.piece_at(self, at: Size) -> Found? {
  var piece = copy try @confirmed.first_where(found => found.start <= at < found.end)
  while @confirmed.first_where(found => {
    found.overlaps(piece) and (found.start < piece.start or piece.end < found.end)
  }) is some(other) {
    piece = Found { ..piece, start: min(piece.start, other.start), end: max(piece.end, other.end) }
  }

  piece
}

// Where the piece of evidence starts, if the match is wholly in one.
fn Model.piece_of(self, found: Found) -> Size? {
  piece = try @piece_at(found.start)
  if found.end <= piece.end { piece.start } else { none }
}

// What a release explains of the image.
data Share { library: Text, pieces: Set<Size>, bytes: Set<Size>, conflicts: Set<(Size, Size)> }

fn Model.share(self, release: Size) -> Share {
  own = @confirmed.filter(found => found.release == release)
  conflicts = @broken.filter(found => {
    found.release == release and not @is_look_alike(found) and @piece_of(found) is none
  })

  var bytes = Set<Size>()
  for found in own {
    for at in found.start..found.end { _ = bytes.add(at) }
  }

  Share {
    library: @releases[release].library,
    pieces: Set.of(own.filter_map(found => @piece_of(found))),
    bytes,
    conflicts: Set.of(conflicts.map(found => (found.start, found.end))),
  }
}

fn is_foreign(all: [Share], own: Share, piece: Size) -> Bool {
  all.any(other => other.library != own.library and other.pieces.has(piece))
}

fn is_listed(all: [Share], own: Share) -> Bool {
  own.pieces.size + own.conflicts.size > 0 and not all.any(other => {
    non_bundles = all.filter(third => not third.bytes.has_all(other.bytes))
    other.library == own.library
      and other.bytes.has_all(own.bytes)
      and other.conflicts.has_all(own.conflicts)
      and other.pieces.any(
        piece => not own.pieces.has(piece) and not is_foreign(non_bundles, own, piece)
      )
  })
}

fn verdict(all: [Share], own: Share) -> Str {
  listed = all.filter(other => is_listed(all, other))
  if not own.conflicts.is_empty() {
    "doubtful"
  } else if own.pieces.any(piece => listed.count(other => other.pieces.has(piece)) == 1) {
    "identified"
  } else if own.pieces.all(piece => is_foreign(listed, own, piece)) {
    "possible"
  } else {
    "ambiguous"
  }
}

fn Model.titles(self, indexes: [Size], separator: Str) -> Text {
  runs = indexes.chunks_by(index => copy @releases[index].library).map(run => {
    "{@releases[run[0]].library} {run.map(index => @releases[index].version).join(separator)}"
  })

  runs.join("; ")
}

fn Model.note(self, found: Found, members: [Size]) -> Text {
  if not @confirmed.has(found) { return "called, but too short to count" }
  piece = @piece_of(found)
  holders = (@confirmed + @broken).filter(other => @piece_of(other) == piece)
  others = Set.of(holders.map(other => other.release)).filter(other => not members.has(other))
  if not others.is_empty() { return "also in {@titles(others.keys().sorted(), ", ")}" }
  if members.size == 1 { "only in this release" } else { "only in these releases" }
}

fn Model.rows(self, members: [Size]) -> List<Text> {
  var reached = @confirmed.filter(found => members.has(found.release))
  while @holding.first_where(callee => {
    not reached.has(callee) and reached.any(caller => @is_caller(caller, callee))
  }) is some(callee) {
    reached.push(callee)
  }

  var noted = reached.map(found => (found, @note(found, members)))
  for found in @broken {
    if members.has(found.release) and @piece_of(found) is none {
      mark = if @is_look_alike(found) { "look-alike" } else { "CONFLICT" }
      noted.push((found, "{mark}: {@blame(found)}"))
    }
  }

  rows = noted.map(((found, note)) => {
    name = @releases[found.release].functions[found.function].name
    "0x{found.start.hex(4)}..0x{found.end.hex(4)} {name} {note}"
  })

  Set.of(rows).keys().sorted()
}

// The report's sections for listed releases, each with its verdict and its releases.
fn sections(all: [Share]) -> List<(Str, List<Size>)> {
  indexes: List<Size> = List.filled_by(all.size, index => index)
  var found = List<(Str, List<Size>)>()
  for word in ["identified", "ambiguous", "possible", "doubtful"] {
    for index, own in all {
      members = indexes.filter(other => all[other] == own)
      if members[0] == index and is_listed(all, own) and verdict(all, own) == word {
        found.push((word, members))
      }
    }
  }

  found
}

fn Model.unlisted_heading(self, release: Size) -> Text {
  if (@confirmed + @broken).any(found => found.release == release) {
    "Ruled out"
  } else if @releases[release].functions.any(function => {
    function.pattern.count(byte => byte is not none) >= @min_bytes
  }) {
    "Not found"
  } else {
    "Not searched for, since no function has {@min_bytes} or more unpatched bytes"
  }
}

// The outline that a report has to have. The releases are in order, as main gives them.
pub fn expected_outline(releases: [Release], image: [u8], base: Int, min_bytes: Int) -> List<Text> {
  model = Model.new(releases, image, base, min_bytes)
  indexes: List<Size> = List.filled_by(releases.size, index => index)
  all = indexes.map(index => model.share(index))
  var lines = List<Text>()
  listed = sections(all)
  if listed.all(((word, _)) => word == "doubtful") { lines.push("No release fits.") }
  for (word, members) in listed {
    lines.push("{model.titles(members, " or ")}: {word}")
    lines.append(model.rows(members))
  }

  unlisted = indexes
    .filter(index => not is_listed(all, all[index]))
    .map(index => (model.unlisted_heading(index), model.titles([index], "")))

  for start in ["Ruled out", "Not found", "Not searched"] {
    for i, (heading, title) in unlisted.filter(((heading, _)) => heading.starts_with(start)) {
      if i == 0 { lines.push(heading) }
      lines.push(title)
    }
  }

  lines
}

// The lines that --list has to print, where no name needs quotes.
pub fn expected_list(releases: [Release], image: [u8], base: Int, min_bytes: Int) -> List<Text> {
  model = Model.new(releases, image, base, min_bytes)
  all = List.filled_by(releases.size, index => model.share(index))
  var lines: List<Text> = ["library,release,verdict,finding,bytes"]
  for at, (word, members) in sections(all) {
    for index in members {
      release = releases[index]
      lines.push("{release.library},{release.version},{word},{at + 1},{all[index].bytes.size}")
    }
  }

  lines
}

// What --only has to print: the library's own lines, cut from the report on every candidate.
pub fn cut_report(whole: Str, library: Str) -> Text {
  var kept = List<Text>(), has_fit = false
  for section in whole.split_text("\n\n") {
    lines = section.lines()
    if lines[0].starts_with("Ruled out") or lines[0].starts_with("Not ") {
      own = lines.filter(line => line.starts_with("  {library} "))
      if not own.is_empty() { kept.push("{lines[0]}\n{own.join("\n")}") }
    } else if lines[0].starts_with("{library} ") {
      kept.push(lines.join("\n"))
      if not lines[0].contains(": doubtful") { has_fit = true }
    }
  }

  if not has_fit { kept.insert(0, "No release of {library} fits.") }
  kept.join("\n\n") + "\n"
}

// The same for --list, whose findings are numbered again.
pub fn cut_list(whole: Str, library: Str) -> Text {
  var text = "library,release,verdict,finding,bytes\n", findings = List<Text>()
  for line in whole.lines()[1..] {
    [name, release, word, finding, bytes] = line.split(',').list() else panic("five fields")
    if name != library { continue }
    if not findings.any(earlier => earlier == finding) { findings.push(finding) }
    text.add("{name},{release},{word},{findings.size},{bytes}\n")
  }

  text
}

// What a list or a check has to warn of, given the report with the same options.
pub fn expected_warnings(report: Str) -> List<Text> {
  sections = report.split_text("\n\n").map(section => section.lines())
  ruled_out = sections.first_where(lines => lines[0] == "Ruled out") else return []

  // Only a listed release's heading has a colon.
  headings = sections.map(lines => lines[0]).filter(heading => heading.contains(": "))
  var mentioned = headings.map(heading => heading.cut(' ').0), warnings = List<Text>()
  for line in ruled_out[1..] {
    library = line[2..].cut(' ').0
    if not mentioned.has(library) { warnings.push(line[2..]) }
    mentioned.push(library)
  }

  warnings
}

// The text that --declared has to print, where no name needs quotes, and whether it passes.
pub fn expected_check(
  releases: [Release],
  image: [u8],
  base: Int,
  min_bytes: Int,
  declared: [(Text, Text)],
) -> (Text, Bool) {
  model = Model.new(releases, image, base, min_bytes)
  all = List.filled_by(releases.size, index => model.share(index))
  names = releases.map(release => (release.library, release.version))
  var explained = Set<Size>()
  for index, own in all {
    if declared.has(names[index]) and is_listed(all, own) { explained.add_all(own.bytes) }
  }

  var rows = List<(Text, Text, Text)>()
  for at, (word, members) in sections(all) {
    for index in members {
      (library, release) = names[index]
      run = first_run(all[index].bytes.difference(explained))
      check = match (declared.has(names[index]), word) {
        (true, "identified") => "confirmed"
        (true, "doubtful") => "disputed"
        (true, _) => "consistent"
        (false, _) => if word != "doubtful" and run.is_empty() { "covered" } else { "undeclared" }
      }

      rows.push(("{library},{release},{word},{at + 1},{all[index].bytes.size}", check, run))
    }
  }

  for (library, release) in Set.of(declared).keys().sorted() {
    word = match names.find((library, release)) {
      some(index) if is_listed(all, all[index]) => continue
      some(index) => model.unlisted_heading(index).cut(',').0.lower_ascii()
      none => "no candidate"
    }

    check = if word is "ruled out" | "not found" { "disputed" } else { "unchecked" }
    rows.push(("{library},{release},{word},,", check, ""))
  }

  lines = rows.map(((start, check, run)) => "{start},{check},{run}\n")
  passes = rows.all(((_, check, _)) => check is "confirmed" | "consistent" | "covered")
  ("library,release,verdict,finding,bytes,check,unexplained\n{lines.join("")}", passes)
}

fn first_run(bytes: Set<Size>) -> Text {
  start = bytes.keys().min() else return ""
  var end = start
  while bytes.has(end) { end += 1 }
  "0x{start.hex(4)}..0x{end.hex(4)}"
}

// A report without its spacing, and without the reasons that follow a verdict or a release that's
// ruled out.
pub fn outline(report: Str) -> List<Text> {
  report.lines().filter(line => not line.is_empty()).map(line => {
    kept = if line.starts_with("  0x") {
      line
    } else if line.starts_with(" ") {
      line.cut(':').0
    } else {
      line.cut('(').0
    }

    kept.words().list().join(" ")
  })
}

// A toy linker for whole programs. Its two libraries share code, their functions make several
// calls, and a program may hold any of their releases, even two of one library.
import ./answers { Answer, answer }
import ./images { Image }
import ./modeled
import ./objects { Call, Encoding, Function, Release }

type Name = Int where 0 <= it < 4

// Both libraries draw on the same code, under any name. `stub` is too short to be searched for.
type Code = a | b | c | d | e | stub

data Body { code: Code, callees: [Name?; 3] }

fn Body.calls(self) -> List<Name> { @callees.filter_map(callee => callee) }

fn Body.fixed_code(self) -> Text {
  if @code is :stub { "<{@calls().size}" } else { "({@code.name}{@calls().size})" }
}

// After the fixed code come a patched byte and a field for each call.
fn Body.size(self) -> Size { @fixed_code().size + 1 + 2 * @calls().size }

type Source = [Body; 4]

// Each release changes up to one function of the one before it.
data Library { first: Source, changes: [(Name, Body)?; 2] }

// The first three releases are p's, and the others are q's.
type ReleaseIndex = Int where 0 <= it < 6

const releases_per_library = 3
const every_release: [ReleaseIndex; 6] = [0, 1, 2, 3, 4, 5]

// This is 0 for p, and 1 for q.
fn library_of(release: ReleaseIndex) -> Size { release / releases_per_library }

// How many releases of its library come before this one.
fn earlier_releases(release: ReleaseIndex) -> Size { release % releases_per_library }

// One copy of a release in the program, with the functions that the program itself calls.
data Unit { release: ReleaseIndex, used: [Name; 2] }

type Units = List<Unit> where it.size <= 3

// A large addend makes calls wrap around, even in a small image.
table Linking | encoding: Encoding | addend: Int {
  absolute    | :abs16             | 2
  relative    | :rel16             | 2
  far_ahead   | :rel16             | 40_000
  far_behind  | :rel16             | -40_000
}

data Program { libraries: [Library; 2], units: Units, linking: Linking, base: u8, filler: u8 }

// One byte of the image is overwritten. `at` wraps around its size.
data ByteChange { at: u8, byte: u8 }

// Where the linker put a function.
data Placed { release: ReleaseIndex, name: Name, body: Body, start: Size }

fn Program.source(self, release: ReleaseIndex) -> Source {
  library = @libraries[library_of(release)]
  var source = library.first
  for change in library.changes[..earlier_releases(release)] {
    if change is some((name, body)) { source[name] = body }
  }

  source
}

fn Program.candidate(self, release: ReleaseIndex) -> Release {
  encoding = @linking.encoding
  functions = List.filled_by(4, name => {
    body = @source(release)[name]
    code = body.fixed_code()
    callees = body.calls()
    Function {
      name: "f{name}",
      pattern: code.bytes.map(byte => some(byte)) + List.filled(1 + 2 * callees.size, none),
      calls: List.filled_by(callees.size, i => {
        Call {
          offset: code.size + 1 + 2 * i,
          encoding,
          callee: callees[i],
          addend: @linking.addend,
        }
      }),
    }
  })

  Release { library: ["p", "q"][library_of(release)], version: "{release}", functions }
}

// Adds the functions that are used, and those that they lead to.
fn Program.link_unit(self, unit: Unit, edit image: List<u8>) -> List<Placed> {
  var placed = List<Placed>(), pending = copy unit.used[..], end = image.size
  while pending.pop() is some(name) {
    if placed.any(other => other.name == name) { continue }
    body = @source(unit.release)[name]
    placed.push(Placed { release: unit.release, name, body, start: end })
    end += body.size()
    pending.append(body.calls())
  }

  for function in placed {
    image.extend(function.body.fixed_code())
    image.push(@filler)
    for name in function.body.calls() {
      callee = placed.first_where(other => other.name == name) else panic("callees are linked")
      origin = if @linking is :absolute { Int(@base) } else { -image.size }
      image.put_le16(u16.wrap(origin + callee.start + @linking.addend))
    }
  }

  placed
}

// Returns the image, and the functions in it that are long enough to be evidence.
fn Program.link(self) -> (List<u8>, List<Placed>) {
  var image = List<u8>(), placed = List<Placed>()
  for unit in @units { placed.append(@link_unit(unit, edit image)) }
  (image, placed.filter(function => function.body.code is not :stub))
}

fn Program.changed_image(self, change: ByteChange?) -> List<u8> {
  var image = @link().0
  if change is some(made) and not image.is_empty() { image[made.at % image.size] = made.byte }
  image
}

// Keeps just the earliest release of each library that the program has.
fn Program.with_one_copy_each(self) -> Program {
  by_library = @units.sorted_by(unit => unit.release).chunks_by(unit => library_of(unit.release))
  Program { ..self, units: by_library.map(copies => copies[0]) }
}

fn Program.loaded(self, bytes: [u8]) -> Image { Image { bytes, base: @base } }

fn Program.report(self, image: [u8], given: [ReleaseIndex]) -> Answer {
  found = modeled.report(given.map(release => @candidate(release)), @loaded(image))

  // A reason such as "p 0: p 1 explains the same bytes" names a listed release of that library.
  for line in found.text.lines().filter(line => line.contains(" explains the same bytes")) {
    words = line.words().list()
    winner = words[3].to_int() else panic("a version is a number")
    expect words[2] == words[0] and not section_of(found, winner).is_empty()
  }

  found
}

// The heading and the rows that a release is listed with. Versions are single digits.
fn section_of(found: Answer, release: ReleaseIndex) -> Text {
  sections = found.text.split_text("\n\n").filter(section => {
    section[0] is 'p' | 'q' and section.cut(':').0.contains(" {release}")
  })

  expect sections.size <= 1
  sections.first() else ""
}

fn row_of(section: Str, function: Placed) -> Str? {
  section.lines().first_where(line => line.starts_with("  0x{function.start.hex(4)}.."))
}

fn evidence_ranges(section: Str) -> Set<Text> {
  rows = section.lines().filter(line => line.contains("  only in ") or line.contains("  also in "))
  Set.of(rows.map(row => copy row.trim().cut(' ').0))
}

// Returns the release, unless it's ruled out as a separate copy that a bundled release wholly
// explains. Then it returns the bundled one.
fn stand_in(found: Answer, placed: [Placed], release: ReleaseIndex) -> ReleaseIndex {
  if not section_of(found, release).is_empty() { return release }
  own = placed.filter(function => function.release == release)
  bundled = every_release.first_where(rival => {
    section = section_of(found, rival)
    library_of(rival) == library_of(release)
      and own.all(function => row_of(section, function) is not none)
      and every_release.any(bundle => {
        library_of(bundle) != library_of(release)
          and evidence_ranges(section_of(found, bundle)).has_all(evidence_ranges(section))
      })
  })

  bundled else release
}

test "what was linked is listed, and shared code is never one release's own" (
  programs: [Program; 4],
) {
  for program in programs {
    (image, placed) = program.link()
    found = program.report(image, every_release)
    expect found.is_success == not placed.is_empty()
    expect not found.text.contains("doubtful")
    for function in placed {
      library = every_release.filter(release => library_of(release) == library_of(function.release))
      expect library.any(release => row_of(section_of(found, release), function) is not none)

      // Only another copy of its library in the program, or a bundled release of it, can hide a
      // release that was linked.
      section = section_of(found, stand_in(found, placed, function.release))
      if program.units.count(unit => library.has(unit.release)) == 1 {
        expect row_of(section, function) is not none
      }

      sharers = every_release.filter(release => {
        program.source(release).any(body => body.fixed_code() == function.body.fixed_code())
      })

      if sharers.size == 1 { expect section.contains(": identified\n") }
      if row_of(section, function) is some(row) {
        expect row.contains("only in") == sharers.all(other => section_of(found, other) == section)
        expect row.contains("only in this release") == (sharers.size == 1)
      }
    }
  }
}

test "with one copy of each library, a release that wasn't linked is never identified" (
  programs: [Program; 4],
) {
  for drawn in programs {
    program = drawn.with_one_copy_each()
    found = program.report(program.link().0, every_release)
    for release in every_release {
      if section_of(found, release).contains(": identified\n") {
        expect program.units.any(unit => unit.release == release)
      }
    }
  }
}

test "a report agrees with the model when candidates are missing and the image is modified" (
  programs: [(Program, [Bool; 6], ByteChange?); 4],
) {
  for (program, is_missing, change) in programs {
    image = program.changed_image(change)
    _ = program.report(image, every_release.filter(release => not is_missing[release]))
  }
}

test "a report on one library has each of its candidates once, and says what the whole one does" (
  programs: [(Program, ByteChange?); 4],
) {
  for (program, change) in programs {
    bytes = program.changed_image(change)
    _ = program.report(bytes, every_release)  // This compares each library's report too.
    releases = every_release.map(release => program.candidate(release))
    for (library, versions) in [("p", "0 1 2"), ("q", "3 4 5")] {
      alone = modeled.report_body(releases, program.loaded(bytes), library)

      // A heading or a line begins with its releases, as in "p 0 or 1: ambiguous".
      entries = alone.text.lines()
        .map(line => line.trim().cut(':').0)
        .filter(entry => entry.starts_with("p ") or entry.starts_with("q "))
      named = entries.flat_map(entry => entry[2..].split_text(" or "))
      expect named.sorted().join(" ") == versions
    }
  }
}

// The releases of p that are on the list.
fn Program.listed_of_p(self, image: [u8], releases: [Release]) -> List<Text> {
  rows = answer(:list("p"), releases, @loaded(image), modeled.min_bytes).text.lines()
  rows[1..].map(row => copy row.split(',').list()[1]).sorted()
}

test "candidates that bundle the linked release don't change which of its library's are listed" (
  programs: [(Program, Unit); 8],
) {
  for (drawn, unit) in programs {
    linked = earlier_releases(unit.release)  // This is always one of p's releases.
    program = Program { ..drawn, units: [Unit { ..unit, release: linked }] }
    image = program.link().0
    own = every_release[..releases_per_library].map(release => program.candidate(release))

    // Only sdk 2 has the code that's added to the image, so sdk 1 is ruled out.
    boot = Function { name: "boot", pattern: "boot".bytes.map(byte => some(byte)), calls: [] }
    sdk = [
      Release { library: "sdk", version: "1", functions: own[linked].functions },
      Release { library: "sdk", version: "2", functions: own[linked].functions + [boot] },
    ]
    expect program.listed_of_p(image, own + sdk[..1]) == program.listed_of_p(image, own)
    expect program.listed_of_p(concat([image, "boot"]), own + sdk)
      == program.listed_of_p(image, own)
  }
}

// Whether the check passes. Its rows are compared with the model's.
fn Program.passes(self, image: [u8], given: [ReleaseIndex], declared: [ReleaseIndex]) -> Bool {
  releases = given.map(release => @candidate(release))
  names = declared.map(release => (@candidate(release).library, "{release}"))
  modeled.check(releases, @loaded(image), names)
}

test "a check agrees with the model, whatever is declared, missing or modified" (
  programs: [(Program, List<ReleaseIndex>, ReleaseIndex?, ByteChange?); 4],
) {
  for (program, declared, missing, change) in programs {
    image = program.changed_image(change)
    _ = program.passes(image, every_release.filter(release => missing != release), declared)
  }
}

test "what was linked passes, and nothing passes that lacks a function that was linked" (
  programs: [(Program, List<ReleaseIndex>); 4],
) {
  for (drawn, declared) in programs {
    // A second copy of a library could rule out the first.
    program = drawn.with_one_copy_each()
    (image, placed) = program.link()
    found = program.report(image, every_release)
    linked = placed.map(function => stand_in(found, placed, function.release))
    expect program.passes(image, every_release, linked)
    if program.passes(image, every_release, declared) {
      expect placed.all(function => declared.any(release => {
        program.source(release).any(body => body.fixed_code() == function.body.fixed_code())
      }))
    }
  }
}

// Words the verdicts, with the byte ranges that they rest on.
import unicode
import ./calls { BrokenMatch, Placement, end_of }
import ./footprints { Footprint }
import ./objects { Release }
import ./patterns { Span }
import ./stretches { Region }
import ./survey { Survey, has_match, is_counterpart, is_inside, is_match }
import ./verdicts { Listing, Verdict }

// The libraries that a list has to warn of, each with its first line under "Ruled out".
pub type Warnings = Map<Text, Text>

// All that a report is written from. Releases are named by their indexes.
pub type Case {
  pub readonly survey: Survey,
  verdicts: List<Verdict>,
  // For each region, the releases whose bytes match there, whether or not their calls hold.
  matching: List<List<Size>>,
}
  claim @verdicts.size == @survey.releases.size
  claim every index, verdict in @verdicts { verdict == @survey.verdict(index) }
  claim are_matching_of(@matching, @survey)

spec fn has_match_in(survey: Survey, index: Size, extent: Span) -> Bool {
  survey.releases.get(index) is some(release) and any found: Placement {
    (is_match(release, survey.image, survey.min_bytes, found)
        or is_counterpart(survey.releases, release, survey.image, survey.min_bytes, found))
      and is_inside(release, found, extent)
  }
}

spec fn are_matching_of(matching: [List<Size>], survey: Survey) -> Bool {
  matching.size == survey.regions.spans.size and every region, extent in survey.regions.spans {
    every index: Size {
      matching[region].has(index) == has_match_in(survey, index, extent)
    }
  }
}

pub spec fn is_in_scope(release: Release, only: Str?) -> Bool {
  if only is some(library) { release.library == library } else { true }
}

// Releases of one library that have exactly the same evidence.
pub data Finding { listing: Listing, members: List<Size> }

// The part of the report that a candidate is in.
pub type Standing = listed(Listing) | ruled_out | not_found | not_searched

// The releases in each part of the report.
data Contents {
  findings: List<Finding>,
  ruled_out: List<Size> = [],
  not_found: List<Size> = [],
  not_searched: List<Size> = [],
}

pub fn write(case: Case, only: Str?) -> Text {
  releases = case.survey.releases
  contents = case.contents(only)
  var sections: List<Text> = [first_line(case.survey, only)]
  if not case.has_fit(only) { sections.push("No release{of_library(only)} fits.\n") }
  sections.append(contents.findings.map(finding => case.describe(finding)))
  add_section(
    edit sections,
    "Ruled out",
    contents.ruled_out.map(index => case.ruled_out_line(index)),
  )
  add_section(edit sections, "Not found", contents.not_found.map(index => releases[index].title()))
  add_section(
    edit sections,
    "Not searched for, since no function has {case.survey.min_bytes} or more unpatched bytes",
    contents.not_searched.map(index => releases[index].title()),
  )
  sections.join("\n")
}

fn first_line(survey: Survey, only: Str?) -> Text {
  size = survey.image.bytes.size.with_noun("byte", "bytes")
  count = survey.releases.count(release => release.is_asked_about(only))
  "Searched {size}, loaded at 0x{survey.image.base.hex(1)}, for "
    + "{count.with_noun("release", "releases")}{of_library(only)}. "
    + "Ranges are offsets in the image.\n"
}

// The words that follow "release", as in "No release of zpack fits."
fn of_library(only: Str?) -> Text {
  if only is some(library) { " of {library}" } else { "" }
}

pub fn Case.new(take survey: Survey) -> Case {
  claim identical(result.survey, old survey)

  matching = matching_releases(survey)
  judged = List.filled_by(survey.releases.size, index => survey.verdict(index))
  Case { survey, verdicts: judged, matching }
}

pub spec fn has_fit_in(survey: Survey, only: Str?) -> Bool {
  any index, release in survey.releases {
    is_in_scope(release, only)
      and survey.verdict(index) is :listed(:identified | :ambiguous | :possible)
  }
}

// Whether a release that's asked about fits.
pub fn Case.has_fit(self, only: Str?) -> Bool {
  claim result == has_fit_in(@survey, only)

  for index, release in @survey.releases {
    if @verdicts[index] is :listed(listing)
        and listing is not :doubtful
        and release.is_asked_about(only) {
      return true
    }
  }

  false
}

spec fn times_in(indexes: [Size], index: Size) -> Int { indexes.count(other => other == index) }

spec fn times_listed(findings: [Finding], index: Size) -> Int {
  findings.sum(finding => times_in(finding.members, index))
}

spec fn times_shown(contents: Contents, index: Size) -> Int {
  times_listed(contents.findings, index)
    + times_in(contents.ruled_out, index)
    + times_in(contents.not_found, index)
    + times_in(contents.not_searched, index)
}

fn Case.contents(self, only: Str?) -> Contents {
  // Each release that was asked about is there exactly once, and no other is.
  claim every index, release in @survey.releases {
    times_shown(result, index) == if is_in_scope(release, only) { 1 } else { 0 }
  }

  var contents = Contents { findings: @findings(only) }
  for index, release in @survey.releases {
    invariant every at, other in @survey.releases {
      times_shown(contents, at)
        == if is_in_scope(other, only) and (at < index or @verdicts[at] is :listed(_)) {
          1
        } else {
          0
        }
    }

    if not release.is_asked_about(only) { continue }
    match @standing(index) {
      :listed(_) => {}
      :ruled_out => contents.ruled_out.push(index)
      :not_found => contents.not_found.push(index)
      :not_searched => contents.not_searched.push(index)
    }
  }

  contents
}

pub fn Case.standing(self, index: Size) -> Standing {
  require index < @survey.releases.size
  claim every listing: Listing {
    (result == :listed(listing)) == (@survey.verdict(index) == :listed(listing))
  }

  claim (result is :ruled_out) == is_ruled_out(@survey, index)

  proof survey.verdicts_rest_on_matches(@survey, index)

  functions = @survey.releases[index].functions
  match @verdicts[index] {
    :listed(listing) => :listed(listing)
    :ruled_out(_) => :ruled_out
    :no_evidence => if not @survey.checked[index].broken.is_empty() {
      :ruled_out
    } else if functions.any(function => survey.is_searchable(function, @survey.min_bytes)) {
      :not_found
    } else {
      :not_searched
    }
  }
}

// The release has a function that matches, and still isn't listed.
spec fn is_ruled_out(survey: Survey, index: Size) -> Bool {
  has_match(survey, index) and survey.verdict(index) is not :listed(_)
}

spec fn is_on_list(survey: Survey, library: Text) -> Bool {
  any index, release in survey.releases {
    release.library == library and survey.verdict(index) is :listed(_)
  }
}

// A library is warned of exactly when it's asked about, and has a ruled-out release but no listed
// one.
pub spec fn are_warnings_of(warnings: Warnings, survey: Survey, only: Str?) -> Bool {
  every library: Text {
    warnings.has(library)
      == (not is_on_list(survey, library) and any index, release in survey.releases {
        release.library == library and is_in_scope(release, only) and is_ruled_out(survey, index)
      })
  }
}

pub fn Case.warnings(self, only: Str?) -> Warnings {
  claim are_warnings_of(result, @survey, only)

  var listed = Set<Text>()
  for index, release in @survey.releases {
    if @verdicts[index] is :listed(_) { _ = listed.add(release.library) }
  }

  prove every library: Text { listed.has(library) == is_on_list(@survey, library) }

  var warnings = Map<Text, Text>()
  for index, release in @survey.releases {
    invariant every library: Text {
      warnings.has(library)
        == (not listed.has(library) and any done in 0..index {
          @survey.releases[done].library == library
            and is_in_scope(@survey.releases[done], only)
            and is_ruled_out(@survey, done)
        })
    }

    if listed.has(release.library) or warnings.has(release.library) { continue }
    if release.is_asked_about(only) and @standing(index) is :ruled_out {
      warnings[release.library] = @ruled_out_line(index)
    }
  }

  warnings
}

fn matching_releases(survey: Survey) -> List<List<Size>> {
  claim are_matching_of(result, survey)

  var matching = List.filled(survey.regions.spans.size, List<Size>())
  for index, release in survey.releases {
    // This is why each region can index `matching` below.
    invariant matching.size == survey.regions.spans.size
    invariant every region, extent in survey.regions.spans {
      every other: Size {
        matching[region].has(other) == (other < index and has_match_in(survey, other, extent))
      }
    }

    spec before = matching
    matches = survey.matches(index)
    for i, placement in matches {
      invariant every region, extent in survey.regions.spans {
        every other: Size {
          matching[region].has(other)
            == (before[region].has(other)
              or (other == index
                and any found in matches[..i] { is_inside(release, found, extent) }))
        }
      }

      region = survey.regions.containing(placement.span(release)) else continue
      if matching[region].last() != index { matching[region].push(index) }
    }
  }

  matching
}

// Each member has the finding's verdict, and all have the same footprint.
spec fn is_true_finding(finding: Finding, judged: [Verdict], footprints: [Footprint]) -> Bool {
  finding.members.size > 0 and every member in finding.members {
    judged.get(member) == some(:listed(finding.listing))
      and footprints.get(member) == footprints.get(finding.members[0])
  }
}

// The surest come first.
pub fn Case.findings(self, only: Str?) -> List<Finding> {
  claim every finding in result {
    is_true_finding(finding, @verdicts, @survey.lineup.footprints)
  }

  claim every index, verdict in @verdicts {
    if verdict is :listed(_) and is_in_scope(@survey.releases[index], only) {
      any finding in result { finding.members.has(index) }
    }
  }

  // No release is in two sections, and no other library's release is in any.
  claim every finding in result {
    every member in finding.members { is_in_scope(@survey.releases[member], only) }
  }

  claim every index, release in @survey.releases {
    times_listed(result, index)
      == if @verdicts[index] is :listed(_) and is_in_scope(release, only) { 1 } else { 0 }
  }

  footprints = @survey.lineup.footprints[..]
  var findings = List<Finding>()
  for index, verdict in @verdicts {
    invariant every finding in findings { is_true_finding(finding, @verdicts, footprints) }
    invariant every done in 0..index {
      if @verdicts[done] is :listed(_) and is_in_scope(@survey.releases[done], only) {
        any finding in findings { finding.members.has(done) }
      }
    }

    invariant every finding in findings {
      every member in finding.members { is_in_scope(@survey.releases[member], only) }
    }

    invariant every at, release in @survey.releases {
      times_listed(findings, at)
        == if at < index and @verdicts[at] is :listed(_) and is_in_scope(release, only) {
          1
        } else {
          0
        }
    }

    if not @survey.releases[index].is_asked_about(only) { continue }
    :listed(listing) = verdict else continue
    match findings.find_where(finding => footprints[finding.members[0]] == footprints[index]) {
      some(twin) => {
        proof verdicts.twins_are_listed_together(@survey.lineup, index, findings[twin].members[0])

        findings[twin].members.push(index)
      }
      none => findings.push(Finding { listing, members: [index] })
    }
  }

  findings.sorted_by(finding => Int(finding.listing))
}

table meaning(listing: Listing) -> Str {
  :identified => "identified"
  :ambiguous  => "ambiguous (the surviving functions don't single out one release)"
  :possible   => "possible (other libraries have all of these functions too)"
  :doubtful   => "doubtful (some calls don't fit, as with a modified release or unrelated code)"
}

data Row { start: Size, end: Size, function: Text, note: Text }

Row is Ordered

fn Case.describe(self, finding: Finding) -> Text {
  cells = @rows(finding).keys().sorted().map(row => {
    line: List<Text> = [range(Span { start: row.start, end: row.end }), row.function, row.note]
    line
  })

  heading = "{@titles(finding.members, " or ")}: {meaning(finding.listing)}"
  section(heading, unicode.format_table(cells, []).lines())
}

fn Case.rows(self, finding: Finding) -> Set<Row> {
  claim every index in finding.members { shows_evidence(result, @survey, index, finding) }

  var rows = Set<Row>(), sharing = Map<Region, Text>()
  for at, index in finding.members {
    invariant every region, note in sharing { is_true_note(note, @survey, region, finding) }
    invariant every done in finding.members[..at] { shows_evidence(rows, @survey, done, finding) }

    rows.extend(@evidence_rows(index, finding, edit sharing))
    rows.extend(@other_rows(index))
  }

  rows
}

// The rows of a release's helpers, look-alikes and conflicts.
fn Case.other_rows(self, index: Size) -> List<Row> {
  release = @survey.releases[index]
  checked = @survey.checked[index]
  var rows = checked.helpers.map(helper => row(release, helper, "called, but too short to count"))
  for broken in checked.broken {
    if @survey.regions.containing(broken.placement.span(release)) is none {
      mark = if broken.is_look_alike { "look-alike" } else { "CONFLICT" }
      rows.push(row(release, broken.placement, "{mark}: {stray_call(release, broken)}"))
    }
  }

  rows
}

// `notes` keeps each region's note, since one region can have very many matches.
fn Case.evidence_rows(
  self,
  index: Size,
  finding: Finding,
  edit notes: Map<Region, Text>,
) -> List<Row> {
  require index < @survey.releases.size
  proved require every region, note in notes { is_true_note(note, @survey, region, finding) }
  claim every region, note in notes { is_true_note(note, @survey, region, finding) }
  claim result.size == @survey.checked[index].confirmed.size
  claim every i, found in @survey.checked[index].confirmed {
    is_row_of(result[i], @survey, index, found, finding)
  }

  release = @survey.releases[index]
  var rows = List<Row>()
  for i, placement in @survey.checked[index].confirmed {
    invariant rows.size == i
    invariant every region, note in notes { is_true_note(note, @survey, region, finding) }
    invariant every done in 0..i {
      is_row_of(rows[done], @survey, index, @survey.checked[index].confirmed[done], finding)
    }

    region = @survey.regions.containing(placement.span(release))
      else panic("regions are made from the confirmed matches")
    note = notes.get_or_insert_by(region, () => @sharing_note(region, finding))
    rows.push(row(release, placement, note))
  }

  rows
}

spec fn shows_evidence(rows: Set<Row>, survey: Survey, index: Size, finding: Finding) -> Bool {
  survey.checked.get(index) is some(checked) and every found in checked.confirmed {
    any row in rows { is_row_of(row, survey, index, found, finding) }
  }
}

// The row has the match's byte range, and a true note about the region that it's in.
spec fn is_row_of(
  row: Row,
  survey: Survey,
  index: Size,
  found: Placement,
  finding: Finding,
) -> Bool {
  survey.releases.get(index) is some(release)
    and row.start == found.start
    and row.end == end_of(release, found)
    and any region, extent in survey.regions.spans {
      is_inside(release, found, extent) and is_true_note(row.note, survey, region, finding)
    }
}

// A note says "only in" exactly when no release outside the finding matches in the region.
spec fn is_true_note(note: [u8], survey: Survey, region: Region, finding: Finding) -> Bool {
  extent = survey.regions.spans.get(region) else return false
  if any other: Size {
    has_match_in(survey, other, extent) and not finding.members.has(other)
  } {
    note.starts_with("also in ")
  } else if finding.members.size == 1 {
    note == "only in this release"
  } else {
    note == "only in these releases"
  }
}

fn row(release: Release, placement: Placement, note: Str) -> Row {
  span = placement.span(release)
  Row {
    start: span.start,
    end: span.end,
    function: release.functions[placement.function].name,
    note,
  }
}

fn Case.sharing_note(self, region: Region, finding: Finding) -> Text {
  claim is_true_note(result, @survey, region, finding)

  others = @sharers(region, finding)
  if not others.is_empty() { return "also in {@titles(others, ", ")}" }
  if finding.members.size == 1 { "only in this release" } else { "only in these releases" }
}

// The releases that are named after "also in".
fn Case.sharers(self, region: Region, finding: Finding) -> List<Size> {
  require region < @survey.regions.spans.size
  claim every other: Size {
    result.has(other)
      == (has_match_in(@survey, other, @survey.regions.spans[region])
        and not finding.members.has(other))
  }

  @matching[region].filter(other => not finding.members.has(other))
}

// Names a library once for a run of its releases, as in "zpack 1.0, 1.1; zlog 2".
fn Case.titles(self, indexes: [Size], separator: Str) -> Text {
  var titles = "", library = ""
  for index in indexes {
    release = @survey.releases[index]
    if release.library == library {
      titles.add("{separator}{release.version}")
    } else {
      if not titles.is_empty() { titles.add("; ") }
      titles.add(release.title())
      library = release.library
    }
  }

  titles
}

fn Case.ruled_out_line(self, index: Size) -> Text {
  "{@survey.releases[index].title()}: {@why_ruled_out(index)}"
}

fn Case.why_ruled_out(self, index: Size) -> Text {
  if @verdicts[index] is :ruled_out(by) { return @why_outranked(index, by) }
  why_broken(@survey.releases[index], @survey.checked[index].broken[0])
}

// Where the loser has the deciding bytes too, it's a call that decides, so that's the reason given.
fn Case.why_outranked(self, loser: Size, winner: Size) -> Text {
  region = @survey.lineup.deciding_region(winner, loser)
    else panic("a release is only ruled out by one that outranks it")
  extent = @survey.regions.spans[region]
  release = @survey.releases[loser]
  rival = @survey.releases[winner]
  broken = @survey.checked[loser].broken.first_where(broken => {
    extent.contains(broken.placement.span(release))
  })

  if broken is some(deciding) { return why_broken(release, deciding) }

  extra = @survey.checked[winner].confirmed.first_where(found => extent.contains(found.span(rival)))
    else panic("evidence is made from confirmed matches")
  "{rival.title()} explains the same bytes, and also {located(rival, extra)}"
}

fn why_broken(release: Release, broken: BrokenMatch) -> Text {
  "{located(release, broken.placement)} matches, but {stray_call(release, broken)}"
}

fn stray_call(release: Release, broken: BrokenMatch) -> Text {
  callee = release.functions[broken.call.callee].name
  outcome = match broken.fault {
    :outside_image => "outside the image"
    :other_bytes(start) => "to other code at {offset(start)}"
    :broken_callee(start) => "to {offset(start)}, whose own calls don't fit"
  }

  hint = if broken.call.encoding.is_relative { "" } else { " (is --base right?)" }
  "its call to {callee} leads {outcome}{hint}"
}

fn located(release: Release, placement: Placement) -> Text {
  "{release.functions[placement.function].name} at {range(placement.span(release))}"
}

pub fn range(span: Span) -> Text { "{offset(span.start)}..{offset(span.end)}" }

fn offset(at: Size) -> Text { "0x{at.hex(4)}" }

fn add_section(edit sections: List<Text>, heading: Str, lines: [Text]) {
  if not lines.is_empty() { sections.push(section(heading, lines.map(line => line[..]))) }
}

fn section(heading: Str, lines: [Str]) -> Text {
  var text = "{heading}\n"
  for line in lines { text.add("  {line}\n") }
  text
}

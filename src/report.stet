// Words the standings, with the byte ranges that they rest on.
import unicode
import ./images { Placement, end_of }
import ./matches { BrokenMatch }
import ./objects { Release }
import ./patterns { Span, offset_text }
import ./standings { Finding, RuledOut, Standings, has_match_in, is_only_ruled_out }
import ./stretches { Region }
import ./survey { Survey, is_inside }
import ./verdicts { Listing }

pub fn write(standings: Standings, only: Str?) -> Text {
  releases = standings.survey.releases
  contents = standings.contents(only)
  var sections: List<Text> = [first_line(standings.survey, only)]
  if not standings.has_fit(only) { sections.push("No release{of_library(only)} fits.\n") }
  sections.append(contents.findings.map(finding => describe(standings, finding)))
  add_section(
    edit sections,
    "Ruled out",
    contents.ruled_out.map(entry => ruled_out_line(standings.survey, entry)),
  )
  add_section(edit sections, "Not found", contents.not_found.map(index => releases[index].title()))
  add_section(
    edit sections,
    "Not searched for, since no function has {standings.survey.min_bytes} or more unpatched bytes",
    contents.not_searched.map(index => releases[index].title()),
  )
  sections.join("\n")
}

fn first_line(survey: Survey, only: Str?) -> Text {
  size = survey.image.bytes.size.with_noun("byte", "bytes")
  count = survey.releases.count(release => release.is_asked_about(only))
  "Searched {size}, loaded at 0x{survey.image.base.hex(1)}, for "
    + "{count.with_noun("release", "releases")}{of_library(only)}. "
    + "Ranges are offsets in the image.\n"
}

// The words that follow "release", as in "No release of zpack fits."
fn of_library(only: Str?) -> Text {
  if only is some(library) { " of {library}" } else { "" }
}

// The libraries that a list has to warn of, each with its first line under "Ruled out".
pub type Warnings = Map<Text, Text>

pub spec fn are_warnings_of(warnings: Warnings, survey: Survey, only: Str?) -> Bool {
  every library: Text {
    warnings.has(library) == is_only_ruled_out(survey, library, only)
  }
}

pub fn warnings(standings: Standings, only: Str?) -> Warnings {
  claim are_warnings_of(result, standings.survey, only)

  var lines = Map<Text, Text>()
  for library, first in standings.unlisted_libraries(only) {
    lines[library] = ruled_out_line(standings.survey, first)
  }

  lines
}

table meaning(listing: Listing) -> Str {
  :identified => "identified"
  :ambiguous  => "ambiguous (the surviving functions don't single out one release)"
  :possible   => "possible (other libraries have all of these functions too)"
  :doubtful   => "doubtful (some calls don't fit, as with a modified release or unrelated code)"
}

data Row { start: Size, end: Size, function: Text, note: Text }

Row is Ordered

fn describe(standings: Standings, finding: Finding) -> Text {
  cells = rows_of(standings, finding).keys().sorted().map(row => {
    line: List<Text> = [
      Span { start: row.start, end: row.end }.range_text(),
      row.function,
      row.note,
    ]
    line
  })

  heading = "{titles_of(standings.survey, finding.members, " or ")}: {meaning(finding.listing)}"
  section(heading, unicode.format_table(cells, []).lines())
}

fn rows_of(standings: Standings, finding: Finding) -> Set<Row> {
  claim every index in finding.members { shows_evidence(result, standings.survey, index, finding) }

  var rows = Set<Row>(), sharing = Map<Region, Text>()
  for at, index in finding.members {
    invariant every region, note in sharing {
      is_true_note(note, standings.survey, region, finding)
    }

    invariant every done in finding.members[..at] {
      shows_evidence(rows, standings.survey, done, finding)
    }

    rows.extend(evidence_rows(standings, index, finding, edit sharing))
    rows.extend(other_rows(standings.survey, index))
  }

  rows
}

// The rows of a release's helpers, look-alikes and conflicts.
fn other_rows(survey: Survey, index: Size) -> List<Row> {
  release = survey.releases[index]
  matches = survey.matches[index]
  var rows = matches.helpers.map(helper => row(release, helper, "called, but too short to count"))
  for broken in matches.broken {
    if survey.regions.containing(broken.placement.span(release)) is none {
      mark = if broken.is_look_alike { "look-alike" } else { "CONFLICT" }
      rows.push(row(release, broken.placement, "{mark}: {blamed_call(release, broken)}"))
    }
  }

  rows
}

// `notes` keeps each region's note, since one region can have very many matches.
fn evidence_rows(
  standings: Standings,
  index: Size,
  finding: Finding,
  edit notes: Map<Region, Text>,
) -> List<Row> {
  require index < standings.survey.releases.size
  proved require every region, note in notes {
    is_true_note(note, standings.survey, region, finding)
  }

  claim every region, note in notes { is_true_note(note, standings.survey, region, finding) }
  claim result.size == standings.survey.matches[index].confirmed.size
  claim every i, found in standings.survey.matches[index].confirmed {
    is_row_of(result[i], standings.survey, index, found, finding)
  }

  release = standings.survey.releases[index]
  var rows = List<Row>()
  for i, placement in standings.survey.matches[index].confirmed {
    invariant rows.size == i
    invariant every region, note in notes { is_true_note(note, standings.survey, region, finding) }
    invariant every done in 0..i {
      is_row_of(
        rows[done],
        standings.survey,
        index,
        standings.survey.matches[index].confirmed[done],
        finding,
      )
    }

    region = standings.survey.regions.containing(placement.span(release))
      else panic("regions are made from the confirmed matches")
    note = notes.get_or_insert_by(region, () => sharing_note(standings, region, finding))
    rows.push(row(release, placement, note))
  }

  rows
}

spec fn shows_evidence(rows: Set<Row>, survey: Survey, index: Size, finding: Finding) -> Bool {
  survey.matches.get(index) is some(matches) and every found in matches.confirmed {
    any row in rows { is_row_of(row, survey, index, found, finding) }
  }
}

// The row has the match's byte range, and a true note about the region that it's in.
spec fn is_row_of(
  row: Row,
  survey: Survey,
  index: Size,
  found: Placement,
  finding: Finding,
) -> Bool {
  survey.releases.get(index) is some(release)
    and row.start == found.start
    and row.end == end_of(release, found)
    and any region, extent in survey.regions.spans {
      is_inside(release, found, extent) and is_true_note(row.note, survey, region, finding)
    }
}

// A note says "only in" exactly when no release outside the finding matches in the region.
spec fn is_true_note(note: [u8], survey: Survey, region: Region, finding: Finding) -> Bool {
  extent = survey.regions.spans.get(region) else return false
  if any other: Size {
    has_match_in(survey, other, extent) and not finding.members.has(other)
  } {
    note.starts_with("also in ")
  } else if finding.members.size == 1 {
    note == "only in this release"
  } else {
    note == "only in these releases"
  }
}

fn row(release: Release, placement: Placement, note: Str) -> Row {
  span = placement.span(release)
  Row {
    start: span.start,
    end: span.end,
    function: release.functions[placement.function].name,
    note,
  }
}

fn sharing_note(standings: Standings, region: Region, finding: Finding) -> Text {
  claim is_true_note(result, standings.survey, region, finding)

  others = standings.sharers(region, finding)
  if not others.is_empty() { return "also in {titles_of(standings.survey, others, ", ")}" }
  if finding.members.size == 1 { "only in this release" } else { "only in these releases" }
}

// Names a library once for a run of its releases, as in "zpack 1.0, 1.1; zlog 2".
fn titles_of(survey: Survey, indexes: [Size], separator: Str) -> Text {
  var titles = "", library = ""
  for index in indexes {
    release = survey.releases[index]
    if release.library == library {
      titles.add("{separator}{release.version}")
    } else {
      if not titles.is_empty() { titles.add("; ") }
      titles.add(release.title())
      library = release.library
    }
  }

  titles
}

fn ruled_out_line(survey: Survey, ruled_out: RuledOut) -> Text {
  release = survey.releases[ruled_out.index]
  why = match ruled_out.reason {
    :outranked(by) => why_outranked(survey, ruled_out.index, by)
    :broken_calls(broken) => why_broken(release, broken)
  }

  "{release.title()}: {why}"
}

// Where the loser has the deciding bytes too, it's a call that decides, so that's the reason given.
fn why_outranked(survey: Survey, loser: Size, winner: Size) -> Text {
  region = survey.lineup.deciding_region(winner, loser) else panic("the winner outranks the loser")
  extent = survey.regions.spans[region]
  release = survey.releases[loser]
  rival = survey.releases[winner]
  broken = survey.matches[loser].broken.first_where(broken => {
    extent.contains(broken.placement.span(release))
  })

  if broken is some(deciding) { return why_broken(release, deciding) }

  extra = survey.matches[winner].confirmed.first_where(found => extent.contains(found.span(rival)))
    else panic("evidence is made from confirmed matches")
  "{rival.title()} explains the same bytes, and also {located(rival, extra)}"
}

fn why_broken(release: Release, broken: BrokenMatch) -> Text {
  "{located(release, broken.placement)} matches, but {blamed_call(release, broken)}"
}

fn blamed_call(release: Release, broken: BrokenMatch) -> Text {
  callee = release.functions[broken.call.callee].name
  outcome = match broken.fault {
    :outside_image => "outside the image"
    :other_bytes(start) => "to other code at {offset_text(start)}"
    :broken_callee(start) => "to {offset_text(start)}, whose own calls don't fit"
  }

  hint = if broken.call.encoding.is_relative { "" } else { " (is --base right?)" }
  "its call to {callee} leads {outcome}{hint}"
}

fn located(release: Release, placement: Placement) -> Text {
  "{release.functions[placement.function].name} at {placement.span(release).range_text()}"
}

fn add_section(edit sections: List<Text>, heading: Str, lines: [Text]) {
  if not lines.is_empty() { sections.push(section(heading, lines.map(line => line[..]))) }
}

fn section(heading: Str, lines: [Str]) -> Text {
  var text = "{heading}\n"
  for line in lines { text.add("  {line}\n") }
  text
}

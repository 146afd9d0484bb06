// Checks the releases that were declared against those that the image has.
import ./calls { Image }
import ./filing { Name }
import ./list { Entry, csv_line }
import ./objects { Release }
import ./patterns { Span }
import ./report { Case, Standing }
import ./stretches { Coverage }
import ./survey { MinBytes, Survey }

pub data Outcome { text: Text, passes: Bool }

pub table Check | passes: Bool {
  confirmed     | true
  consistent    | true
  disputed      | false
  unchecked     | false
  covered       | true
  undeclared    | false
}

// A declared release with no candidate has no standing.
table check_of_declared(standing: Standing?) -> Check {
  some(:listed(:identified))                         => :confirmed
  some(:listed(:ambiguous | :possible))              => :consistent
  some(:listed(:doubtful) | :ruled_out | :not_found) => :disputed
  some(:not_searched) or none                        => :unchecked
}

table verdict_words(standing: Standing?) -> Str {
  some(:listed(listing)) => listing.name
  some(:ruled_out)       => "ruled out"
  some(:not_found)       => "not found"
  some(:not_searched)    => "not searched for"
  none                   => "no candidate"
}

pub data ListedRow { entry: Entry, check: Check, unexplained: Span? }
pub data UnlistedRow { name: Name, standing: Standing?, check: Check }
pub data Comparison { listed: List<ListedRow>, unlisted: List<UnlistedRow> }

pub fn write(
  releases: [Release],
  image: Image,
  min_bytes: MinBytes,
  declared: Set<Name>,
) -> Outcome {
  case = Case.new(Survey.new(releases, image, min_bytes))
  comparison = compare(case, declared)
  var text = csv_line(list.header + ["check", "unexplained"])
  for row in comparison.listed {
    unexplained = row.unexplained.map(run => report.range(run)) else ""
    text.add(csv_line(row.entry.fields(case.survey) + [row.check.name, unexplained]))
  }

  for row in comparison.unlisted {
    verdict = verdict_words(row.standing)
    text.add(csv_line([row.name.library, row.name.release, verdict, "", "", row.check.name, ""]))
  }

  Outcome { text, passes: comparison.passes() }
}

pub fn Comparison.passes(self) -> Bool {
  @listed.all(row => row.check.passes) and @unlisted.all(row => row.check.passes)
}

pub fn compare(case: Case, declared: Set<Name>) -> Comparison {
  Comparison { listed: listed_rows(case, declared), unlisted: unlisted_rows(case, declared) }
}

fn name_of(release: Release) -> Name { Name { library: release.library, release: release.version } }

fn listed_rows(case: Case, declared: Set<Name>) -> List<ListedRow> {
  explained = explained_bytes(case, declared)
  list.entries(case).map(entry => listed_row(case.survey, entry, declared, explained))
}

// The evidence of the releases that are both declared and listed.
fn explained_bytes(case: Case, declared: Set<Name>) -> Coverage {
  var spans = List<Span>()
  for index, release in case.survey.releases {
    if declared.has(name_of(release)) and case.standing(index) is :listed(_) {
      spans.extend(case.survey.lineup.footprints[index].bytes.spans)
    }
  }

  Coverage.new(spans)
}

fn listed_row(
  surveyed: Survey,
  entry: Entry,
  declared: Set<Name>,
  explained: Coverage,
) -> ListedRow {
  if declared.has(name_of(surveyed.releases[entry.index])) {
    return ListedRow { entry, check: check_of_declared(:listed(entry.listing)), unexplained: none }
  }

  unexplained = surveyed.lineup.footprints[entry.index].bytes.first_run_outside(explained)
  is_covered = unexplained is none and entry.listing is not :doubtful
  ListedRow { entry, check: if is_covered { :covered } else { :undeclared }, unexplained }
}

fn unlisted_rows(case: Case, declared: Set<Name>) -> List<UnlistedRow> {
  var standings = Map<Name, Standing>()
  for index, release in case.survey.releases { standings[name_of(release)] = case.standing(index) }

  var rows = List<UnlistedRow>()
  for name in declared.keys().sorted() {
    standing = standings.get(name)
    if standing is not some(:listed(_)) {
      rows.push(UnlistedRow { name, standing, check: check_of_declared(standing) })
    }
  }

  rows
}

// Checks the releases that were declared against those that the image has.
import ./filing { Name }
import ./list { Entry, csv_line, is_true_entry }
import ./objects { Release }
import ./patterns { Span }
import ./standings { Standings, Standing }
import ./stretches { Coverage, covers }
import ./survey { Survey }

pub table Check | passes: Bool {
  confirmed     | true
  consistent    | true
  disputed      | false
  unchecked     | false
  covered       | true
  undeclared    | false
}

// A declared release with no candidate has no standing.
table check_of_declared(standing: Standing?) -> Check {
  some(:listed(:identified))                            => :confirmed
  some(:listed(:ambiguous | :possible))                 => :consistent
  some(:listed(:doubtful) | :ruled_out(_) | :not_found) => :disputed
  some(:not_searched) or none                           => :unchecked
}

// The verdict of a declared release that isn't listed.
pub table Absence | words: Str {
  ruled_out       | "ruled out"
  not_found       | "not found"
  not_searched    | "not searched for"
  no_candidate    | "no candidate"
}

table absence_of(standing: Standing?) -> Absence? {
  some(:listed(_))    => none
  some(:ruled_out(_)) => :ruled_out
  some(:not_found)    => :not_found
  some(:not_searched) => :not_searched
  none                => :no_candidate
}

pub data ListedRow { entry: Entry, check: Check, unexplained: Span? }
pub data UnlistedRow { name: Name, absence: Absence, check: Check }
pub data Comparison { listed: List<ListedRow>, unlisted: List<UnlistedRow> }

pub fn write(comparison: Comparison, surveyed: Survey) -> Text {
  var text = csv_line(list.header + ["check", "unexplained"])
  for row in comparison.listed {
    unexplained = row.unexplained.map(run => run.range_text()) else ""
    text.add(csv_line(row.entry.fields(surveyed) + [row.check.name, unexplained]))
  }

  for row in comparison.unlisted {
    verdict = row.absence.words
    text.add(csv_line([row.name.library, row.name.release, verdict, "", "", row.check.name, ""]))
  }

  text
}

pub fn Comparison.passes(self) -> Bool {
  claim result
    == ((every row in @listed { row.check is :confirmed | :consistent | :covered })
      and every row in @unlisted { row.check is :confirmed | :consistent | :covered })

  @listed.all(row => row.check.passes) and @unlisted.all(row => row.check.passes)
}

pub spec fn is_named(release: Release, name: Name) -> Bool {
  release.library == name.library and release.version == name.release
}

pub spec fn is_declared(release: Release, declared: Set<Name>) -> Bool {
  any name in declared { is_named(release, name) }
}

spec fn is_explained(surveyed: Survey, declared: Set<Name>, at: Int) -> Bool {
  any index, release in surveyed.releases {
    is_declared(release, declared)
      and surveyed.verdict(index) is :listed(_)
      and covers(surveyed.lineup.footprints[index].bytes.spans, at)
  }
}

// The byte is in the release's evidence, and isn't explained.
spec fn is_unexplained(surveyed: Survey, declared: Set<Name>, index: Size, at: Int) -> Bool {
  surveyed.lineup.footprints.get(index) is some(footprint)
    and covers(footprint.bytes.spans, at)
    and not is_explained(surveyed, declared, at)
}

// README.md's table of checks, for a listed release.
spec fn is_true_row(row: ListedRow, surveyed: Survey, declared: Set<Name>) -> Bool {
  release = surveyed.releases.get(row.entry.index) else return false
  if is_declared(release, declared) {
    return row.unexplained is none and match row.entry.listing {
      :identified => row.check is :confirmed
      :ambiguous | :possible => row.check is :consistent
      :doubtful => row.check is :disputed
    }
  }

  match row.unexplained {
    some(run) => row.check is :undeclared and every at: Size {
      if at <= run.end {
        is_unexplained(surveyed, declared, row.entry.index, at) == (run.start <= at < run.end)
      }
    }
    none => (if row.entry.listing is :doubtful {
      row.check is :undeclared
    } else {
      row.check is :covered
    }) and every at: Size { not is_unexplained(surveyed, declared, row.entry.index, at) }
  }
}

// The row fails the check, and its name has no candidate or one that isn't listed.
spec fn is_true_absence(row: UnlistedRow, surveyed: Survey) -> Bool {
  row.check is :disputed | :unchecked
    and ((every release in surveyed.releases { not is_named(release, row.name) })
      or any index, release in surveyed.releases {
        is_named(release, row.name) and surveyed.verdict(index) is not :listed(_)
      })
}

spec fn has_listed(surveyed: Survey, name: Name) -> Bool {
  any index, release in surveyed.releases {
    is_named(release, name) and surveyed.verdict(index) is :listed(_)
  }
}

pub fn compare(standings: Standings, declared: Set<Name>) -> Comparison {
  // What's declared changes neither which releases are listed nor their verdicts.
  claim every row in result.listed { is_true_entry(row.entry, standings.survey) }
  claim every index in 0..standings.survey.releases.size {
    if standings.survey.verdict(index) is :listed(_) {
      any row in result.listed { row.entry.index == index }
    }
  }

  claim every row in result.listed { is_true_row(row, standings.survey, declared) }

  // No declared release goes without a row.
  claim every name in declared {
    has_listed(standings.survey, name) or any row in result.unlisted { row.name == name }
  }

  claim every row in result.unlisted {
    declared.has(row.name) and is_true_absence(row, standings.survey)
  }

  Comparison {
    listed: listed_rows(standings, declared),
    unlisted: unlisted_rows(standings, declared),
  }
}

fn name_of(release: Release) -> Name { Name { library: release.library, release: release.version } }

fn listed_rows(standings: Standings, declared: Set<Name>) -> List<ListedRow> {
  explained = explained_bytes(standings, declared)
  list.entries(standings).map(entry => listed_row(standings.survey, entry, declared, explained))
}

// The evidence of the releases that are both declared and listed.
fn explained_bytes(standings: Standings, declared: Set<Name>) -> Coverage {
  claim every at: Size {
    covers(result.spans, at) == is_explained(standings.survey, declared, at)
  }

  var spans = List<Span>()
  for index, release in standings.survey.releases {
    if declared.has(name_of(release)) and standings.standing(index) is :listed(_) {
      spans.extend(standings.survey.lineup.footprints[index].bytes.spans)
    }
  }

  Coverage.new(spans)
}

fn listed_row(
  surveyed: Survey,
  entry: Entry,
  declared: Set<Name>,
  explained: Coverage,
) -> ListedRow {
  if declared.has(name_of(surveyed.releases[entry.index])) {
    return ListedRow { entry, check: check_of_declared(:listed(entry.listing)), unexplained: none }
  }

  unexplained = surveyed.lineup.footprints[entry.index].bytes.first_run_outside(explained)
  is_covered = unexplained is none and entry.listing is not :doubtful
  ListedRow { entry, check: if is_covered { :covered } else { :undeclared }, unexplained }
}

fn unlisted_rows(standings: Standings, declared: Set<Name>) -> List<UnlistedRow> {
  claim every name in declared {
    has_listed(standings.survey, name) or any row in result { row.name == name }
  }

  claim every row in result {
    declared.has(row.name) and is_true_absence(row, standings.survey)
  }

  by_name = standings_by_name(standings)
  names = declared.keys().sorted()
  var rows = List<UnlistedRow>()
  for at, name in names {
    invariant every done in names[..at] {
      has_listed(standings.survey, done) or any row in rows { row.name == done }
    }

    invariant every row in rows {
      declared.has(row.name) and is_true_absence(row, standings.survey)
    }

    standing = by_name.get(name)
    if absence_of(standing) is some(absence) {
      rows.push(UnlistedRow { name, absence, check: check_of_declared(standing) })
    }
  }

  rows
}

fn standings_by_name(standings: Standings) -> Map<Name, Standing> {
  claim every release in standings.survey.releases { result.has(name_of(release)) }
  claim every name, standing in result {
    any index, release in standings.survey.releases {
      is_named(release, name)
        and (standing is :listed(_)) == (standings.survey.verdict(index) is :listed(_))
    }
  }

  var by_name = Map<Name, Standing>()
  for index, release in standings.survey.releases {
    by_name[name_of(release)] = standings.standing(index)
  }

  by_name
}

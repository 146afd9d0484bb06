// Decides where each release stands. The report, the list and the check all take their facts from
// here, so they can't disagree.
import ./footprints { Footprint }
import ./images { Placement }
import ./matches { BrokenMatch }
import ./objects { Release }
import ./patterns { Span }
import ./stretches { Region }
import ./survey { Survey, counts_as_match, has_match, is_inside }
import ./verdicts { Listing, Verdict }

// A survey with every release judged. Releases are named by their indexes.
pub type Standings {
  pub readonly survey: Survey,
  verdicts: List<Verdict>,
  // For each region, the releases whose bytes match there, whether or not their calls hold.
  matching: List<List<Size>>,
}
  claim @verdicts.size == @survey.releases.size
  claim every index, verdict in @verdicts { verdict == @survey.verdict(index) }
  claim are_matching_of(@matching, @survey)

// The part of the report that a candidate is in.
pub type Standing = listed(Listing) | ruled_out(Reason) | not_found | not_searched

// Why a release that has a match isn't listed.
pub type Reason =
  | outranked(Size)            // That listed release explains all that this one does, and more.
  | broken_calls(BrokenMatch)  // It has no evidence or conflict, and this is its first match.

pub data RuledOut { index: Size, reason: Reason }

// Releases of one library that have exactly the same evidence.
pub data Finding { listing: Listing, members: List<Size> }

// The releases in each part of the report.
pub data Contents {
  findings: List<Finding>,
  ruled_out: List<RuledOut> = [],
  not_found: List<Size> = [],
  not_searched: List<Size> = [],
}

pub fn Standings.new(take survey: Survey) -> Standings {
  claim identical(result.survey, old survey)

  matching = matching_releases(survey)
  judged = List.filled_by(survey.releases.size, index => survey.verdict(index))
  Standings { survey, verdicts: judged, matching }
}

// The release has a function that matches, and still isn't listed.
spec fn is_ruled_out(survey: Survey, index: Size) -> Bool {
  has_match(survey, index) and survey.verdict(index) is not :listed(_)
}

pub fn Standings.standing(self, index: Size) -> Standing {
  require index < @survey.releases.size
  claim every listing: Listing {
    (result == :listed(listing)) == (@survey.verdict(index) == :listed(listing))
  }

  claim (result is :ruled_out(_)) == is_ruled_out(@survey, index)

  proof survey.verdicts_rest_on_matches(@survey, index)

  functions = @survey.releases[index].functions
  match @verdicts[index] {
    :listed(listing) => :listed(listing)
    :outranked(by) => :ruled_out(:outranked(by))
    :no_evidence => if @survey.matches[index].broken.first() is some(first) {
      :ruled_out(:broken_calls(first))
    } else if functions.any(function => survey.is_searchable(function, @survey.min_bytes)) {
      :not_found
    } else {
      :not_searched
    }
  }
}

pub spec fn is_in_scope(release: Release, only: Str?) -> Bool {
  if only is some(library) { release.library == library } else { true }
}

pub spec fn has_fit_in(survey: Survey, only: Str?) -> Bool {
  any index, release in survey.releases {
    is_in_scope(release, only)
      and survey.verdict(index) is :listed(:identified | :ambiguous | :possible)
  }
}

// Whether a release that's asked about fits.
pub fn Standings.has_fit(self, only: Str?) -> Bool {
  claim result == has_fit_in(@survey, only)

  for index, release in @survey.releases {
    if @verdicts[index] is :listed(listing)
        and listing is not :doubtful
        and release.is_asked_about(only) {
      return true
    }
  }

  false
}

spec fn times_in(indexes: [Size], index: Size) -> Int { indexes.count(other => other == index) }

pub spec fn times_listed(findings: [Finding], index: Size) -> Int {
  findings.sum(finding => times_in(finding.members, index))
}

// Each member has the finding's verdict, and all have the same footprint.
spec fn is_true_finding(finding: Finding, judged: [Verdict], footprints: [Footprint]) -> Bool {
  finding.members.size > 0 and every member in finding.members {
    judged.get(member) == some(:listed(finding.listing))
      and footprints.get(member) == footprints.get(finding.members[0])
  }
}

// The surest come first.
pub fn Standings.findings(self, only: Str?) -> List<Finding> {
  claim every finding in result {
    is_true_finding(finding, @verdicts, @survey.lineup.footprints)
  }

  // Each listed release that's asked about is in exactly one finding, and no other is in any.
  claim every index, release in @survey.releases {
    times_listed(result, index)
      == if @verdicts[index] is :listed(_) and is_in_scope(release, only) { 1 } else { 0 }
  }

  footprints = @survey.lineup.footprints[..]
  var findings = List<Finding>()
  for index, verdict in @verdicts {
    invariant every finding in findings { is_true_finding(finding, @verdicts, footprints) }
    invariant every at, release in @survey.releases {
      times_listed(findings, at)
        == if at < index and @verdicts[at] is :listed(_) and is_in_scope(release, only) {
          1
        } else {
          0
        }
    }

    if not @survey.releases[index].is_asked_about(only) { continue }
    :listed(listing) = verdict else continue
    match findings.find_where(finding => footprints[finding.members[0]] == footprints[index]) {
      some(twin) => {
        proof verdicts.twins_are_listed_together(@survey.lineup, index, findings[twin].members[0])

        findings[twin].members.push(index)
      }
      none => findings.push(Finding { listing, members: [index] })
    }
  }

  findings.sorted_by(finding => Int(finding.listing))
}

spec fn times_shown(contents: Contents, index: Size) -> Int {
  times_listed(contents.findings, index)
    + contents.ruled_out.count(entry => entry.index == index)
    + times_in(contents.not_found, index)
    + times_in(contents.not_searched, index)
}

pub fn Standings.contents(self, only: Str?) -> Contents {
  // Each release that was asked about is there exactly once, and no other is.
  claim every index, release in @survey.releases {
    times_shown(result, index) == if is_in_scope(release, only) { 1 } else { 0 }
  }

  var contents = Contents { findings: @findings(only) }
  for index, release in @survey.releases {
    invariant every at, other in @survey.releases {
      times_shown(contents, at)
        == if is_in_scope(other, only) and (at < index or @verdicts[at] is :listed(_)) {
          1
        } else {
          0
        }
    }

    if not release.is_asked_about(only) { continue }
    match @standing(index) {
      :listed(_) => {}
      :ruled_out(reason) => contents.ruled_out.push(RuledOut { index, reason })
      :not_found => contents.not_found.push(index)
      :not_searched => contents.not_searched.push(index)
    }
  }

  contents
}

spec fn is_on_list(survey: Survey, library: Text) -> Bool {
  any index, release in survey.releases {
    release.library == library and survey.verdict(index) is :listed(_)
  }
}

// The library is asked about, and has a ruled-out release but no listed one.
pub spec fn is_only_ruled_out(survey: Survey, library: Text, only: Str?) -> Bool {
  not is_on_list(survey, library) and any index, release in survey.releases {
    release.library == library and is_in_scope(release, only) and is_ruled_out(survey, index)
  }
}

// Returns each library that's only ruled out, with the first of its releases that is.
pub fn Standings.unlisted_libraries(self, only: Str?) -> Map<Text, RuledOut> {
  claim every library: Text {
    result.has(library) == is_only_ruled_out(@survey, library, only)
  }

  var listed = Set<Text>()
  for index, release in @survey.releases {
    if @verdicts[index] is :listed(_) { _ = listed.add(release.library) }
  }

  prove every library: Text { listed.has(library) == is_on_list(@survey, library) }

  var unlisted = Map<Text, RuledOut>()
  for index, release in @survey.releases {
    invariant every library: Text {
      unlisted.has(library)
        == (not listed.has(library) and any done in 0..index {
          @survey.releases[done].library == library
            and is_in_scope(@survey.releases[done], only)
            and is_ruled_out(@survey, done)
        })
    }

    if listed.has(release.library) or unlisted.has(release.library) { continue }
    if release.is_asked_about(only) and @standing(index) is :ruled_out(reason) {
      unlisted[release.library] = RuledOut { index, reason }
    }
  }

  unlisted
}

pub spec fn has_match_in(survey: Survey, index: Size, extent: Span) -> Bool {
  survey.releases.get(index) is some(release) and any found: Placement {
    counts_as_match(survey, release, found) and is_inside(release, found, extent)
  }
}

spec fn are_matching_of(matching: [List<Size>], survey: Survey) -> Bool {
  matching.size == survey.regions.spans.size and every region, extent in survey.regions.spans {
    every index: Size {
      matching[region].has(index) == has_match_in(survey, index, extent)
    }
  }
}

fn matching_releases(survey: Survey) -> List<List<Size>> {
  claim are_matching_of(result, survey)

  var matching = List.filled(survey.regions.spans.size, List<Size>())
  for index, release in survey.releases {
    // This is why each region can index `matching` below.
    invariant matching.size == survey.regions.spans.size
    invariant every region, extent in survey.regions.spans {
      every other: Size {
        matching[region].has(other) == (other < index and has_match_in(survey, other, extent))
      }
    }

    spec before = matching
    matches = survey.all_matches(index)
    for i, placement in matches {
      invariant every region, extent in survey.regions.spans {
        every other: Size {
          matching[region].has(other)
            == (before[region].has(other)
              or (other == index
                and any found in matches[..i] { is_inside(release, found, extent) }))
        }
      }

      region = survey.regions.containing(placement.span(release)) else continue
      if matching[region].last() != index { matching[region].push(index) }
    }
  }

  matching
}

// The releases outside the finding that have a match in the region.
pub fn Standings.sharers(self, region: Region, finding: Finding) -> List<Size> {
  require region < @survey.regions.spans.size
  claim every other: Size {
    result.has(other)
      == (has_match_in(@survey, other, @survey.regions.spans[region])
        and not finding.members.has(other))
  }

  @matching[region].filter(other => not finding.members.has(other))
}

// Searches for every candidate, sorts out its matches, and gathers them into evidence.
import ./blame { is_blamed }
import ./calls { calls_hold }
import ./footprints { Footprint }
import ./images { Image, Placement, end_of, is_in_image }
import ./look_alikes { are_joined, is_small_and_local }
import ./matches { BrokenMatch, Matches }
import ./objects { Function, Release }
import ./patterns { Span }
import ./search
import ./stretches { Coverage, Region, Regions, bridges, covers, lies_in }
import ./verdicts { Lineup, Verdict }

// How many unpatched bytes a function needs to be evidence by itself.
pub type MinBytes = Int where it >= 1, "has to be at least 1"

// `matches` and `lineup` have an item for each release.
pub type Survey {
  pub readonly releases: [Release],
  pub readonly image: Image,
  pub readonly min_bytes: MinBytes,
  pub readonly matches: List<Matches>,
  pub readonly regions: Regions,
  pub readonly lineup: Lineup,
}
  claim @matches.size == @releases.size and @lineup.footprints.size == @releases.size
  claim every i, release in @releases {
    are_matches_of(@matches[i], @releases, release, @image, @min_bytes)
  }
  claim are_regions_of(@regions, @releases, @matches)
  claim every i, release in @releases {
    is_footprint_of(@lineup.footprints[i], release, @matches[i], @regions)
  }

spec fn is_long_enough(function: Function, min_bytes: Int) -> Bool {
  function.pattern.count(byte => byte is not none) >= min_bytes
}

pub spec fn is_match(release: Release, image: Image, min_bytes: Int, placement: Placement) -> Bool {
  is_in_image(release, image, placement)
    and is_long_enough(release.functions[placement.function], min_bytes)
}

pub spec fn looks_alike(release: Release, image: Image, min_bytes: Int, found: Placement) -> Bool {
  is_small_and_local(release, image, found) and every other: Placement {
    if is_match(release, image, min_bytes, other) { not are_joined(release, image, found, other) }
  }
}

// The function is long enough to be evidence by itself, it matches, and its calls hold.
pub spec fn stands_alone(release: Release, image: Image, min_bytes: Int, found: Placement) -> Bool {
  is_match(release, image, min_bytes, found) and calls_hold(release, image, found)
}

spec fn has_range(release: Release, image: Image, min_bytes: Int, start: Int, end: Int) -> Bool {
  any found: Placement {
    stands_alone(release, image, min_bytes, found)
      and found.start == start
      and end_of(release, found) == end
  }
}

// A counterpart is a short function with just the range of a long one in another release of its
// library. Both explain the same bytes, so that range can't tell the releases apart.
pub spec fn is_counterpart(
  releases: [Release],
  release: Release,
  image: Image,
  min_bytes: Int,
  found: Placement,
) -> Bool {
  end = end_of(release, found)
  is_in_image(release, image, found)
    and calls_hold(release, image, found)
    and not has_range(release, image, min_bytes, found.start, end)
    and any other in releases {
      other.library == release.library and has_range(other, image, min_bytes, found.start, end)
    }
}

// Every match whose calls don't hold is there with the right call blamed, and no other match is.
spec fn are_broken_of(all: [BrokenMatch], release: Release, image: Image, min_bytes: Int) -> Bool {
  (every found: Placement {
    (any broken in all { broken.placement == found })
      == (is_match(release, image, min_bytes, found) and not calls_hold(release, image, found))
  })
    and every broken in all {
      broken.is_look_alike == looks_alike(release, image, min_bytes, broken.placement)
        and is_blamed(release, image, broken.placement, broken.call)
    }
}

// What a release's own functions show, before it's compared with any other.
spec fn are_own_matches(matches: Matches, release: Release, image: Image, min_bytes: Int) -> Bool {
  are_broken_of(matches.broken, release, image, min_bytes) and every found: Placement {
    matches.confirmed.has(found) == stands_alone(release, image, min_bytes, found)
  }
}

// The same, with the counterparts confirmed too.
spec fn are_matches_of(
  matches: Matches,
  releases: [Release],
  release: Release,
  image: Image,
  min_bytes: Int,
) -> Bool {
  are_broken_of(matches.broken, release, image, min_bytes) and every found: Placement {
    matches.confirmed.has(found)
      == (stands_alone(release, image, min_bytes, found)
        or is_counterpart(releases, release, image, min_bytes, found))
  }
}

pub spec fn is_inside(release: Release, placement: Placement, outer: Span) -> Bool {
  outer.start <= placement.start and end_of(release, placement) <= outer.end
}

pub spec fn is_at(release: Release, placement: Placement, span: Span) -> Bool {
  span.start == placement.start and span.end == end_of(release, placement)
}

// One of the release's confirmed matches has all the bytes from `first` to `last`.
spec fn reaches(release: Release, matches: Matches, first: Int, last: Int) -> Bool {
  any found in matches.confirmed { found.start <= first and last < end_of(release, found) }
}

// The regions have just the confirmed matches' bytes, and are divided wherever no match would be.
spec fn are_regions_of(regions: Regions, releases: [Release], matches: [Matches]) -> Bool {
  matches.size == releases.size
    and (every i, release in releases {
      every found in matches[i].confirmed {
        any region in regions.spans { is_inside(release, found, region) }
      }
    })
    and (every at: Size {
      covers(regions.spans, at)
        == any i, release in releases { reaches(release, matches[i], at, at) }
    })
    and every at: Size {
      bridges(regions.spans, at)
        == any i, release in releases { reaches(release, matches[i], at - 1, at) }
    }
}

// Every confirmed match is evidence, and nothing else is. A broken one is a conflict, unless it's
// a look-alike or lies within a region.
spec fn is_footprint_of(
  footprint: Footprint,
  release: Release,
  matches: Matches,
  regions: Regions,
) -> Bool {
  footprint.library == release.library
    and (every region: Region {
      footprint.evidence.has(region)
        == (region < regions.spans.size
          and any found in matches.confirmed { is_inside(release, found, regions.spans[region]) })
    })
    and (every at: Size {
      covers(footprint.bytes.spans, at) == reaches(release, matches, at, at)
    })
    and every span: Span {
      footprint.conflicts.has(span) == is_conflict(release, matches.broken, regions, span)
    }
}

spec fn is_conflict(release: Release, broken: [BrokenMatch], regions: Regions, span: Span) -> Bool {
  (any found in broken {
    not found.is_look_alike and is_at(release, found.placement, span)
  }) and every region in regions.spans { not lies_in(span, region) }
}

pub fn is_searchable(function: Function, min_bytes: MinBytes) -> Bool {
  claim result == is_long_enough(function, min_bytes)

  patterns.fixed_size(function.pattern) >= min_bytes
}

pub fn Survey.new(releases: [Release], image: Image, min_bytes: MinBytes) -> Survey {
  claim identical(result.releases, releases)
    and identical(result.image, image)
    and result.min_bytes == min_bytes

  var matches = own_matches(releases, image, min_bytes)
  confirm_counterparts(edit matches, releases, image, min_bytes)
  regions = regions_of(releases, matches)
  var footprints = List<Footprint>()
  for i, release in releases { footprints.push(footprint_of(release, matches[i], regions)) }

  Survey { releases, image, min_bytes, matches, regions, lineup: Lineup.new(footprints) }
}

// The function is a match, whether or not its calls hold, or else it's a counterpart.
pub spec fn counts_as_match(survey: Survey, release: Release, found: Placement) -> Bool {
  is_match(release, survey.image, survey.min_bytes, found)
    or is_counterpart(survey.releases, release, survey.image, survey.min_bytes, found)
}

pub fn Survey.all_matches(self, index: Size) -> List<Placement> {
  require index < @releases.size
  claim every found: Placement {
    result.has(found) == counts_as_match(self, @releases[index], found)
  }

  @matches[index].confirmed + @matches[index].broken.map(broken => broken.placement)
}

pub fn Survey.verdict(self, index: Size) -> Verdict {
  require index < @releases.size

  @lineup.judge(index)
}

pub spec fn has_match(survey: Survey, index: Size) -> Bool {
  survey.releases.get(index) is some(release)
    and any found: Placement { counts_as_match(survey, release, found) }
}

pub proof fn verdicts_rest_on_matches(survey: Survey, index: Size) {
  require index < survey.releases.size
  claim has_match(survey, index)
    == (survey.verdict(index) is not :no_evidence or survey.matches[index].broken.size > 0)

  footprint = survey.lineup.footprints[index]
  prove if footprint.evidence.size > 0 { has_match(survey, index) } by {
    prove footprint.evidence.has(footprint.evidence.keys()[0])
    prove survey.matches[index].confirmed.size > 0
    prove survey.matches[index].confirmed.has(survey.matches[index].confirmed[0])
  }

  prove if footprint.conflicts.size > 0 { survey.matches[index].broken.size > 0 } by {
    prove footprint.conflicts.has(footprint.conflicts.keys()[0])
  }

  if survey.matches[index].broken.first() is some(broken) {
    prove is_match(survey.releases[index], survey.image, survey.min_bytes, broken.placement)
  }
}

fn own_matches(releases: [Release], image: Image, min_bytes: MinBytes) -> List<Matches> {
  claim result.size == releases.size
  claim every i, release in releases { are_own_matches(result[i], release, image, min_bytes) }

  placements = find_matches(releases, image, min_bytes)
  var matches = List<Matches>()
  for i, release in releases {
    own = Matches.new(release, image, placements[i])
    prove are_own_matches(own, release, image, min_bytes)
    matches.push(own)
  }

  matches
}

// Only a library's own ranges are tried, since a short function fills another's by chance.
fn confirm_counterparts(
  edit matches: List<Matches>,
  releases: [Release],
  image: Image,
  min_bytes: MinBytes,
) {
  proved require matches.size == releases.size
  proved require every i, release in releases {
    are_own_matches(matches[i], release, image, min_bytes)
  }

  claim matches.size == releases.size
  claim every i, release in releases {
    are_matches_of(matches[i], releases, release, image, min_bytes)
  }

  spec before = matches
  ranges = ranges_by_library(releases, matches)
  for i, release in releases {
    invariant matches.size == releases.size
    invariant every later in i..releases.size { identical(matches[later], before[later]) }
    invariant every done in 0..i {
      are_matches_of(matches[done], releases, releases[done], image, min_bytes)
    }

    own = confirmed_spans(release, matches[i])
    prove every span: Span {
      own.has(span) == has_range(release, image, min_bytes, span.start, span.end)
    }

    prove every span: Span {
      ranges[release.library].has(span) == any other in releases {
        other.library == release.library
          and has_range(other, image, min_bytes, span.start, span.end)
      }
    }

    lacking = ranges[release.library].difference(Set.of(own))
    further = short_matches(release, image, min_bytes, lacking)
    prove every found: Placement {
      (further.has(found) and calls_hold(release, image, found))
        == is_counterpart(releases, release, image, min_bytes, found)
    } by {
      if is_in_image(release, image, found) {
        span = found.span(release)
        prove further.has(found)
          == (lacking.has(span)
            and not is_long_enough(release.functions[found.function], min_bytes))
      }
    }

    matches[i].confirm_more(release, image, further)
  }
}

fn ranges_by_library(releases: [Release], matches: [Matches]) -> Map<Text, Set<Span>> {
  require matches.size == releases.size
  claim every release in releases { result.has(release.library) }
  claim every library: Text {
    every span: Span {
      (result.get(library) is some(spans) and spans.has(span)) == any r, release in releases {
        release.library == library
          and any found in matches[r].confirmed { is_at(release, found, span) }
      }
    }
  }

  var ranges = Map<Text, Set<Span>>()
  for i, release in releases {
    invariant every library: Text {
      every span: Span {
        (ranges.get(library) is some(spans) and spans.has(span)) == any r in 0..i {
          releases[r].library == library
            and any found in matches[r].confirmed { is_at(releases[r], found, span) }
        }
      }
    }

    ranges.get_or_insert(release.library, Set()).extend(confirmed_spans(release, matches[i]))
  }

  ranges
}

// Returns each place where a function that's too short to be searched for fills one of the ranges.
fn short_matches(
  release: Release,
  image: Image,
  min_bytes: MinBytes,
  ranges: Set<Span>,
) -> List<Placement> {
  claim every found: Placement {
    result.has(found)
      == (is_in_image(release, image, found)
        and not is_long_enough(release.functions[found.function], min_bytes)
        and any span in ranges { is_at(release, found, span) })
  }

  starts = starts_by_size(ranges)
  var matches = List<Placement>()
  for index, function in release.functions {
    invariant every found: Placement {
      matches.has(found)
        == (found.function < index
          and is_in_image(release, image, found)
          and not is_long_enough(release.functions[found.function], min_bytes)
          and any span in ranges { is_at(release, found, span) })
    }

    listed = starts.get(function.pattern.size) else continue
    if is_searchable(function, min_bytes) { continue }
    filled = listed.filter(start => patterns.matches(function.pattern, image.bytes, start))
    matches.append(filled.map(start => Placement { function: index, start }))
  }

  matches
}

fn starts_by_size(spans: Set<Span>) -> Map<Size, List<Size>> {
  claim every size: Size {
    every start: Size {
      (result.get(size) is some(listed) and listed.has(start))
        == any span in spans { span.start == start and span.end == start + size }
    }
  }

  var starts = Map<Size, List<Size>>()
  for span in spans {
    invariant every size: Size {
      every start: Size {
        (starts.get(size) is some(listed) and listed.has(start)) == any done in spans {
          not _rest.has(done) and done.start == start and done.end == start + size
        }
      }
    }

    starts.get_or_insert(span.end - span.start, []).push(span.start)
  }

  starts
}

// Returns each release's matches.
fn find_matches(releases: [Release], image: Image, min_bytes: MinBytes) -> List<List<Placement>> {
  claim result.size == releases.size
  claim every i, release in releases {
    every placement: Placement {
      result[i].has(placement) == is_match(release, image, min_bytes, placement)
    }
  }

  owners = searchable_functions(releases, min_bytes)
  wanted = owners.map(((release, function)) => releases[release].functions[function].pattern[..])
  found = search.find_all(wanted, image.bytes)
  var matches = List.filled(releases.size, List<Placement>())
  for i, starts in found {
    invariant every r, release in releases {
      every placement: Placement {
        matches[r].has(placement)
          == (is_in_image(release, image, placement) and owners[..i].has((r, placement.function)))
      }
    }

    (release, function) = owners[i]
    spec before = matches
    for j, start in starts {
      invariant every r in 0..releases.size {
        every placement: Placement {
          matches[r].has(placement)
            == (before[r].has(placement)
              or (r == release
                and placement.function == function
                and starts[..j].has(placement.start)))
        }
      }

      matches[release].push(Placement { function, start })
    }
  }

  matches
}

// Returns the index of each function that's long enough, after that of its release.
fn searchable_functions(releases: [Release], min_bytes: MinBytes) -> List<(Size, Size)> {
  claim every owner in result {
    owner.0 < releases.size
      and owner.1 < releases[owner.0].functions.size
      and is_long_enough(releases[owner.0].functions[owner.1], min_bytes)
  }

  claim every r, release in releases {
    every f, function in release.functions {
      if is_long_enough(function, min_bytes) { result.has((r, f)) }
    }
  }

  var owners = List<(Size, Size)>()
  for release_index, release in releases {
    for function_index, function in release.functions {
      if is_searchable(function, min_bytes) { owners.push((release_index, function_index)) }
    }
  }

  owners
}

fn regions_of(releases: [Release], matches: [Matches]) -> Regions {
  require matches.size == releases.size
  claim are_regions_of(result, releases, matches)

  var spans = Set<Span>()
  for i, release in releases {
    invariant every span in spans {
      any r in 0..i {
        any found in matches[r].confirmed { is_at(releases[r], found, span) }
      }
    }

    invariant every r in 0..i {
      every found in matches[r].confirmed {
        any span in spans { is_at(releases[r], found, span) }
      }
    }

    spans.extend(confirmed_spans(release, matches[i]))
  }

  Regions.new(spans.keys())
}

fn confirmed_spans(release: Release, matches: Matches) -> List<Span> {
  claim result.size == matches.confirmed.size
  claim every i, found in matches.confirmed { is_at(release, found, result[i]) }

  matches.confirmed.map(placement => placement.span(release))
}

fn footprint_of(release: Release, matches: Matches, regions: Regions) -> Footprint {
  claim is_footprint_of(result, release, matches, regions)

  spans = confirmed_spans(release, matches)
  var evidence = Set<Region>(), conflicts = Set<Span>()
  for i, span in spans {
    invariant every region: Region {
      evidence.has(region)
        == (region < regions.spans.size
          and any done in 0..i { lies_in(spans[done], regions.spans[region]) })
    }

    region = regions.containing(span) else panic("regions are made from the confirmed matches")
    _ = evidence.add(region)
  }

  // Inside a region, a broken match's bytes are explained by functions whose calls do hold.
  for at, broken in matches.broken {
    invariant every span: Span {
      conflicts.has(span) == is_conflict(release, matches.broken[..at], regions, span)
    }

    span = broken.placement.span(release)
    if not broken.is_look_alike and regions.containing(span) is none { _ = conflicts.add(span) }
  }

  Footprint { library: release.library, evidence, bytes: Coverage.new(spans), conflicts }
}

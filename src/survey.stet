// Runs the search and the call check for every candidate, and gathers the matches into evidence.
import ./calls { Checked, Image, Placement, is_in_image }
import ./objects { Function, Release }
import ./patterns { Span }
import ./search
import ./stretches { Coverage, Region, Regions }
import ./verdicts { Footprint }

// How many unpatched bytes a function needs to be evidence by itself.
pub type MinBytes = Int where it >= 1, "has to be at least 1"

// `checked` and `footprints` have an item for each release.
pub data Survey { checked: List<Checked>, regions: Regions, footprints: List<Footprint> }

spec fn is_long_enough(function: Function, min_bytes: Int) -> Bool {
  function.pattern.count(byte => byte is not none) >= min_bytes
}

pub spec fn is_match(release: Release, image: Image, min_bytes: Int, placement: Placement) -> Bool {
  is_in_image(release, image, placement)
    and is_long_enough(release.functions[placement.function], min_bytes)
}

pub fn is_searchable(function: Function, min_bytes: MinBytes) -> Bool {
  claim result == is_long_enough(function, min_bytes)

  patterns.fixed_size(function.pattern) >= min_bytes
}

pub fn Survey.new(releases: [Release], image: Image, min_bytes: MinBytes) -> Survey {
  matches = find_matches(releases, image, min_bytes)
  checked = List.filled_by(releases.size, i => calls.check(releases[i], image, matches[i]))
  var spans = Set<Span>()
  for i, release in releases {
    for placement in checked[i].confirmed { _ = spans.add(placement.span(release)) }
  }

  regions = Regions.new(spans.keys())
  footprints = List.filled_by(releases.size, i => footprint_of(releases[i], checked[i], regions))
  Survey { checked, regions, footprints }
}

// Returns each release's matches.
fn find_matches(releases: [Release], image: Image, min_bytes: MinBytes) -> List<List<Placement>> {
  claim result.size == releases.size
  claim every i, release in releases {
    every placement: Placement {
      result[i].has(placement) == is_match(release, image, min_bytes, placement)
    }
  }

  owners = searchable_functions(releases, min_bytes)
  wanted = owners.map(((release, function)) => releases[release].functions[function].pattern[..])
  found = search.find_all(wanted, image.bytes)
  var matches = List.filled(releases.size, List<Placement>())
  for i, starts in found {
    invariant matches.size == releases.size
    invariant every r, release in releases {
      every placement: Placement {
        matches[r].has(placement)
          == (is_in_image(release, image, placement) and owners[..i].has((r, placement.function)))
      }
    }

    (release, function) = owners[i]
    spec before = matches
    for j, start in starts {
      invariant matches.size == releases.size
      invariant every r in 0..releases.size {
        every placement: Placement {
          matches[r].has(placement)
            == (before[r].has(placement)
              or (r == release
                and placement.function == function
                and starts[..j].has(placement.start)))
        }
      }

      matches[release].push(Placement { function, start })
    }
  }

  matches
}

// Returns the index of each function that's long enough, after that of its release.
fn searchable_functions(releases: [Release], min_bytes: MinBytes) -> List<(Size, Size)> {
  claim every owner in result {
    owner.0 < releases.size
      and owner.1 < releases[owner.0].functions.size
      and is_long_enough(releases[owner.0].functions[owner.1], min_bytes)
  }

  claim every r, release in releases {
    every f, function in release.functions {
      if is_long_enough(function, min_bytes) { result.has((r, f)) }
    }
  }

  var owners = List<(Size, Size)>()
  for release_index, release in releases {
    for function_index, function in release.functions {
      if is_searchable(function, min_bytes) { owners.push((release_index, function_index)) }
    }
  }

  owners
}

spec fn is_accounted_for(span: Span, conflicts: Set<Span>, regions: Regions) -> Bool {
  conflicts.has(span)
    or any region in regions.spans { region.start <= span.start and span.end <= region.end }
}

fn footprint_of(release: Release, checked: Checked, regions: Regions) -> Footprint {
  // A look-alike is neither evidence nor a conflict.
  claim every region in result.evidence {
    any placement in checked.confirmed { regions.containing(placement.span(release)) == region }
  }

  claim every span in result.conflicts {
    any broken in checked.broken {
      not broken.is_look_alike and broken.placement.span(release) == span
    }
  }

  // Any other broken match is a conflict, unless it lies within a region.
  claim every broken in checked.broken {
    broken.is_look_alike
      or is_accounted_for(broken.placement.span(release), result.conflicts, regions)
  }

  spans = checked.confirmed.map(placement => placement.span(release))
  var evidence = Set<Region>(), conflicts = Set<Span>()
  for span in spans {
    region = regions.containing(span) else panic("regions are made from the confirmed matches")
    _ = evidence.add(region)
  }

  // Inside a region, a broken match's bytes are explained by functions whose calls do hold.
  for at, broken in checked.broken {
    invariant every done in checked.broken[..at] {
      done.is_look_alike or is_accounted_for(done.placement.span(release), conflicts, regions)
    }

    span = broken.placement.span(release)
    if not broken.is_look_alike and regions.containing(span) is none { _ = conflicts.add(span) }
  }

  Footprint { library: release.library, evidence, bytes: Coverage.new(spans), conflicts }
}

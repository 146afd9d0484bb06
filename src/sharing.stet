// Works out which evidence other libraries have too, and which of it can still choose between the
// releases of one library.
import ./footprints { Footprint }
import ./stretches { Region, covers_all }

// Another library has the region as evidence.
pub spec fn is_foreign(all: [Footprint], library: Text, region: Region) -> Bool {
  any other in all { other.library != library and other.evidence.has(region) }
}

// The outer release, such as an SDK, has every byte of evidence that the inner one has.
spec fn bundles(outer: Footprint, inner: Footprint) -> Bool {
  outer.library != inner.library and covers_all(outer.bytes, inner.bytes)
}

// Another library that has the region may have put it there, unless it bundles this release.
pub spec fn is_decisive(all: [Footprint], footprint: Footprint, region: Region) -> Bool {
  footprint.evidence.has(region) and every other in all {
    if other.library != footprint.library and other.evidence.has(region) {
      bundles(other, footprint)
    }
  }
}

pub data Sharing {
  // The regions that are evidence for more than one library.
  common: Set<Region>,
  // For each release, the evidence with which it can outrank another release of its library. That's
  // what isn't common, and what it has in common only with releases that bundle it.
  decisive: List<Set<Region>>,
}

pub spec fn is_sharing_of(sharing: Sharing, all: [Footprint]) -> Bool {
  are_common_of(sharing.common, all)
    and sharing.decisive.size == all.size
    and every i, footprint in all {
      every region: Region {
        sharing.decisive[i].has(region) == is_decisive(all, footprint, region)
      }
    }
}

pub fn Sharing.new(footprints: [Footprint]) -> Sharing {
  claim is_sharing_of(result, footprints)

  holders = holders_by_region(footprints)
  common = common_regions(footprints, holders)
  decisive = footprints.map(footprint => decisive_regions(footprints, common, holders, footprint))
  Sharing { common, decisive }
}

spec fn are_holders_of(holders: Map<Region, List<Size>>, all: [Footprint]) -> Bool {
  every region: Region {
    every index: Size {
      (holders.get(region) is some(listed) and listed.has(index))
        == (index < all.size and all[index].evidence.has(region))
    }
  }
}

// For each region, returns the releases that have it as evidence.
fn holders_by_region(footprints: [Footprint]) -> Map<Region, List<Size>> {
  claim are_holders_of(result, footprints)

  var holders = Map<Region, List<Size>>()
  for index, footprint in footprints {
    invariant are_holders_of(holders, footprints[..index])

    for own in footprint.evidence {
      invariant every region: Region {
        every at: Size {
          (holders.get(region) is some(listed) and listed.has(at))
            == (at <= index
              and footprints[at].evidence.has(region)
              and (at < index or not _rest.has(region)))
        }
      }

      holders.get_or_insert(own, []).push(index)
    }
  }

  holders
}

spec fn are_common_of(common: Set<Region>, all: [Footprint]) -> Bool {
  every footprint in all {
    every region in footprint.evidence {
      common.has(region) == is_foreign(all, footprint.library, region)
    }
  }
}

fn common_regions(footprints: [Footprint], holders: Map<Region, List<Size>>) -> Set<Region> {
  proved require are_holders_of(holders, footprints)
  claim are_common_of(result, footprints)

  var common = Set<Region>()
  for region, indexes in holders {
    invariant every footprint in footprints {
      every own in footprint.evidence {
        common.has(own) == (not _rest.has(own) and is_foreign(footprints, footprint.library, own))
      }
    }

    if spans_libraries(footprints, indexes) { _ = common.add(region) }
  }

  common
}

fn spans_libraries(footprints: [Footprint], indexes: [Size]) -> Bool {
  proved require every index in indexes { index < footprints.size }
  claim every index in indexes {
    result == any other in indexes { footprints[other].library != footprints[index].library }
  }

  indexes.any(index => footprints[index].library != footprints[indexes[0]].library)
}

// Returns the evidence that no other library has, apart from releases that bundle this one.
fn decisive_regions(
  footprints: [Footprint],
  common: Set<Region>,
  holders: Map<Region, List<Size>>,
  own: Footprint,
) -> Set<Region> {
  proved require are_holders_of(holders, footprints)
  proved require every region in own.evidence {
    common.has(region) == is_foreign(footprints, own.library, region)
  }

  claim every region: Region { result.has(region) == is_decisive(footprints, own, region) }

  if not own.evidence.has_any(common) { return own.evidence }
  counts_against = footprints.map(other => {
    other.library != own.library and not other.bytes.includes(own.bytes)
  })

  prove every at, other in footprints {
    counts_against[at] == (other.library != own.library and not bundles(other, own))
  }

  var decisive = Set<Region>()
  for next in own.evidence {
    invariant every region: Region {
      decisive.has(region) == (not _rest.has(region) and is_decisive(footprints, own, region))
    }

    if common.has(next) and holders[next].any(holder => counts_against[holder]) { continue }
    _ = decisive.add(next)
  }

  decisive
}

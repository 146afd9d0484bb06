// Decides which releases are listed, by comparing what each one explains of the image.
import ./patterns { Span }
import ./stretches { Coverage, Region, covers_all }

// `evidence` has the regions of the release's confirmed matches, and `bytes` is what they cover.
// `conflicts` are its matches whose calls are broken, and which no other match accounts for.
// Look-alikes are in none of these, so they can't sway a verdict.
pub data Footprint { library: Text, evidence: Set<Region>, bytes: Coverage, conflicts: Set<Span> }

pub type Listing =
  | identified  // It has evidence that no other listed release has.
  | ambiguous   // Its library has evidence of its own, but this release doesn't.
  | possible    // Other libraries have all of its evidence too.
  | doubtful    // It has conflicts.

// A release that's ruled out names a listed one, by its index.
pub type Verdict = listed(Listing) | ruled_out(Size) | no_evidence

pub spec fn explains_all(a: Footprint, b: Footprint) -> Bool {
  (every region in b.evidence { a.evidence.has(region) })
    and covers_all(a.bytes, b.bytes)
    and every span in b.conflicts { a.conflicts.has(span) }
}

spec fn is_foreign(all: [Footprint], library: Text, region: Region) -> Bool {
  any other in all { other.library != library and other.evidence.has(region) }
}

// The region that decides can't be another library's too, since that library may have put it there.
spec fn outranks(all: [Footprint], a: Footprint, b: Footprint) -> Bool {
  a.library == b.library and explains_all(a, b) and any region in a.evidence {
    not b.evidence.has(region) and not is_foreign(all, a.library, region)
  }
}

spec fn is_blank(footprint: Footprint) -> Bool {
  footprint.evidence.size == 0 and footprint.conflicts.size == 0
}

spec fn deserves_listing(all: [Footprint], footprint: Footprint) -> Bool {
  not is_blank(footprint) and every other in all { not outranks(all, other, footprint) }
}

// No other listed release has the region.
spec fn is_own(all: [Footprint], index: Size, region: Region) -> Bool {
  every at, other in all {
    at == index or not other.evidence.has(region) or not deserves_listing(all, other)
  }
}

// README.md's table of the four kinds.
spec fn due_listing(all: [Footprint], index: Size) -> Listing {
  footprint = all.get(index) else return :doubtful
  if footprint.conflicts.size > 0 { return :doubtful }
  if any region in footprint.evidence { is_own(all, index, region) } { return :identified }
  if every region in footprint.evidence { is_foreign(all, footprint.library, region) } {
    return :possible
  }

  :ambiguous
}

pub fn judge(all: [Footprint], index: Size) -> Verdict {
  require index < all.size
  claim (result is :listed(_)) == deserves_listing(all, all[index])
  claim (result is :no_evidence) == is_blank(all[index])
  claim if result is :listed(kind) { kind == due_listing(all, index) }

  // A library never drops out: what's ruled out is explained by a listed release of it.
  claim if result is :ruled_out(by) {
    by < all.size and outranks(all, all[by], all[index]) and deserves_listing(all, all[by])
  }

  // Shared functions never single out a release.
  claim if result is :listed(:identified) {
    every other in 0..all.size {
      other == index or any region in all[index].evidence { not all[other].evidence.has(region) }
    }
  }

  // A release is only called ambiguous if the list has another that it could be taken for.
  claim if result is :listed(:ambiguous) {
    any at, other in all {
      at != index
        and other.library == all[index].library
        and deserves_listing(all, other)
        and any region in all[index].evidence { other.evidence.has(region) }
    }
  }

  footprint = all[index]
  if footprint.evidence.is_empty() and footprint.conflicts.is_empty() { return :no_evidence }
  best = best_explanation(all, index)
  if best == index { :listed(listing(all, index)) } else { :ruled_out(best) }
}

spec fn are_twins(a: Footprint, b: Footprint) -> Bool {
  a.library == b.library and explains_all(a, b) and explains_all(b, a)
}

pub proof fn twins_are_listed_together(all: [Footprint], a: Size, b: Size) {
  require a < all.size, b < all.size, are_twins(all[a], all[b])
  claim (judge(all, a) is :listed(_)) == (judge(all, b) is :listed(_))
  claim if judge(all, a) is :listed(kind) { judge(all, b) == :listed(kind) }
  claim a == b or judge(all, a) is not :listed(:identified)

  prove every other in all { outranks(all, other, all[a]) == outranks(all, other, all[b]) }
}

// Returns a release that nothing outranks, and that is either this one or outranks it. One pass is
// enough, since outranking is transitive.
fn best_explanation(all: [Footprint], index: Size) -> Size {
  require index < all.size
  claim result < all.size
  claim result == index or outranks(all, all[result], all[index])
  claim every other in all { not outranks(all, other, all[result]) }

  var best = index
  for at, other in all {
    // An earlier release that outranked the new best would have outranked the old one too.
    invariant every earlier in 0..at { not outranks(all, all[earlier], all[best]) }

    if deciding_region(all, other, all[best]) is not none { best = at }
  }

  best
}

// If a outranks b, returns the first region that shows it.
pub fn deciding_region(all: [Footprint], a: Footprint, b: Footprint) -> Region? {
  claim (result is not none) == outranks(all, a, b)

  if a.library != b.library or not a.conflicts.has_all(b.conflicts) { return none }
  if not a.evidence.has_all(b.evidence) or not a.bytes.includes(b.bytes) { return none }
  for region in a.evidence {
    if not b.evidence.has(region) and not is_in_other_library(all, a.library, region) {
      return region
    }
  }

  none
}

fn is_in_other_library(all: [Footprint], library: Text, region: Region) -> Bool {
  claim result == is_foreign(all, library, region)

  all.any(other => other.evidence.has(region) and other.library != library)
}

fn listing(all: [Footprint], index: Size) -> Listing {
  require index < all.size
  claim result == due_listing(all, index)
  claim if result is :identified {
    every other in 0..all.size {
      other == index or any region in all[index].evidence { not all[other].evidence.has(region) }
    }
  }

  footprint = all[index]
  if not footprint.conflicts.is_empty() { return :doubtful }

  rivals = rivals_of(all, index)
  prove every region in footprint.evidence {
    is_own(all, index, region) == every rival in rivals { not all[rival].evidence.has(region) }
  } by {
    rivals_stand_for_the_listed(all, index, region)
  }

  if footprint.evidence.any(region => not rivals.any(rival => all[rival].evidence.has(region))) {
    :identified
  } else if footprint.evidence.all(region => is_in_other_library(all, footprint.library, region)) {
    :possible
  } else {
    :ambiguous
  }
}

// A rival that's ruled out leaves its regions with a listed release, which isn't this one.
proof fn rivals_stand_for_the_listed(all: [Footprint], index: Size, region: Region) {
  require index < all.size
  claim is_own(all, index, region) == every at, other in all {
    at == index or not other.evidence.has(region) or outranks(all, all[index], other)
  }

  prove every at in 0..all.size {
    if at != index and all[at].evidence.has(region) and not outranks(all, all[index], all[at]) {
      not is_own(all, index, region)
    }
  } by {
    best = best_explanation(all, at)
    if at != index and all[at].evidence.has(region) and not outranks(all, all[index], all[at]) {
      prove best != index and all[best].evidence.has(region)
      prove deserves_listing(all, all[best])
    }
  }
}

// Returns the other releases that this one doesn't outrank.
fn rivals_of(all: [Footprint], index: Size) -> List<Size> {
  require index < all.size
  claim every rival in result {
    rival < all.size and rival != index and not outranks(all, all[index], all[rival])
  }

  claim every other in 0..all.size {
    other == index or result.has(other) or outranks(all, all[index], all[other])
  }

  var rivals = List<Size>()
  for at, other in all {
    if at != index and deciding_region(all, all[index], other) is none { rivals.push(at) }
  }

  rivals
}

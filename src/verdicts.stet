// Decides which releases are listed, by comparing what each one explains of the image.
part proofs/verdicts

import ./footprints { Footprint, explains_all }
import ./sharing { Sharing, is_decisive, is_foreign, is_sharing_of }
import ./stretches { Region }

pub type Listing =
  | identified  // It has evidence that no other listed release has.
  | ambiguous   // Its library has evidence of its own, but this release doesn't.
  | possible    // Other libraries have all of its evidence too.
  | doubtful    // It has conflicts.

// A release that's outranked names a listed one, by its index. One with `no_evidence` has no
// conflict either.
pub type Verdict = listed(Listing) | outranked(Size) | no_evidence

// Every candidate's footprint, ready to be compared with the others.
//
// `ranks` is only a shortcut, and never changes a verdict. A release can only outrank one that has
// a lower rank, so most pairs are settled without reading their evidence.
pub type Lineup { pub readonly footprints: List<Footprint>, sharing: Sharing, ranks: List<Size> }
  claim is_sharing_of(@sharing, @footprints)
  claim are_ranks_of(@ranks, @footprints)

pub fn Lineup.new(take footprints: List<Footprint>) -> Lineup {
  claim identical(result.footprints, old footprints)

  sharing = Sharing.new(footprints)
  ranks = ranks_of(footprints, sharing)
  Lineup { footprints, sharing, ranks }
}

spec fn outranks(all: [Footprint], a: Footprint, b: Footprint) -> Bool {
  a.library == b.library
    and explains_all(a, b)
    and any region in a.evidence { not b.evidence.has(region) and is_decisive(all, a, region) }
}

spec fn is_blank(footprint: Footprint) -> Bool {
  footprint.evidence.size == 0 and footprint.conflicts.size == 0
}

spec fn deserves_listing(all: [Footprint], footprint: Footprint) -> Bool {
  not is_blank(footprint) and every other in all { not outranks(all, other, footprint) }
}

// No other listed release has the region.
spec fn is_own(all: [Footprint], index: Size, region: Region) -> Bool {
  every at, other in all {
    at == index or not other.evidence.has(region) or not deserves_listing(all, other)
  }
}

// README.md's table of the four kinds.
spec fn due_listing(all: [Footprint], index: Size) -> Listing {
  footprint = all.get(index) else return :doubtful
  if footprint.conflicts.size > 0 { return :doubtful }
  if any region in footprint.evidence { is_own(all, index, region) } { return :identified }
  if every region in footprint.evidence { is_foreign(all, footprint.library, region) } {
    return :possible
  }

  :ambiguous
}

pub fn Lineup.judge(self, index: Size) -> Verdict {
  require index < @footprints.size
  claim (result is :listed(_)) == deserves_listing(@footprints, @footprints[index])
  claim (result is :no_evidence) == is_blank(@footprints[index])
  claim if result is :listed(kind) { kind == due_listing(@footprints, index) }

  // A library never drops out: what's outranked is explained by a listed release of it.
  claim if result is :outranked(by) {
    by < @footprints.size
      and outranks(@footprints, @footprints[by], @footprints[index])
      and deserves_listing(@footprints, @footprints[by])
  }

  // Shared functions never single out a release.
  claim if result is :listed(:identified) {
    every other in 0..@footprints.size {
      other == index
        or any region in @footprints[index].evidence { not @footprints[other].evidence.has(region) }
    }
  }

  claim if result is :listed(:identified) {
    any region in @footprints[index].evidence {
      not is_foreign(@footprints, @footprints[index].library, region)
    }
  }

  // A release is only called ambiguous if the list has another that it could be taken for.
  claim if result is :listed(:ambiguous) {
    any at, other in @footprints {
      at != index
        and other.library == @footprints[index].library
        and deserves_listing(@footprints, other)
        and any region in @footprints[index].evidence { other.evidence.has(region) }
    }
  }

  footprint = @footprints[index]
  if footprint.evidence.is_empty() and footprint.conflicts.is_empty() { return :no_evidence }
  best = @best_explanation(index)
  if best == index { :listed(@listing(index)) } else { :outranked(best) }
}

spec fn are_twins(a: Footprint, b: Footprint) -> Bool {
  a.library == b.library and explains_all(a, b) and explains_all(b, a)
}

pub proof fn twins_are_listed_together(lineup: Lineup, a: Size, b: Size) {
  require a < lineup.footprints.size,
    b < lineup.footprints.size,
    are_twins(lineup.footprints[a], lineup.footprints[b])
  claim (lineup.judge(a) is :listed(_)) == (lineup.judge(b) is :listed(_))
  claim if lineup.judge(a) is :listed(kind) { lineup.judge(b) == :listed(kind) }
  claim a == b or lineup.judge(a) is not :listed(:identified)

  prove every other in lineup.footprints {
    outranks(lineup.footprints, other, lineup.footprints[a])
      == outranks(lineup.footprints, other, lineup.footprints[b])
  }

  prove if deserves_listing(lineup.footprints, lineup.footprints[a]) {
    due_listing(lineup.footprints, a) == due_listing(lineup.footprints, b)
  }
}

// Returns a release that nothing outranks, and that is either this one or outranks it. One pass is
// enough, since outranking is transitive.
fn Lineup.best_explanation(self, index: Size) -> Size {
  require index < @footprints.size
  claim result < @footprints.size
  claim result == index or outranks(@footprints, @footprints[result], @footprints[index])
  claim every other in @footprints { not outranks(@footprints, other, @footprints[result]) }

  var best = index
  for at in 0..@footprints.size {
    // An earlier release that outranked the new best would have outranked the old one too.
    invariant every earlier in 0..at {
      not outranks(@footprints, @footprints[earlier], @footprints[best])
    }

    if @deciding_region(at, best) is not none { best = at }
  }

  best
}

// If a outranks b, returns the first region that shows it.
pub fn Lineup.deciding_region(self, a: Size, b: Size) -> Region? {
  require a < @footprints.size, b < @footprints.size
  claim (result is not none) == outranks(@footprints, @footprints[a], @footprints[b])

  winner = @footprints[a]
  loser = @footprints[b]

  // Related releases have nearly the same evidence, which is slow to compare.
  if @ranks[a] <= @ranks[b] { return none }

  if winner.library != loser.library or not winner.conflicts.has_all(loser.conflicts) {
    return none
  }

  if not winner.evidence.has_all(loser.evidence) or not winner.bytes.includes(loser.bytes) {
    return none
  }

  for region in @sharing.decisive[a] {
    if not loser.evidence.has(region) { return region }
  }

  none
}

fn Lineup.listing(self, index: Size) -> Listing {
  require index < @footprints.size
  claim result == due_listing(@footprints, index)

  footprint = @footprints[index]
  if not footprint.conflicts.is_empty() { return :doubtful }

  rivals = @rivals_of(index)
  prove every region in footprint.evidence {
    is_own(@footprints, index, region)
      == every rival in rivals { not @footprints[rival].evidence.has(region) }
  } by {
    rivals_stand_for_the_listed(self, index, region)
  }

  has_own = footprint.evidence.any(region => {
    not rivals.any(rival => @footprints[rival].evidence.has(region))
  })

  if has_own { return :identified }
  if @sharing.common.has_all(footprint.evidence) { :possible } else { :ambiguous }
}

// Returns the other releases that this one doesn't outrank.
fn Lineup.rivals_of(self, index: Size) -> List<Size> {
  require index < @footprints.size
  claim every rival in result {
    rival < @footprints.size
      and rival != index
      and not outranks(@footprints, @footprints[index], @footprints[rival])
  }

  claim every other in 0..@footprints.size {
    other == index
      or result.has(other)
      or outranks(@footprints, @footprints[index], @footprints[other])
  }

  var rivals = List<Size>()
  for at in 0..@footprints.size {
    if at != index and @deciding_region(index, at) is none { rivals.push(at) }
  }

  rivals
}

spec fn are_ranks_of(ranks: [Size], all: [Footprint]) -> Bool {
  ranks.size == all.size and every a in 0..all.size {
    every b in 0..all.size {
      if outranks(all, all[a], all[b]) { ranks[a] > ranks[b] }
    }
  }
}

// A release's rank counts its regions that are decisive for any release of its library.
fn ranks_of(footprints: [Footprint], sharing: Sharing) -> List<Size> {
  proved require is_sharing_of(sharing, footprints)
  claim are_ranks_of(result, footprints)

  var by_library = Map<Text, Set<Region>>()
  for i, footprint in footprints {
    invariant every done in 0..i {
      by_library.get(footprints[done].library) is some(regions)
        and every region in sharing.decisive[done] { regions.has(region) }
    }

    by_library.get_or_insert(footprint.library, Set()).add_all(sharing.decisive[i])
  }

  counted =
    footprints.map(footprint => footprint.evidence.intersection(by_library[footprint.library]))
  prove every a in 0..footprints.size {
    every b in 0..footprints.size {
      if outranks(footprints, footprints[a], footprints[b]) { counted[a].size > counted[b].size }
    }
  } by {
    if counted[a].size <= counted[b].size {
      no_larger_superset_adds_nothing(counted[a], counted[b])
    }
  }

  counted.map(regions => regions.size)
}

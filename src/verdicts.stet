// Decides which releases are listed, by comparing what each one explains of the image.
import ./patterns { Span }
import ./stretches { Coverage, Region, covers_all }

// `evidence` has the regions of the release's confirmed matches, and `bytes` is what they cover.
// `conflicts` are its matches whose calls are broken, and which no other match accounts for.
// Look-alikes are in none of these, so they can't sway a verdict.
pub data Footprint { library: Text, evidence: Set<Region>, bytes: Coverage, conflicts: Set<Span> }

pub type Listing =
  | identified  // It has evidence that no other listed release has.
  | ambiguous   // Its library has evidence of its own, but this release doesn't.
  | possible    // Other libraries have all of its evidence too.
  | doubtful    // It has conflicts.

// A release that's ruled out names a listed one, by its index.
pub type Verdict = listed(Listing) | ruled_out(Size) | no_evidence

// Every candidate's footprint. For each, `exclusive` is the evidence that no other library has, and
// `decisive` is the evidence that can rule out another release, which then has a lower rank.
pub type Lineup {
  pub readonly footprints: List<Footprint>,
  exclusive: List<Set<Region>>,
  decisive: List<Set<Region>>,
  ranks: List<Size>,
}
  claim @exclusive.size == @footprints.size
  claim every i, footprint in @footprints {
    every region: Region {
      @exclusive[i].has(region)
        == (footprint.evidence.has(region)
          and not is_foreign(@footprints, footprint.library, region))
    }
  }
  claim are_decisive_of(@decisive, @footprints)
  claim are_ranks_of(@ranks, @footprints)

pub fn Lineup.new(take footprints: List<Footprint>) -> Lineup {
  claim identical(result.footprints, old footprints)

  common = common_regions(footprints)
  exclusive = footprints.map(footprint => footprint.evidence.difference(common))
  holders = holders_by_region(footprints)
  decisive = footprints.map(footprint => decisive_regions(footprints, common, holders, footprint))
  ranks = ranks_of(footprints, decisive)
  Lineup { footprints, exclusive, decisive, ranks }
}

spec fn are_decisive_of(decisive: [Set<Region>], all: [Footprint]) -> Bool {
  decisive.size == all.size and every i, footprint in all {
    every region: Region {
      decisive[i].has(region) == is_decisive(all, footprint, region)
    }
  }
}

spec fn are_ranks_of(ranks: [Size], all: [Footprint]) -> Bool {
  ranks.size == all.size and every a in 0..all.size {
    every b in 0..all.size {
      if outranks(all, all[a], all[b]) { ranks[a] > ranks[b] }
    }
  }
}

// A release's rank counts its regions that are decisive for any release of its library.
fn ranks_of(footprints: [Footprint], decisive: [Set<Region>]) -> List<Size> {
  proved require are_decisive_of(decisive, footprints)
  claim are_ranks_of(result, footprints)

  var by_library = Map<Text, Set<Region>>()
  for i, footprint in footprints {
    invariant every done in 0..i {
      by_library.get(footprints[done].library) is some(regions)
        and every region in decisive[done] { regions.has(region) }
    }

    by_library.get_or_insert(footprint.library, Set()).add_all(decisive[i])
  }

  counted =
    footprints.map(footprint => footprint.evidence.intersection(by_library[footprint.library]))
  prove every a in 0..footprints.size {
    every b in 0..footprints.size {
      if outranks(footprints, footprints[a], footprints[b]) { counted[a].size > counted[b].size }
    }
  } by {
    if counted[a].size <= counted[b].size {
      no_larger_superset_adds_nothing(counted[a], counted[b])
    }
  }

  counted.map(regions => regions.size)
}

spec fn are_holders_of(holders: Map<Region, List<Size>>, all: [Footprint]) -> Bool {
  every region: Region {
    every index: Size {
      (holders.get(region) is some(listed) and listed.has(index))
        == (index < all.size and all[index].evidence.has(region))
    }
  }
}

// For each region, returns the releases that have it as evidence.
fn holders_by_region(footprints: [Footprint]) -> Map<Region, List<Size>> {
  claim are_holders_of(result, footprints)

  var holders = Map<Region, List<Size>>()
  for index, footprint in footprints {
    invariant are_holders_of(holders, footprints[..index])

    for own in footprint.evidence {
      invariant every region: Region {
        every at: Size {
          (holders.get(region) is some(listed) and listed.has(at))
            == (at <= index
              and footprints[at].evidence.has(region)
              and (at < index or not _rest.has(region)))
        }
      }

      holders.get_or_insert(own, []).push(index)
    }
  }

  holders
}

// Returns the evidence that no other library has, apart from releases that bundle this one.
fn decisive_regions(
  footprints: [Footprint],
  common: Set<Region>,
  holders: Map<Region, List<Size>>,
  own: Footprint,
) -> Set<Region> {
  proved require are_holders_of(holders, footprints)
  proved require every region in own.evidence {
    common.has(region) == is_foreign(footprints, own.library, region)
  }

  claim every region: Region { result.has(region) == is_decisive(footprints, own, region) }

  if not own.evidence.has_any(common) { return own.evidence }
  counts_against = footprints.map(other => {
    other.library != own.library and not other.bytes.includes(own.bytes)
  })

  prove every at, other in footprints {
    counts_against[at] == (other.library != own.library and not bundles(other, own))
  }

  var decisive = Set<Region>()
  for next in own.evidence {
    invariant every region: Region {
      decisive.has(region) == (not _rest.has(region) and is_decisive(footprints, own, region))
    }

    if common.has(next) and holders[next].any(holder => counts_against[holder]) { continue }
    _ = decisive.add(next)
  }

  decisive
}

// Returns the regions that are evidence for more than one library.
fn common_regions(footprints: [Footprint]) -> Set<Region> {
  claim every footprint in footprints {
    every region in footprint.evidence {
      result.has(region) == is_foreign(footprints, footprint.library, region)
    }
  }

  var by_library = Map<Text, Set<Region>>()
  for i, footprint in footprints {
    invariant every library: Text {
      every region: Region {
        (by_library.get(library) is some(regions) and regions.has(region))
          == any done in footprints[..i] { done.library == library and done.evidence.has(region) }
      }
    }

    by_library.get_or_insert(footprint.library, Set()).add_all(footprint.evidence)
  }

  common = in_several(by_library)
  prove every footprint in footprints {
    every region in footprint.evidence {
      common.has(region) == is_foreign(footprints, footprint.library, region)
    }
  } by {
    prove by_library.get(footprint.library) is some(own) and own.has(region)
    prove every other in footprints {
      if other.evidence.has(region) {
        by_library.get(other.library) is some(theirs) and theirs.has(region)
      }
    }

    prove every other in footprints {
      if other.library != footprint.library and other.evidence.has(region) { common.has(region) }
    }

    prove common.has(region)
      == any other, theirs in by_library { other != footprint.library and theirs.has(region) }
  }

  common
}

fn in_several(by_library: Map<Text, Set<Region>>) -> Set<Region> {
  claim every region: Region {
    result.has(region) == any a, first in by_library {
      first.has(region) and any b, second in by_library { a != b and second.has(region) }
    }
  }

  var seen = Set<Region>(), again = Set<Region>()
  for _, regions in by_library {
    invariant every region: Region {
      seen.has(region) == any a, first in by_library { not _rest.has(a) and first.has(region) }
    }

    invariant every region: Region {
      again.has(region) == any a, first in by_library {
        not _rest.has(a)
          and first.has(region)
          and any b, second in by_library { not _rest.has(b) and a != b and second.has(region) }
      }
    }

    again.add_all(regions.intersection(seen))
    seen.add_all(regions)
  }

  again
}

pub spec fn explains_all(a: Footprint, b: Footprint) -> Bool {
  (every region in b.evidence { a.evidence.has(region) })
    and covers_all(a.bytes, b.bytes)
    and every span in b.conflicts { a.conflicts.has(span) }
}

pub spec fn is_foreign(all: [Footprint], library: Text, region: Region) -> Bool {
  any other in all { other.library != library and other.evidence.has(region) }
}

spec fn bundles(outer: Footprint, inner: Footprint) -> Bool {
  outer.library != inner.library and covers_all(outer.bytes, inner.bytes)
}

// Another library that has the region may have put it there, unless it bundles this release.
spec fn is_decisive(all: [Footprint], footprint: Footprint, region: Region) -> Bool {
  footprint.evidence.has(region) and every other in all {
    if other.library != footprint.library and other.evidence.has(region) {
      bundles(other, footprint)
    }
  }
}

spec fn outranks(all: [Footprint], a: Footprint, b: Footprint) -> Bool {
  a.library == b.library
    and explains_all(a, b)
    and any region in a.evidence { not b.evidence.has(region) and is_decisive(all, a, region) }
}

spec fn is_blank(footprint: Footprint) -> Bool {
  footprint.evidence.size == 0 and footprint.conflicts.size == 0
}

spec fn deserves_listing(all: [Footprint], footprint: Footprint) -> Bool {
  not is_blank(footprint) and every other in all { not outranks(all, other, footprint) }
}

// No other listed release has the region.
spec fn is_own(all: [Footprint], index: Size, region: Region) -> Bool {
  every at, other in all {
    at == index or not other.evidence.has(region) or not deserves_listing(all, other)
  }
}

// README.md's table of the four kinds.
spec fn due_listing(all: [Footprint], index: Size) -> Listing {
  footprint = all.get(index) else return :doubtful
  if footprint.conflicts.size > 0 { return :doubtful }
  if any region in footprint.evidence { is_own(all, index, region) } { return :identified }
  if every region in footprint.evidence { is_foreign(all, footprint.library, region) } {
    return :possible
  }

  :ambiguous
}

pub fn Lineup.judge(self, index: Size) -> Verdict {
  require index < @footprints.size
  claim (result is :listed(_)) == deserves_listing(@footprints, @footprints[index])
  claim (result is :no_evidence) == is_blank(@footprints[index])
  claim if result is :listed(kind) { kind == due_listing(@footprints, index) }

  // A library never drops out: what's ruled out is explained by a listed release of it.
  claim if result is :ruled_out(by) {
    by < @footprints.size
      and outranks(@footprints, @footprints[by], @footprints[index])
      and deserves_listing(@footprints, @footprints[by])
  }

  // Shared functions never single out a release.
  claim if result is :listed(:identified) {
    every other in 0..@footprints.size {
      other == index
        or any region in @footprints[index].evidence { not @footprints[other].evidence.has(region) }
    }
  }

  claim if result is :listed(:identified) {
    any region in @footprints[index].evidence {
      not is_foreign(@footprints, @footprints[index].library, region)
    }
  }

  // A release is only called ambiguous if the list has another that it could be taken for.
  claim if result is :listed(:ambiguous) {
    any at, other in @footprints {
      at != index
        and other.library == @footprints[index].library
        and deserves_listing(@footprints, other)
        and any region in @footprints[index].evidence { other.evidence.has(region) }
    }
  }

  footprint = @footprints[index]
  if footprint.evidence.is_empty() and footprint.conflicts.is_empty() { return :no_evidence }
  best = @best_explanation(index)
  if best == index { :listed(@listing(index)) } else { :ruled_out(best) }
}

spec fn are_twins(a: Footprint, b: Footprint) -> Bool {
  a.library == b.library and explains_all(a, b) and explains_all(b, a)
}

pub proof fn twins_are_listed_together(lineup: Lineup, a: Size, b: Size) {
  require a < lineup.footprints.size,
    b < lineup.footprints.size,
    are_twins(lineup.footprints[a], lineup.footprints[b])
  claim (lineup.judge(a) is :listed(_)) == (lineup.judge(b) is :listed(_))
  claim if lineup.judge(a) is :listed(kind) { lineup.judge(b) == :listed(kind) }
  claim a == b or lineup.judge(a) is not :listed(:identified)

  prove every other in lineup.footprints {
    outranks(lineup.footprints, other, lineup.footprints[a])
      == outranks(lineup.footprints, other, lineup.footprints[b])
  }
}

// Returns a release that nothing outranks, and that is either this one or outranks it. One pass is
// enough, since outranking is transitive.
fn Lineup.best_explanation(self, index: Size) -> Size {
  require index < @footprints.size
  claim result < @footprints.size
  claim result == index or outranks(@footprints, @footprints[result], @footprints[index])
  claim every other in @footprints { not outranks(@footprints, other, @footprints[result]) }

  var best = index
  for at in 0..@footprints.size {
    // An earlier release that outranked the new best would have outranked the old one too.
    invariant every earlier in 0..at {
      not outranks(@footprints, @footprints[earlier], @footprints[best])
    }

    if @deciding_region(at, best) is not none { best = at }
  }

  best
}

// If a outranks b, returns the first region that shows it.
pub fn Lineup.deciding_region(self, a: Size, b: Size) -> Region? {
  require a < @footprints.size, b < @footprints.size
  claim (result is not none) == outranks(@footprints, @footprints[a], @footprints[b])

  winner = @footprints[a]
  loser = @footprints[b]

  // This settles most pairs without reading their evidence, which is often nearly the same.
  if @ranks[a] <= @ranks[b] { return none }

  if winner.library != loser.library or not winner.conflicts.has_all(loser.conflicts) {
    return none
  }

  if not winner.evidence.has_all(loser.evidence) or not winner.bytes.includes(loser.bytes) {
    return none
  }

  for region in @decisive[a] {
    if not loser.evidence.has(region) { return region }
  }

  none
}

proof fn no_larger_superset_adds_nothing(a: Set<Region>, b: Set<Region>) {
  require a.size <= b.size
  claim if every region in b { a.has(region) } {
    every region in a { b.has(region) }
  }

  if every region in b { a.has(region) } { pigeonhole(b.keys(), region => region, a.keys()) }
}

fn Lineup.listing(self, index: Size) -> Listing {
  require index < @footprints.size
  claim result == due_listing(@footprints, index)
  claim if result is :identified {
    every other in 0..@footprints.size {
      other == index
        or any region in @footprints[index].evidence { not @footprints[other].evidence.has(region) }
    }
  }

  claim if result is :identified {
    any region in @footprints[index].evidence {
      not is_foreign(@footprints, @footprints[index].library, region)
    }
  }

  footprint = @footprints[index]
  if not footprint.conflicts.is_empty() { return :doubtful }

  rivals = @rivals_of(index)
  prove every region in footprint.evidence {
    is_own(@footprints, index, region)
      == every rival in rivals { not @footprints[rival].evidence.has(region) }
  } by {
    rivals_stand_for_the_listed(self, index, region)
  }

  has_own = footprint.evidence.any(region => {
    not rivals.any(rival => @footprints[rival].evidence.has(region))
  })

  if has_own { :identified } else if @exclusive[index].is_empty() { :possible } else { :ambiguous }
}

// A rival that's ruled out leaves its regions with a listed release, which isn't this one.
proof fn rivals_stand_for_the_listed(lineup: Lineup, index: Size, region: Region) {
  require index < lineup.footprints.size
  claim is_own(lineup.footprints, index, region) == every at, other in lineup.footprints {
    at == index
      or not other.evidence.has(region)
      or outranks(lineup.footprints, lineup.footprints[index], other)
  }

  prove every at in 0..lineup.footprints.size {
    if at != index
        and lineup.footprints[at].evidence.has(region)
        and not outranks(lineup.footprints, lineup.footprints[index], lineup.footprints[at]) {
      not is_own(lineup.footprints, index, region)
    }
  } by {
    best = lineup.best_explanation(at)
    if at != index
        and lineup.footprints[at].evidence.has(region)
        and not outranks(lineup.footprints, lineup.footprints[index], lineup.footprints[at]) {
      prove best != index and lineup.footprints[best].evidence.has(region)
      prove deserves_listing(lineup.footprints, lineup.footprints[best])
    }
  }
}

// Returns the other releases that this one doesn't outrank.
fn Lineup.rivals_of(self, index: Size) -> List<Size> {
  require index < @footprints.size
  claim every rival in result {
    rival < @footprints.size
      and rival != index
      and not outranks(@footprints, @footprints[index], @footprints[rival])
  }

  claim every other in 0..@footprints.size {
    other == index
      or result.has(other)
      or outranks(@footprints, @footprints[index], @footprints[other])
  }

  var rivals = List<Size>()
  for at in 0..@footprints.size {
    if at != index and @deciding_region(index, at) is none { rivals.push(at) }
  }

  rivals
}

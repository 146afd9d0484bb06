// The lemmas that the proofs of the verdicts use.
part of verdicts

proof fn no_larger_superset_adds_nothing(a: Set<Region>, b: Set<Region>) {
  require a.size <= b.size
  claim if every region in b { a.has(region) } {
    every region in a { b.has(region) }
  }

  if every region in b { a.has(region) } { pigeonhole(b.keys(), region => region, a.keys()) }
}

// A rival that's outranked leaves its regions with a listed release, which isn't this one.
proof fn rivals_stand_for_the_listed(lineup: Lineup, index: Size, region: Region) {
  require index < lineup.footprints.size
  claim is_own(lineup.footprints, index, region) == every at, other in lineup.footprints {
    at == index
      or not other.evidence.has(region)
      or outranks(lineup.footprints, lineup.footprints[index], other)
  }

  prove every at in 0..lineup.footprints.size {
    if at != index
        and lineup.footprints[at].evidence.has(region)
        and not outranks(lineup.footprints, lineup.footprints[index], lineup.footprints[at]) {
      not is_own(lineup.footprints, index, region)
    }
  } by {
    best = lineup.best_explanation(at)
    if at != index
        and lineup.footprints[at].evidence.has(region)
        and not outranks(lineup.footprints, lineup.footprints[index], lineup.footprints[at]) {
      prove best != index and lineup.footprints[best].evidence.has(region)
      prove deserves_listing(lineup.footprints, lineup.footprints[best])
    }
  }
}

// What a release explains of the image, which is all that its verdict is decided from.
import ./patterns { Span }
import ./stretches { Coverage, Region, covers_all }

// `evidence` has the regions of the release's confirmed matches, and `bytes` is what they cover.
// `conflicts` are its matches whose calls are broken, and which no other match accounts for.
// Look-alikes are in none of these, so they can't sway a verdict.
pub data Footprint { library: Text, evidence: Set<Region>, bytes: Coverage, conflicts: Set<Span> }

pub spec fn explains_all(a: Footprint, b: Footprint) -> Bool {
  (every region in b.evidence { a.evidence.has(region) })
    and covers_all(a.bytes, b.bytes)
    and every span in b.conflicts { a.conflicts.has(span) }
}

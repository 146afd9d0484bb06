// Tells a match that may be unrelated code, with a function's bytes by chance, from a conflict.
import ./fields { calls_of, destination, leads_to, named_offset }
import ./images { Image, Placement }
import ./objects { Release }
import ./patterns

// A function with this many unpatched bytes isn't taken to match by chance.
const too_long_for_chance = 256

spec fn joins(release: Release, image: Image, caller: Placement, callee: Placement) -> Bool {
  caller != callee
    and any call in calls_of(release, caller) { leads_to(image, caller, call, callee) }
}

pub spec fn are_joined(release: Release, image: Image, a: Placement, b: Placement) -> Bool {
  joins(release, image, a, b) or joins(release, image, b, a)
}

pub spec fn is_joined(
  release: Release,
  image: Image,
  matches: [Placement],
  found: Placement,
) -> Bool {
  any other in matches { are_joined(release, image, found, other) }
}

pub spec fn is_small_and_local(release: Release, image: Image, found: Placement) -> Bool {
  found.function < release.functions.size
    and release.functions[found.function].pattern.count(byte => byte is not none) < 256
    and every call in calls_of(release, found) {
      0 <= named_offset(image, found.start, call) < image.bytes.size
    }
}

// README.md's three conditions, for a match whose calls are broken.
pub spec fn looks_alike(
  release: Release,
  image: Image,
  matches: [Placement],
  found: Placement,
) -> Bool {
  is_small_and_local(release, image, found) and not is_joined(release, image, matches, found)
}

// Returns the matches at either end of a call from a broken match to another match. A sound match
// never calls a broken one, so its calls are skipped.
pub fn joined_matches(
  release: Release,
  image: Image,
  matches: [Placement],
  sound: Set<Placement>,
) -> Set<Placement> {
  claim every placement in result { is_joined(release, image, matches, placement) }
  claim every caller in matches {
    every callee in matches {
      if not sound.has(caller) and joins(release, image, caller, callee) {
        result.has(caller) and result.has(callee)
      }
    }
  }

  all = Set.of(matches)
  var joined = Set<Placement>()
  for at, caller in matches {
    invariant every placement in joined { is_joined(release, image, matches, placement) }
    invariant every done in matches[..at] {
      every callee in matches {
        if not sound.has(done) and joins(release, image, done, callee) {
          joined.has(done) and joined.has(callee)
        }
      }
    }

    if sound.has(caller) { continue }
    spec before = joined
    for i, call in release.functions[caller.function].calls {
      invariant every placement in before { joined.has(placement) }
      invariant every placement in joined { is_joined(release, image, matches, placement) }
      invariant every done in calls_of(release, caller)[..i] {
        every callee in matches {
          if callee != caller and leads_to(image, caller, done, callee) {
            joined.has(caller) and joined.has(callee)
          }
        }
      }

      callee = destination(image, caller.start, call) else continue
      if callee != caller and all.has(callee) {
        _ = joined.add(caller)
        _ = joined.add(callee)
      }
    }
  }

  joined
}

// Unrelated code calls into the image too, so a call that leaves it suggests a wrong base instead.
pub fn may_be_chance(release: Release, image: Image, placement: Placement) -> Bool {
  function = release.functions[placement.function]
  patterns.fixed_size(function.pattern) < too_long_for_chance
    and function.calls.all(call => destination(image, placement.start, call) is not none)
}

// Sorts one release's matches into those whose calls hold and those that are broken.
import ./blame { Fault, fault_of, is_blamed }
import ./calls { Sifted, calls_hold, follow_calls, sift }
import ./images { Image, Placement, is_in_image }
import ./look_alikes { is_joined, joined_matches, looks_alike, may_be_chance }
import ./objects { Call, Release }

// A look-alike is taken for unrelated code that has the function's bytes by chance. `call` is the
// one that's blamed, which is the nearest to going astray.
pub data BrokenMatch { placement: Placement, call: Call, fault: Fault, is_look_alike: Bool }

// Each match is either confirmed or broken. The helpers are the other functions that the confirmed
// ones lead to, which were too short to search for.
pub data Matches { confirmed: List<Placement>, helpers: List<Placement>, broken: List<BrokenMatch> }

pub fn Matches.new(release: Release, image: Image, matches: [Placement]) -> Matches {
  proved require every placement in matches { is_in_image(release, image, placement) }
  claim every placement: Placement {
    result.confirmed.has(placement)
      == (matches.has(placement) and calls_hold(release, image, placement))
  }

  // No match is lost, and the only ones that are let off are those that the rule names.
  claim every placement in matches {
    result.confirmed.has(placement) != any broken in result.broken { broken.placement == placement }
  }

  claim every broken in result.broken { matches.has(broken.placement) }
  claim every broken in result.broken {
    broken.is_look_alike == looks_alike(release, image, matches, broken.placement)
  }

  claim every broken in result.broken { is_blamed(release, image, broken.placement, broken.call) }

  Sifted { sound, blamed } = sift(release, image, matches)
  joined = joined_matches(release, image, matches, sound)
  var confirmed = List<Placement>(), broken = List<BrokenMatch>()
  for placement in matches {
    invariant every done in broken {
      done.is_look_alike == looks_alike(release, image, matches, done.placement)
    }

    invariant every done in broken { is_blamed(release, image, done.placement, done.call) }

    if sound.has(placement) {
      confirmed.push(placement)
    } else {
      call = blamed.get(placement) else panic("a match is only dropped for one of its calls")
      prove joined.has(placement) == is_joined(release, image, matches, placement)
      broken.push(BrokenMatch {
        placement,
        call,
        fault: fault_of(release, image, placement, call),
        is_look_alike: not joined.has(placement) and may_be_chance(release, image, placement),
      })
    }
  }

  Matches { confirmed, helpers: helpers_of(release, image, confirmed), broken }
}

// Confirms the further matches whose calls hold. The others are dropped, and aren't broken matches.
pub fn Matches.confirm_more(edit self, release: Release, image: Image, further: [Placement]) {
  proved require every placement in further { is_in_image(release, image, placement) }
  claim every placement: Placement {
    @confirmed.has(placement)
      == ((old @confirmed).has(placement)
        or (further.has(placement) and calls_hold(release, image, placement)))
  }

  claim identical(@broken, old @broken)

  if further.is_empty() { return }
  sound = sift(release, image, further).sound
  @confirmed.append(further.filter(placement => sound.has(placement)))
  @helpers = helpers_of(release, image, @confirmed)
}

fn helpers_of(release: Release, image: Image, confirmed: [Placement]) -> List<Placement> {
  follow_calls(release, image, confirmed).difference(Set.of(confirmed)).keys()
}

// Decides whose calls hold: which functions of one release, as found in an image, call one another.
part proofs/calls

import ./blame { breaks_within, is_blamed, strays_within }
import ./fields { calls_of, destination, leads_to }
import ./images { Image, Placement, is_in_image, is_present }
import ./objects { Call, Release }

// Every call of the caller leads to the function that it names, at one of these placements.
spec fn calls_stay_in(
  release: Release,
  image: Image,
  caller: Placement,
  placements: Set<Placement>,
) -> Bool {
  every call in calls_of(release, caller) {
    any callee in placements { leads_to(image, caller, call, callee) }
  }
}

// These functions are in the image, and each of their calls leads to one of them.
spec fn is_closed(release: Release, image: Image, group: Set<Placement>) -> Bool {
  every member in group {
    is_in_image(release, image, member) and calls_stay_in(release, image, member, group)
  }
}

// Each of the function's calls leads to the function that it names, and the same is true of that
// one. It's stated for a group, since calls can form a cycle.
pub spec fn calls_hold(release: Release, image: Image, placement: Placement) -> Bool {
  opaque
  any group: Set<Placement> { group.has(placement) and is_closed(release, image, group) }
}

// `sound` has the functions whose calls all hold, and `blamed` has a call for each of the others.
pub data Sifted { sound: Set<Placement>, blamed: Map<Placement, Call> }

// Sorts out the matches and the functions that they lead to.
pub fn sift(release: Release, image: Image, matches: [Placement]) -> Sifted {
  proved require every placement in matches { is_in_image(release, image, placement) }
  claim is_closed(release, image, result.sound)
  claim every placement in matches {
    result.sound.has(placement) == calls_hold(release, image, placement)
  }

  claim every caller, call in result.blamed { is_blamed(release, image, caller, call) }

  drop_broken(release, image, follow_calls(release, image, matches))
}

// Wherever one of the caller's calls leads to the bytes that it names, that's been reached.
spec fn is_followed(
  release: Release,
  image: Image,
  caller: Placement,
  reached: Set<Placement>,
) -> Bool {
  every call in calls_of(release, caller) {
    every callee: Placement {
      if leads_to(image, caller, call, callee) and is_in_image(release, image, callee) {
        reached.has(callee)
      }
    }
  }
}

// Returns the matches, and each function whose bytes are where a chain of their calls leads.
pub fn follow_calls(release: Release, image: Image, matches: [Placement]) -> Set<Placement> {
  claim every placement in result {
    matches.has(placement) or is_in_image(release, image, placement)
  }

  claim every placement in matches { result.has(placement) }
  claim every placement in result { is_followed(release, image, placement, result) }

  var reached = Set.of(matches), pending = copy matches
  while pending.pop() is some(caller) {
    invariant every placement in matches { reached.has(placement) }
    invariant every placement in reached {
      matches.has(placement) or is_in_image(release, image, placement)
    }

    invariant every placement in reached {
      pending.has(placement) or is_followed(release, image, placement, reached)
    }

    for i, call in release.functions[caller.function].calls {
      invariant every placement in matches { reached.has(placement) }
      invariant every placement in reached {
        matches.has(placement) or is_in_image(release, image, placement)
      }

      invariant every placement in reached {
        placement == caller
          or pending.has(placement)
          or is_followed(release, image, placement, reached)
      }

      invariant every done in calls_of(release, caller)[..i] {
        every callee: Placement {
          if leads_to(image, caller, done, callee) and is_in_image(release, image, callee) {
            reached.has(callee)
          }
        }
      }

      callee = destination(image, caller.start, call) else continue
      if not reached.has(callee) and is_present(release, image, callee) {
        _ = reached.add(callee)
        pending.push(callee)
      }
    }
  }

  reached
}

// Drops the placements that have a call that goes astray, then their callers, and so on. Working by
// elimination lets functions that call each other in a cycle stand together. A round's calls are
// all blamed before any of its placements is dropped, so blame only leads to an earlier round.
fn drop_broken(release: Release, image: Image, reached: Set<Placement>) -> Sifted {
  proved require every placement in reached {
    is_in_image(release, image, placement) and is_followed(release, image, placement, reached)
  }

  claim every placement in result.sound { reached.has(placement) }
  claim every placement in result.sound { calls_stay_in(release, image, placement, result.sound) }
  claim every placement in reached {
    if calls_hold(release, image, placement) { result.sound.has(placement) }
  }

  claim every caller, call in result.blamed { is_blamed(release, image, caller, call) }

  callers = callers_of(release, image, reached)
  var sifted = Sifted { sound: reached, blamed: Map() }, suspects = copy reached
  spec var round = 0
  while not suspects.is_empty() {
    invariant is_on_course(release, image, reached, sifted, suspects, round)

    spec before = sifted
    spec tried = suspects
    dropped = first_unsound_calls(release, image, suspects, sifted.sound)
    sifted.remove(dropped)
    suspects = callers_of_any(dropped, callers)
    proof stays_on_course(release, image, reached, before, tried, round, dropped, sifted, suspects)
    spec round += 1
  }

  sifted
}

spec fn is_without(after: Sifted, before: Sifted, dropped: Map<Placement, Call>) -> Bool {
  (every other: Placement {
    after.sound.has(other) == (before.sound.has(other) and not dropped.has(other))
  })
    and every caller, call in after.blamed {
      before.blamed.get(caller) == call or dropped.get(caller) == call
    }
}

fn Sifted.remove(edit self, dropped: Map<Placement, Call>) {
  claim is_without(self, old self, dropped)

  for placement, call in dropped {
    _ = @sound.swap_remove(placement)
    @blamed[placement] = call
  }
}

fn callers_of(
  release: Release,
  image: Image,
  placements: Set<Placement>,
) -> Map<Placement, List<Placement>> {
  claim every caller in placements {
    every call in calls_of(release, caller) {
      every callee: Placement {
        if leads_to(image, caller, call, callee) {
          result.get(callee) is some(listed) and listed.has(caller)
        }
      }
    }
  }

  var callers = Map<Placement, List<Placement>>()
  for caller in placements {
    for call in release.functions[caller.function].calls {
      callee = destination(image, caller.start, call) else continue
      callers.get_or_insert(callee, []).push(caller)
    }
  }

  callers
}

fn callers_of_any(
  dropped: Map<Placement, Call>,
  callers: Map<Placement, List<Placement>>,
) -> Set<Placement> {
  claim every callee, listed in callers {
    if dropped.has(callee) {
      every caller in listed { result.has(caller) }
    }
  }

  var affected = Set<Placement>()
  for callee, _ in dropped {
    invariant every done, listed in callers {
      if dropped.has(done) and not _rest.has(done) {
        every caller in listed { affected.has(caller) }
      }
    }

    if callers.get(callee) is some(listed) { affected.extend(listed) }
  }

  affected
}

spec fn stays_in(image: Image, caller: Placement, call: Call, sound: Set<Placement>) -> Bool {
  any callee in sound { leads_to(image, caller, call, callee) }
}

// A call is unsound if it leads to nothing sound. It may go astray, or it may be a correct call to
// a function that's been dropped.
spec fn is_first_unsound(
  release: Release,
  image: Image,
  caller: Placement,
  call: Call,
  sound: Set<Placement>,
) -> Bool {
  not stays_in(image, caller, call, sound) and any i, own in calls_of(release, caller) {
    own == call and every j in 0..i { stays_in(image, caller, calls_of(release, caller)[j], sound) }
  }
}

spec fn are_first_unsound(
  calls: Map<Placement, Call>,
  release: Release,
  image: Image,
  suspects: Set<Placement>,
  sound: Set<Placement>,
) -> Bool {
  (every caller, call in calls { is_first_unsound(release, image, caller, call, sound) })
    and every caller: Placement {
      calls.has(caller)
        == (suspects.has(caller)
          and sound.has(caller)
          and not calls_stay_in(release, image, caller, sound))
    }
}

// For each suspect that's still sound, returns its first unsound call, if it has one.
fn first_unsound_calls(
  release: Release,
  image: Image,
  suspects: Set<Placement>,
  sound: Set<Placement>,
) -> Map<Placement, Call> {
  claim are_first_unsound(result, release, image, suspects, sound)

  var unsound = Map<Placement, Call>()
  for caller in suspects {
    if sound.has(caller) and first_unsound_call(release, image, caller, sound) is some(call) {
      unsound[caller] = call
    }
  }

  unsound
}

fn first_unsound_call(
  release: Release,
  image: Image,
  caller: Placement,
  sound: Set<Placement>,
) -> Call? {
  claim (result is none) == calls_stay_in(release, image, caller, sound)
  claim if result is some(call) { is_first_unsound(release, image, caller, call, sound) }

  for call in release.functions[caller.function].calls {
    callee = destination(image, caller.start, call) else return call
    if not sound.has(callee) { return call }
  }

  none
}

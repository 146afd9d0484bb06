// Says why drop_broken keeps just the functions whose calls hold, and why its rounds blame the call
// that's nearest to going astray.
part of calls

// These are the placements that are left after that many rounds.
spec fn are_left(
  release: Release,
  image: Image,
  reached: Set<Placement>,
  sound: Set<Placement>,
  rounds: Int,
) -> Bool {
  every placement: Placement {
    sound.has(placement)
      == (reached.has(placement) and not breaks_within(release, image, placement, rounds - 1))
  }
}

// What's true before each round.
spec fn is_on_course(
  release: Release,
  image: Image,
  reached: Set<Placement>,
  sifted: Sifted,
  suspects: Set<Placement>,
  round: Int,
) -> Bool {
  round >= 0
    and are_left(release, image, reached, sifted.sound, round)
    and (every kept in sifted.sound {
      suspects.has(kept) or calls_stay_in(release, image, kept, sifted.sound)
    })
    and (every placement in reached {
      if calls_hold(release, image, placement) { sifted.sound.has(placement) }
    })
    and every caller, call in sifted.blamed { is_blamed(release, image, caller, call) }
}

// One round takes `before` to `after`. It tries the old suspects, and leaves the new ones.
proof fn stays_on_course(
  release: Release,
  image: Image,
  reached: Set<Placement>,
  before: Sifted,
  tried: Set<Placement>,
  round: Int,
  dropped: Map<Placement, Call>,
  after: Sifted,
  suspects: Set<Placement>,
) {
  require every placement in reached {
    is_in_image(release, image, placement) and is_followed(release, image, placement, reached)
  }

  require is_on_course(release, image, reached, before, tried, round)
  require are_first_unsound(dropped, release, image, tried, before.sound)
  require is_without(after, before, dropped)
  require every caller in reached {
    every call in calls_of(release, caller) {
      every callee: Placement {
        if dropped.has(callee) and leads_to(image, caller, call, callee) { suspects.has(caller) }
      }
    }
  }

  claim is_on_course(release, image, reached, after, suspects, round + 1)

  prove every caller, call in dropped {
    is_blamed(release, image, caller, call) and not calls_hold(release, image, caller)
  } by {
    first_unsound_is_blamed(release, image, reached, before.sound, round, caller, call)
    holding_calls_stay(release, image, caller, reached, before.sound)
  }

  prove every caller in reached {
    after.sound.has(caller) == not breaks_within(release, image, caller, round)
  } by {
    next_round(release, image, reached, before.sound, round, caller)
  }

  prove every kept in after.sound {
    suspects.has(kept) or calls_stay_in(release, image, kept, after.sound)
  } by {
    prove calls_stay_in(release, image, kept, before.sound)
  }
}

// A function whose calls hold is never the first such one to be dropped.
proof fn holding_calls_stay(
  release: Release,
  image: Image,
  caller: Placement,
  reached: Set<Placement>,
  kept: Set<Placement>,
) {
  require is_followed(release, image, caller, reached)
  require every placement in reached {
    if calls_hold(release, image, placement) { kept.has(placement) }
  }

  claim if calls_hold(release, image, caller) { calls_stay_in(release, image, caller, kept) }
}

// In each round, the unsound calls are those that are that near to going astray.
proof fn unsound_calls_are_near(
  release: Release,
  image: Image,
  reached: Set<Placement>,
  sound: Set<Placement>,
  round: Int,
  caller: Placement,
) {
  require round >= 0, are_left(release, image, reached, sound, round)
  require is_followed(release, image, caller, reached)
  require every placement in reached { is_in_image(release, image, placement) }
  claim every call in calls_of(release, caller) {
    stays_in(image, caller, call, sound) != strays_within(release, image, caller, call, round)
  }
}

proof fn first_unsound_is_blamed(
  release: Release,
  image: Image,
  reached: Set<Placement>,
  sound: Set<Placement>,
  round: Int,
  caller: Placement,
  call: Call,
) {
  require round >= 0, are_left(release, image, reached, sound, round)
  require is_followed(release, image, caller, reached)
  require every placement in reached { is_in_image(release, image, placement) }
  require sound.has(caller), is_first_unsound(release, image, caller, call, sound)
  claim is_blamed(release, image, caller, call)

  unsound_calls_are_near(release, image, reached, sound, round, caller)
}

proof fn next_round(
  release: Release,
  image: Image,
  reached: Set<Placement>,
  sound: Set<Placement>,
  round: Int,
  caller: Placement,
) {
  require round >= 0, are_left(release, image, reached, sound, round)
  require reached.has(caller), is_followed(release, image, caller, reached)
  require every placement in reached { is_in_image(release, image, placement) }
  claim (sound.has(caller) and calls_stay_in(release, image, caller, sound))
    != breaks_within(release, image, caller, round)

  blame.stays_broken(release, image, caller, round - 1, round)
}

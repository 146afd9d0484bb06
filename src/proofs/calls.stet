// Says why dropping placements in rounds blames the call that's nearest to going astray.
part of calls

// In each round, the calls that lead to nothing sound are those that are that near to going astray.
proof fn leaving_is_straying(
  release: Release,
  image: Image,
  reached: Set<Placement>,
  sound: Set<Placement>,
  round: Int,
  caller: Placement,
) {
  require round >= 0, are_left(release, image, reached, sound, round)
  require is_followed(release, image, caller, reached)
  require every placement in reached { is_in_image(release, image, placement) }
  claim every call in calls_of(release, caller) {
    stays_in(image, caller, call, sound) != strays_within(release, image, caller, call, round)
  }
}

proof fn first_stray_is_blamed(
  release: Release,
  image: Image,
  reached: Set<Placement>,
  sound: Set<Placement>,
  round: Int,
  caller: Placement,
  call: Call,
) {
  require round >= 0, are_left(release, image, reached, sound, round)
  require is_followed(release, image, caller, reached)
  require every placement in reached { is_in_image(release, image, placement) }
  require sound.has(caller), is_first_stray(release, image, caller, call, sound)
  claim is_blamed(release, image, caller, call)

  leaving_is_straying(release, image, reached, sound, round, caller)
}

proof fn next_round(
  release: Release,
  image: Image,
  reached: Set<Placement>,
  sound: Set<Placement>,
  round: Int,
  caller: Placement,
) {
  require round >= 0, are_left(release, image, reached, sound, round)
  require reached.has(caller), is_followed(release, image, caller, reached)
  require every placement in reached { is_in_image(release, image, placement) }
  claim (sound.has(caller) and calls_stay_in(release, image, caller, sound))
    != breaks_within(release, image, caller, round)

  stays_broken(release, image, caller, round - 1, round)
}

proof fn stays_broken(release: Release, image: Image, caller: Placement, near: Int, far: Int) {
  require near <= far
  decreases near + 1
  claim if breaks_within(release, image, caller, near) {
    breaks_within(release, image, caller, far)
  }

  if near >= 0 {
    prove every callee: Placement {
      if breaks_within(release, image, callee, near - 1) {
        breaks_within(release, image, callee, far - 1)
      }
    } by {
      stays_broken(release, image, callee, near - 1, far - 1)
    }
  }
}

proof fn nearest_exists(
  release: Release,
  image: Image,
  caller: Placement,
  further: Int,
  count: Int,
) {
  spec all = calls_of(release, caller)

  require 0 <= count <= all.size, not breaks_within(release, image, caller, further - 1)
  decreases count

  claim (every j in 0..count { not strays_within(release, image, caller, all[j], further) })
    or any call in all { is_nearest(release, image, caller, call, further) }

  if count > 0 { nearest_exists(release, image, caller, further, count - 1) }
}

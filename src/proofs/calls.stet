// Says why dropping placements in rounds blames the call that's nearest to going astray.
part of calls

// In each round, the calls that lead to nothing sound are those that are that near to going astray.
proof fn leaving_is_straying(
  release: Release,
  image: Image,
  reached: Set<Placement>,
  sound: Set<Placement>,
  round: Int,
  caller: Placement,
) {
  require round >= 0, are_left(release, image, reached, sound, round)
  require is_followed(release, image, caller, reached)
  require every placement in reached { is_in_image(release, image, placement) }
  claim every call in calls_of(release, caller) {
    stays_in(image, caller, call, sound) != strays_within(release, image, caller, call, round)
  }
}

proof fn first_stray_is_blamed(
  release: Release,
  image: Image,
  reached: Set<Placement>,
  sound: Set<Placement>,
  round: Int,
  caller: Placement,
  call: Call,
) {
  require round >= 0, are_left(release, image, reached, sound, round)
  require is_followed(release, image, caller, reached)
  require every placement in reached { is_in_image(release, image, placement) }
  require sound.has(caller), is_first_stray(release, image, caller, call, sound)
  claim is_blamed(release, image, caller, call)

  leaving_is_straying(release, image, reached, sound, round, caller)
}

proof fn next_round(
  release: Release,
  image: Image,
  reached: Set<Placement>,
  sound: Set<Placement>,
  round: Int,
  caller: Placement,
) {
  require round >= 0, are_left(release, image, reached, sound, round)
  require reached.has(caller), is_followed(release, image, caller, reached)
  require every placement in reached { is_in_image(release, image, placement) }
  claim (sound.has(caller) and calls_stay_in(release, image, caller, sound))
    != breaks_within(release, image, caller, round)

  blame.stays_broken(release, image, caller, round - 1, round)
}

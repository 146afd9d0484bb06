// The lemmas on how near a call is to going astray.
part of blame

pub proof fn stays_broken(release: Release, image: Image, caller: Placement, near: Int, far: Int) {
  require near <= far
  decreases near + 1
  claim if breaks_within(release, image, caller, near) {
    breaks_within(release, image, caller, far)
  }

  if near >= 0 {
    prove every callee: Placement {
      if breaks_within(release, image, callee, near - 1) {
        breaks_within(release, image, callee, far - 1)
      }
    } by {
      stays_broken(release, image, callee, near - 1, far - 1)
    }
  }
}

proof fn nearest_exists(
  release: Release,
  image: Image,
  caller: Placement,
  further: Int,
  count: Int,
) {
  spec all = calls_of(release, caller)

  require 0 <= count <= all.size, not breaks_within(release, image, caller, further - 1)
  decreases count

  claim (every j in 0..count { not strays_within(release, image, caller, all[j], further) })
    or any call in all { is_nearest(release, image, caller, call, further) }

  if count > 0 { nearest_exists(release, image, caller, further, count - 1) }
}

// Says which call a function is blamed on when its calls don't hold, and what's wrong with it.
// src/calls.stet finds that call as it drops the function.
part proofs/blame

import ./fields { calls_of, destination, leads_to }
import ./images { Image, Placement, is_in_image, is_present }
import ./objects { Call, Release }

// Where a call leads, if that's not to its callee in good order. The numbers are image offsets.
pub type Fault = outside_image | other_bytes(Size) | broken_callee(Size)

pub fn fault_of(release: Release, image: Image, caller: Placement, call: Call) -> Fault {
  callee = destination(image, caller.start, call) else return :outside_image
  if is_present(release, image, callee) {
    :broken_callee(callee.start)
  } else {
    :other_bytes(callee.start)
  }
}

// The call goes astray, or reaches one that does through at most that many further calls. A call
// goes astray if it leads outside the image or to other code.
pub spec fn strays_within(
  release: Release,
  image: Image,
  caller: Placement,
  call: Call,
  further: Int,
) -> Bool {
  further >= 0 and every callee: Placement {
    if leads_to(image, caller, call, callee) and is_in_image(release, image, callee) {
      any next in calls_of(release, callee) {
        strays_within(release, image, callee, next, further - 1)
      }
    }
  }
}

pub spec fn breaks_within(release: Release, image: Image, caller: Placement, further: Int) -> Bool {
  any call in calls_of(release, caller) { strays_within(release, image, caller, call, further) }
}

// The call is that many further calls from going astray. None of the caller's others is nearer, and
// no earlier one is as near.
pub spec fn is_nearest(
  release: Release,
  image: Image,
  caller: Placement,
  call: Call,
  further: Int,
) -> Bool {
  strays_within(release, image, caller, call, further)
    and not breaks_within(release, image, caller, further - 1)
    and any i, own in calls_of(release, caller) {
      own == call and every j in 0..i {
        not strays_within(release, image, caller, calls_of(release, caller)[j], further)
      }
    }
}

// A count of calls, with no limit on its size.
pub spec data Distance { calls: Int }

pub spec fn is_blamed(release: Release, image: Image, caller: Placement, call: Call) -> Bool {
  opaque
  any further: Distance { is_nearest(release, image, caller, call, further.calls) }
}

// A blamed call either goes astray, or leads to a function that has a blamed call too. That one is
// nearer to going astray, so following them always ends.
pub proof fn blame_leads_nearer(
  release: Release,
  image: Image,
  caller: Placement,
  call: Call,
  callee: Placement,
  further: Distance,
) {
  require is_nearest(release, image, caller, call, further.calls)
  require leads_to(image, caller, call, callee), is_in_image(release, image, callee)
  claim further.calls > 0
  claim any next in calls_of(release, callee) {
    is_nearest(release, image, callee, next, further.calls - 1)
  }

  claim every next in calls_of(release, callee) {
    every other: Distance {
      if is_nearest(release, image, callee, next, other.calls) { other.calls == further.calls - 1 }
    }
  }

  prove breaks_within(release, image, callee, further.calls - 1)

  nearest_exists(release, image, callee, further.calls - 1, calls_of(release, callee).size)
  prove every other: Distance {
    if breaks_within(release, image, callee, other.calls)
        and not breaks_within(release, image, callee, other.calls - 1) {
      other.calls == further.calls - 1
    }
  } by {
    if other.calls < further.calls - 1 {
      stays_broken(release, image, callee, other.calls, further.calls - 2)
    }

    // Nor can it be farther, since the callee already breaks at this distance.
    if other.calls > further.calls - 1 {
      stays_broken(release, image, callee, further.calls - 1, other.calls - 1)
    }
  }
}

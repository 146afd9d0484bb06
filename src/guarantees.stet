// The harm that a verdict must never do, stated in terms of the image and the candidates alone.
// No rule here mentions a region or a footprint, so a mistake in those ideas can't hide in it.
part proofs/guarantees

import ./calls { calls_hold }
import ./check { is_declared, is_named }
import ./filing { Name }
import ./footprints { explains_all }
import ./images { Placement, end_of, is_in_image }
import ./patterns { Span }
import ./sharing { is_foreign }
import ./standings { Standings }
import ./stretches { covers, covers_all, lies_in }
import ./survey { Survey, is_at, is_counterpart, is_inside, is_match, looks_alike, stands_alone }
import ./verdicts

// The function's bytes are at that place, its calls hold, and it's long enough or a counterpart.
spec fn survives(survey: Survey, index: Size, found: Placement) -> Bool {
  survey.releases.get(index) is some(release)
    and (stands_alone(release, survey.image, survey.min_bytes, found)
      or is_counterpart(survey.releases, release, survey.image, survey.min_bytes, found))
}

// The function's bytes are at that place, but its calls don't hold, and it's not a look-alike.
spec fn is_damaged(survey: Survey, index: Size, found: Placement) -> Bool {
  survey.releases.get(index) is some(release)
    and is_match(release, survey.image, survey.min_bytes, found)
    and not calls_hold(release, survey.image, found)
    and not looks_alike(release, survey.image, survey.min_bytes, found)
}

spec fn end(survey: Survey, index: Size, found: Placement) -> Int {
  if survey.releases.get(index) is some(release) { end_of(release, found) } else { 0 }
}

// The byte is in one of the release's surviving functions.
spec fn explains(survey: Survey, index: Size, at: Int) -> Bool {
  any found: Placement {
    survives(survey, index, found) and found.start <= at < end(survey, index, found)
  }
}

// The release has a surviving function of which the other explains no byte.
spec fn has_own_function(survey: Survey, index: Size, other: Size) -> Bool {
  any found: Placement {
    survives(survey, index, found) and every at: Size {
      if found.start <= at < end(survey, index, found) { not explains(survey, other, at) }
    }
  }
}

// A release is never singled out from another candidate by code that they share.
pub proof fn shared_code_identifies_nothing(survey: Survey, index: Size, other: Size) {
  require index < survey.releases.size, other < survey.releases.size, other != index
  claim if survey.verdict(index) is :listed(:identified) { has_own_function(survey, index, other) }

  prove every region in survey.lineup.footprints[index].evidence {
    if not survey.lineup.footprints[other].evidence.has(region) {
      has_own_function(survey, index, other)
    }
  } by {
    region_has_a_survivor_of_its_own(survey, index, other, region)
  }
}

// The release has a surviving function of which no other library's release explains any byte.
spec fn has_unshared_function(survey: Survey, index: Size) -> Bool {
  survey.releases.get(index) is some(own) and any found: Placement {
    survives(survey, index, found) and every other, release in survey.releases {
      release.library == own.library or every at: Size {
        if found.start <= at < end(survey, index, found) { not explains(survey, other, at) }
      }
    }
  }
}

// Code that another library shares never identifies a release, even one that rules out others.
pub proof fn other_libraries_identify_nothing(survey: Survey, index: Size) {
  require index < survey.releases.size
  claim if survey.verdict(index) is :listed(:identified) { has_unshared_function(survey, index) }

  prove every region in survey.lineup.footprints[index].evidence {
    if not is_foreign(survey.lineup.footprints, survey.releases[index].library, region) {
      has_unshared_function(survey, index)
    }
  } by {
    exclusive_region_is_unshared(survey, index, region)
  }
}

// Wherever a has a surviving function or a damaged one, so does b.
spec fn has_match_for_each(survey: Survey, a: Size, b: Size) -> Bool {
  every own: Placement {
    (if survives(survey, a, own) {
      any twin: Placement {
        survives(survey, b, twin)
          and twin.start == own.start
          and end(survey, b, twin) == end(survey, a, own)
      }
    })
      and if is_damaged(survey, a, own) {
        any twin: Placement {
          is_damaged(survey, b, twin)
            and twin.start == own.start
            and end(survey, b, twin) == end(survey, a, own)
        }
      }
  }
}

// Names, look-alikes and functions that don't survive never choose between releases.
pub proof fn alike_releases_are_listed_alike(survey: Survey, a: Size, b: Size) {
  require a < survey.releases.size, b < survey.releases.size, a != b
  require survey.releases[a].library == survey.releases[b].library
  require has_match_for_each(survey, a, b), has_match_for_each(survey, b, a)
  claim if survey.verdict(a) is :listed(kind) {
    kind is not :identified and survey.verdict(b) == :listed(kind)
  }

  // Each explains all that the other does, so they're twins.
  matches_explain_all(survey, a, b)
  matches_explain_all(survey, b, a)
  verdicts.twins_are_listed_together(survey.lineup, a, b)
}

// Wherever a has a surviving function, b has one of any length whose calls hold.
spec fn has_function_for_each(survey: Survey, a: Size, b: Size) -> Bool {
  survey.releases.get(b) is some(release) and every own: Placement {
    if survives(survey, a, own) {
      any twin: Placement {
        is_in_image(release, survey.image, twin)
          and calls_hold(release, survey.image, twin)
          and twin.start == own.start
          and end(survey, b, twin) == end(survey, a, own)
      }
    }
  }
}

// How many bytes a release marks for patching never makes it lose to one with the same functions.
pub proof fn patches_single_out_nothing(survey: Survey, a: Size, b: Size) {
  require a < survey.releases.size, b < survey.releases.size, a != b
  require survey.releases[a].library == survey.releases[b].library
  require has_function_for_each(survey, a, b)
  claim survey.verdict(a) is not :listed(:identified)
  claim survey.verdict(b) != :outranked(a)

  prove every region in survey.lineup.footprints[a].evidence {
    survey.lineup.footprints[b].evidence.has(region)
  } by {
    same_functions_share_evidence(survey, a, b, region)
  }
}

// A release with a surviving function is listed, or else one release of its library is listed that
// explains every byte that it does.
pub proof fn no_library_drops_out(survey: Survey, index: Size) {
  require index < survey.releases.size
  claim if any found: Placement { survives(survey, index, found) } {
    survey.verdict(index) is not :no_evidence
  }

  claim if survey.verdict(index) is :outranked(by) {
    by < survey.releases.size
      and survey.verdict(by) is :listed(_)
      and survey.releases[by].library == survey.releases[index].library
      and every at: Size {
        if explains(survey, index, at) { explains(survey, by, at) }
      }
  }

  if survey.verdict(index) is :outranked(by) {
    read_bytes(survey, index)
    read_bytes(survey, by)
  }
}

// Neither a look-alike nor a function that doesn't survive makes a release fit, or doubtful.
pub proof fn chance_lists_nothing(survey: Survey, index: Size) {
  require index < survey.releases.size
  claim if survey.verdict(index) is :listed(kind) {
    any found: Placement {
      if kind is :doubtful {
        is_damaged(survey, index, found)
      } else {
        survives(survey, index, found)
      }
    }
  }

  prove every region in survey.lineup.footprints[index].evidence {
    any found: Placement { survives(survey, index, found) }
  } by {
    read_evidence(survey, index, region)
  }

  prove every span in survey.lineup.footprints[index].conflicts {
    any found: Placement { is_damaged(survey, index, found) }
  } by {
    read_conflict(survey, index, span)
  }
}

// Short functions alone never put a library on the list.
pub proof fn short_functions_list_no_library(survey: Survey, index: Size) {
  require index < survey.releases.size
  claim if survey.verdict(index) is :listed(:identified | :ambiguous | :possible) {
    any release in survey.releases {
      release.library == survey.releases[index].library
        and any long: Placement { stands_alone(release, survey.image, survey.min_bytes, long) }
    }
  }

  chance_lists_nothing(survey, index)
}

// A release never fits if a byte of a damaged function of it is explained by no candidate.
pub proof fn damage_is_never_passed_over(survey: Survey, index: Size, found: Placement, at: Size) {
  require is_damaged(survey, index, found), found.start <= at < end(survey, index, found)
  require every other in 0..survey.releases.size { not explains(survey, other, at) }
  claim match survey.verdict(index) {
    :listed(kind) => kind is :doubtful
    :outranked(by) => by < survey.releases.size and survey.verdict(by) is :listed(:doubtful)
    :no_evidence => false
  }

  regions_are_explained(survey, at)
  unexplained_damage_is_a_conflict(survey, index, found, at)
}

// A check never passes while any candidate, listed or not, has a surviving function with a byte
// that no declared release explains.
pub proof fn unexplained_code_never_passes(
  standings: Standings,
  declared: Set<Name>,
  index: Size,
  at: Size,
) {
  require index < standings.survey.releases.size, explains(standings.survey, index, at)
  claim if check.compare(standings, declared).passes() {
    any other, release in standings.survey.releases {
      is_declared(release, declared)
        and standings.survey.verdict(other) is :listed(_)
        and explains(standings.survey, other, at)
    }
  }

  no_library_drops_out(standings.survey, index)
  prove every other in 0..standings.survey.releases.size {
    covers(standings.survey.lineup.footprints[other].bytes.spans, at)
      == explains(standings.survey, other, at)
  } by {
    read_bytes(standings.survey, other)
  }
}

// A check only passes if every declared release fits, and no release is doubtful.
pub proof fn doubt_never_passes(standings: Standings, declared: Set<Name>) {
  claim if check.compare(standings, declared).passes() {
    (every name in declared {
      any index, release in standings.survey.releases {
        is_named(release, name) and standings.survey.verdict(index) is :listed(_)
      }
    })
      and every index in 0..standings.survey.releases.size {
        standings.survey.verdict(index) is not :listed(:doubtful)
      }
  }
}

// Declaring one of two releases that can't be told apart neither confirms it nor hides the other.
pub proof fn declaring_singles_out_nothing(
  standings: Standings,
  declared: Set<Name>,
  a: Size,
  b: Size,
) {
  require a < standings.survey.releases.size, b < standings.survey.releases.size, a != b
  require standings.survey.releases[a].library == standings.survey.releases[b].library
  require has_match_for_each(standings.survey, a, b), has_match_for_each(standings.survey, b, a)
  claim every row in check.compare(standings, declared).listed {
    if row.entry.index == a {
      row.check is not :confirmed and any twin in check.compare(standings, declared).listed {
        twin.entry.index == b and twin.entry.listing == row.entry.listing
      }
    }
  }

  alike_releases_are_listed_alike(standings.survey, a, b)
}

// Says what a survey's parts mean, in the words that the guarantees use.
part of guarantees

proof fn read_matches(survey: Survey, index: Size) {
  require index < survey.releases.size
  claim every found: Placement {
    survives(survey, index, found) == survey.matches[index].confirmed.has(found)
  }

  claim every found: Placement {
    is_damaged(survey, index, found) == any broken in survey.matches[index].broken {
      broken.placement == found and not broken.is_look_alike
    }
  }
}

proof fn read_bytes(survey: Survey, index: Size) {
  require index < survey.releases.size
  claim every at: Size {
    covers(survey.lineup.footprints[index].bytes.spans, at) == explains(survey, index, at)
  }

  read_matches(survey, index)
}

proof fn read_evidence(survey: Survey, index: Size, region: Size) {
  require index < survey.releases.size
  claim survey.lineup.footprints[index].evidence.has(region)
    == (region < survey.regions.spans.size and any found: Placement {
      survives(survey, index, found)
        and is_inside(survey.releases[index], found, survey.regions.spans[region])
    })
}

proof fn read_conflict(survey: Survey, index: Size, span: Span) {
  require index < survey.releases.size
  claim survey.lineup.footprints[index].conflicts.has(span)
    == ((any found: Placement {
      is_damaged(survey, index, found) and is_at(survey.releases[index], found, span)
    }) and every region in survey.regions.spans { not lies_in(span, region) })

  read_matches(survey, index)
}

// Releases that explain the same byte share its region.
proof fn explained_byte_is_evidence(survey: Survey, index: Size, region: Size, at: Size) {
  require index < survey.releases.size, region < survey.regions.spans.size
  require survey.regions.spans[region].start <= at < survey.regions.spans[region].end
  claim if explains(survey, index, at) { survey.lineup.footprints[index].evidence.has(region) }
}

proof fn region_has_a_survivor_of_its_own(survey: Survey, index: Size, other: Size, region: Size) {
  require index < survey.releases.size, other < survey.releases.size
  require survey.lineup.footprints[index].evidence.has(region),
    not survey.lineup.footprints[other].evidence.has(region)
  claim has_own_function(survey, index, other)

  prove every at: Size {
    if survey.regions.spans[region].start <= at < survey.regions.spans[region].end {
      not explains(survey, other, at)
    }
  } by {
    explained_byte_is_evidence(survey, other, region, at)
  }
}

proof fn exclusive_region_is_unshared(survey: Survey, index: Size, region: Size) {
  require index < survey.releases.size, survey.lineup.footprints[index].evidence.has(region)
  require not is_foreign(survey.lineup.footprints, survey.releases[index].library, region)
  claim has_unshared_function(survey, index)

  read_evidence(survey, index, region)
  prove every other, release in survey.releases {
    if release.library != survey.releases[index].library {
      every at: Size {
        if survey.regions.spans[region].start <= at < survey.regions.spans[region].end {
          not explains(survey, other, at)
        }
      }
    }
  } by {
    prove every at: Size {
      if survey.regions.spans[region].start <= at < survey.regions.spans[region].end {
        not explains(survey, other, at)
      }
    } by {
      explained_byte_is_evidence(survey, other, region, at)
    }
  }
}

proof fn matches_explain_all(survey: Survey, a: Size, b: Size) {
  require a < survey.releases.size, b < survey.releases.size, has_match_for_each(survey, a, b)
  claim explains_all(survey.lineup.footprints[b], survey.lineup.footprints[a])

  prove every region in survey.lineup.footprints[a].evidence {
    survey.lineup.footprints[b].evidence.has(region)
  } by {
    read_evidence(survey, a, region)
    read_evidence(survey, b, region)
  }

  prove every span in survey.lineup.footprints[a].conflicts {
    survey.lineup.footprints[b].conflicts.has(span)
  } by {
    read_conflict(survey, a, span)
    read_conflict(survey, b, span)
  }

  prove every at: Size {
    if explains(survey, a, at) { explains(survey, b, at) }
  }

  prove covers_all(survey.lineup.footprints[b].bytes, survey.lineup.footprints[a].bytes) by {
    read_bytes(survey, a)
    read_bytes(survey, b)
  }
}

proof fn regions_are_explained(survey: Survey, at: Size) {
  claim if covers(survey.regions.spans, at) {
    any index in 0..survey.releases.size { explains(survey, index, at) }
  }

  prove every index in 0..survey.releases.size {
    every found in survey.matches[index].confirmed { survives(survey, index, found) }
  }
}

proof fn unexplained_damage_is_a_conflict(survey: Survey, index: Size, found: Placement, at: Size) {
  require is_damaged(survey, index, found), found.start <= at < end(survey, index, found)
  require not covers(survey.regions.spans, at)
  claim any span in survey.lineup.footprints[index].conflicts { span.start == found.start }

  span = Span { start: found.start, end: end(survey, index, found) }
  read_conflict(survey, index, span)
}

// A function in the range of a surviving one of its library is a counterpart, or else its release
// has a long one there.
proof fn same_functions_share_evidence(survey: Survey, a: Size, b: Size, region: Size) {
  require a < survey.releases.size, b < survey.releases.size, has_function_for_each(survey, a, b)
  require survey.releases[a].library == survey.releases[b].library
  claim if survey.lineup.footprints[a].evidence.has(region) {
    survey.lineup.footprints[b].evidence.has(region)
  }

  prove every own: Placement {
    if survives(survey, a, own) {
      any twin: Placement {
        survives(survey, b, twin)
          and twin.start == own.start
          and end(survey, b, twin) == end(survey, a, own)
      }
    }
  }

  read_evidence(survey, a, region)
}

// Runs the search once, and answers what was asked: a report, a list or a check.
import ./check
import ./filing { Name }
import ./images { Image }
import ./list
import ./objects { Release }
import ./report { Warnings, are_warnings_of }
import ./standings { Standings, has_fit_in }
import ./survey { MinBytes, Survey }

// `only` limits what's shown, and not the search, since other libraries' matches bear on a verdict.
pub type Question = report(only: Text?) | list(only: Text?) | check(declared: Set<Name>)

// What to print. It's a success if a release fits, or for a check, if the check passes.
pub data Answer { text: Text, is_success: Bool, warnings: Warnings = Map() }

pub fn answer(
  question: Question,
  releases: [Release],
  image: Image,
  min_bytes: MinBytes,
) -> Answer {
  claim any Survey.new(candidates, searched, shortest) returned surveyed {
    identical(candidates, releases)
      and identical(searched, image)
      and shortest == min_bytes
      and match question {
        :report(only) => result.is_success == has_fit_in(surveyed, only)
          and result.warnings.size == 0
          and any report.write(given, asked) returned text {
            identical(given.survey, surveyed) and asked == only and result.text == text
          }
        :list(only) => result.is_success == has_fit_in(surveyed, only)
          and are_warnings_of(result.warnings, surveyed, only)
          and any list.write(given, asked) returned text {
            identical(given.survey, surveyed) and asked == only and result.text == text
          }
        :check(declared) => are_warnings_of(result.warnings, surveyed, none)
          and any check.compare(given, names) returned comparison {
            identical(given.survey, surveyed)
              and names == declared
              and result.is_success == comparison.passes()
              and any check.write(written, _) returned text {
                written == comparison and result.text == text
              }
          }
      }
  }

  standings = Standings.new(Survey.new(releases, image, min_bytes))
  match question {
    :report(only) => Answer {
      text: report.write(standings, only),
      is_success: standings.has_fit(only),
    }
    :list(only) => Answer {
      text: list.write(standings, only),
      is_success: standings.has_fit(only),
      warnings: report.warnings(standings, only),
    }
    :check(declared) => {
      comparison = check.compare(standings, declared)
      Answer {
        text: check.write(comparison, standings.survey),
        is_success: comparison.passes(),
        warnings: report.warnings(standings, none),
      }
    }
  }
}

// Writes the report's listed releases as CSV.
import ./standings { Standings, is_in_scope, times_listed }
import ./survey { Survey }
import ./verdicts { Listing }

// A listed release, by its index. `finding` is the number of its section in the report.
pub data Entry { index: Size, listing: Listing, finding: Size }

pub const header: List<Text> = ["library", "release", "verdict", "finding", "bytes"]

pub fn write(standings: Standings, only: Str?) -> Text {
  var text = csv_line(header)
  for entry in entries(standings, only) { text.add(csv_line(entry.fields(standings.survey))) }
  text
}

pub spec fn is_true_entry(entry: Entry, surveyed: Survey) -> Bool {
  entry.index < surveyed.releases.size and surveyed.verdict(entry.index) == :listed(entry.listing)
}

// The report has the same findings, in the same order.
pub fn entries(standings: Standings, only: Str? = none) -> List<Entry> {
  claim every entry in result { is_true_entry(entry, standings.survey) }
  claim every index in 0..standings.survey.releases.size {
    if standings.survey.verdict(index) is :listed(_)
        and is_in_scope(standings.survey.releases[index], only) {
      any entry in result { entry.index == index }
    }
  }

  // No other library's release gets a row.
  claim every entry in result { is_in_scope(standings.survey.releases[entry.index], only) }

  findings = standings.findings(only)
  prove every index in 0..standings.survey.releases.size {
    (times_listed(findings, index) > 0) == any finding in findings { finding.members.has(index) }
  }

  var listed = List<Entry>()
  for at, finding in findings {
    invariant every done in findings[..at] {
      every index in done.members {
        any entry in listed { entry.index == index }
      }
    }

    listed.append(finding.members.map(index => Entry {
      index,
      listing: finding.listing,
      finding: at + 1,
    }))
  }

  listed
}

pub fn Entry.fields(self, surveyed: Survey) -> List<Text> {
  release = surveyed.releases[@index]
  bytes = surveyed.lineup.footprints[@index].bytes.size()
  [release.library, release.version, @listing.name, "{@finding}", "{bytes}"]
}

pub fn csv_line(fields: [Text]) -> Text { fields.map(field => csv_field(field)).join(",") + "\n" }

// csv.Writer won't do, since it also quotes a field that begins with a byte-order mark.
fn csv_field(value: Str) -> Text {
  if not value.bytes.any(byte => byte is ',' | '"' | '\r' | '\n') { return value }
  "\"{value.replace("\"", "\"\"")}\""
}

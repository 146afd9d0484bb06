// Writes the report's listed releases as CSV.
import ./calls { Image }
import ./objects { Release }
import ./report { Case, Report }
import ./survey { MinBytes, Survey }
import ./verdicts { Listing }

// A listed release, by its index. `finding` is the number of its section in the report.
pub data Entry { index: Size, listing: Listing, finding: Size }

pub const header: List<Text> = ["library", "release", "verdict", "finding", "bytes"]

pub fn write(releases: [Release], image: Image, min_bytes: MinBytes) -> Report {
  case = Case.new(Survey.new(releases, image, min_bytes))
  listed = entries(case)
  var text = csv_line(header)
  for entry in listed { text.add(csv_line(entry.fields(case.survey))) }
  Report { text, has_fit: listed.any(entry => entry.listing is not :doubtful) }
}

// These come from the report's own findings, so the two can't disagree.
pub fn entries(case: Case) -> List<Entry> {
  var listed = List<Entry>()
  for at, finding in case.findings() {
    for index in finding.members {
      listed.push(Entry { index, listing: finding.listing, finding: at + 1 })
    }
  }

  listed
}

pub fn Entry.fields(self, surveyed: Survey) -> List<Text> {
  release = surveyed.releases[@index]
  bytes = surveyed.lineup.footprints[@index].bytes.size()
  [release.library, release.version, @listing.name, "{@finding}", "{bytes}"]
}

pub fn csv_line(fields: [Text]) -> Text { fields.map(field => csv_field(field)).join(",") + "\n" }

// csv.Writer won't do, since it also quotes a field that begins with a byte-order mark.
fn csv_field(value: Str) -> Text {
  if not value.bytes.any(byte => byte is ',' | '"' | '\r' | '\n') { return value }
  "\"{value.replace("\"", "\"\"")}\""
}

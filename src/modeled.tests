// Asks the program a question, and expects its answer to be the plain model's.
import ./answers { Answer, answer }
import ./filing { Name }
import ./images { Image }
import ./model
import ./objects { Release }

// This is low, so that a few letters can stand for a function.
pub const min_bytes = 3

// The report without its first line. It isn't compared with anything.
pub fn report_body(releases: [Release], image: Image, only: Text?) -> Answer {
  whole = answer(:report(only), releases, image, min_bytes)
  Answer { ..whole, text: whole.text.cut_text("\n\n").1 else panic("a report has a first line") }
}

// Compares the report and the list, for all the libraries and for each alone. Returns the body of
// the whole report.
pub fn report(releases: [Release], image: Image) -> Answer {
  whole = report_body(releases, image, none)
  expected = model.expected_outline(releases, image.bytes, Int(image.base), min_bytes)
  expect model.outline(whole.text) == expected
  expect whole.is_success == not expected.has("No release fits.")

  rows = model.expected_list(releases, image.bytes, Int(image.base), min_bytes).join("\n") + "\n"
  expect_list(answer(:list(none), releases, image, min_bytes), rows, whole)
  for library in Set.of(releases.map(release => release.library)) {
    text = model.cut_report(whole.text, library)
    alone = Answer { text, is_success: not text.starts_with("No release of ") }
    expect report_body(releases, image, library) == alone
    list = answer(:list(library), releases, image, min_bytes)
    expect_list(list, model.cut_list(rows, library), alone)
  }

  whole
}

// A list's exit code and warnings follow from the report with the same options.
fn expect_list(list: Answer, rows: Str, reported: Answer) {
  expect list.text == rows and list.is_success == reported.is_success
  expect list.warnings.values() == model.expected_warnings(reported.text)
}

// Compares the check of these libraries and releases. Returns whether it passes.
pub fn check(releases: [Release], image: Image, declared: [(Text, Text)]) -> Bool {
  names = Set.of(declared.map(((library, release)) => Name { library, release }))
  checked = answer(:check(names), releases, image, min_bytes)
  expect (checked.text, checked.is_success)
    == model.expected_check(releases, image.bytes, Int(image.base), min_bytes, declared)
  checked.is_success
}

// Runs the real main on a simulated machine, and writes the results that a scene may expect.
import server/scenarios { CommandResult, run_command, write_file }
import ../main
import ../samples

const examples = embed "../../examples/"

pub const list_header = "library,release,verdict,finding,bytes\n"
pub const check_header = "library,release,verdict,finding,bytes,check,unexplained\n"

// Runs a scene on a machine that has the files in examples/.
pub fn with_examples(scene: fn()) {
  scenarios.run(main.main, autostart: false, () => {
    for (name, bytes) in examples { write_file(name, bytes) }
    scene()
  })
}

// Each candidate is its title and its functions. `filed` is written to filed.csv.
pub fn run_on(
  image: Str,
  candidates: [(Str, Text)],
  options: Str,
  filed: Str = "",
) -> CommandResult {
  var result = CommandResult {}
  scenarios.run(main.main, autostart: false, () => {
    write_file("image", image)
    write_file("filed.csv", filed)
    var arguments = "image {options}"
    for i, (title, functions) in candidates {
      write_file("{i}.lobj", samples.file(title, functions))
      arguments.add(" {i}.lobj")
    }

    result = run_command(arguments)
  })

  result
}

// Returns the exit code, and the report without its first two lines.
pub fn search(image: Str, candidates: [(Str, Text)], options: Str = "") -> (Int, Text) {
  result = run_on(image, candidates, options)
  (result.exit_code, result.stdout.lines()[2..].join("\n"))
}

pub fn declare(image: Str, candidates: [(Str, Text)], rows: Str) -> CommandResult {
  run_on(image, candidates, "--declared filed.csv", "library,release\n{rows}")
}

pub fn fit(report: Text) -> (Int, Text) { (0, report) }

pub fn no_fit(report: Text) -> (Int, Text) { (1, "No release fits.\n\n{report}") }

pub fn listed(exit_code: u8, rows: Str) -> CommandResult {
  CommandResult { exit_code, stdout: "{list_header}{rows}\n" }
}

pub fn empty_list() -> CommandResult { CommandResult { exit_code: 1, stdout: list_header } }

pub fn passed(rows: Str) -> CommandResult { CommandResult { stdout: "{check_header}{rows}\n" } }

pub fn failed(rows: Str) -> CommandResult { CommandResult { ..passed(rows), exit_code: 1 } }

pub fn refusal(message: Str) -> CommandResult {
  CommandResult { exit_code: 2, stderr: "libid: {message}\n" }
}

pub fn forgotten_image(file: Str) -> CommandResult {
  refusal("{file} is a candidate, but the image comes first")
}

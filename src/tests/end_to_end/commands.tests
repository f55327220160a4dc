// Command lines, and the answers that tests expect of them.
import server/scenarios { CommandResult, run_command }
import ./files { is_folder }

pub const inputs_given =
  "--packs packs --levels levels.csv --history history.csv --seasons seasons.json"

pub fn run_preview_command(extra: Str = "--limit 1kB") -> CommandResult {
  run_command("preview {inputs_given} --today 2027-01-07 {extra}")
}

// Returns the approval code that a preview printed.
pub fn code_of(shown: CommandResult) -> Text {
  shown.stdout.words().last() else panic("the preview failed")
}

pub fn stage_command(options: Str, code: Str, out: Str = "out") -> Text {
  "stage {inputs_given} {options} --approve {code} --out {out}"
}

// Returns the command that stages what the preview shows now.
pub fn approved_command(out: Str = "out") -> Text {
  stage_command("--limit 1kB", code_of(run_preview_command()), out)
}

pub fn refused(message: Str) -> CommandResult {
  CommandResult { exit_code: 1, stderr: "repack: {message}\n" }
}

pub fn has_staged() -> Bool { is_folder("out") }

// Expects the command's approval code to be refused, and nothing to be staged.
pub fn expect_stale(command: Str) {
  expect run_command(command) == refused(
    "that code isn't for this plan: a file or an option differs from the preview's, so preview again"
  )
  expect not has_staged()
}

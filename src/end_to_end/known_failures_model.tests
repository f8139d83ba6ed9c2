// Compares --known with a slow model, on generated reports.
import server/scenarios { CommandResult }
import ../main { untangle }

table TestName | text: Str {
  a            | "A"
  ab           | "AB"
  a_x          | "A/x"
  a_x_y        | "A/x/y"
}

// What becomes of the test named @. A jumbled report is nearly always red, and these often aren't.
table Story   | lines: Str {
  passes      | "=== RUN   @\n--- PASS: @ (0.0s)\n"
  is_skipped  | "=== RUN   @\n--- SKIP: @ (0.0s)\n"
  fails_once  | "=== RUN   @\noops\n--- FAIL: @ (0.0s)\n"
  fails_twice | "=== RUN   @\n--- FAIL: @ (0.0s)\n=== RETRY @\n--- FAIL: @ (0.0s)\n"
  is_flaky    | "=== RUN   @\n--- FAIL: @ (0.0s)\n=== RETRY @\n--- PASS: @ (0.0s)\n"
  goes_silent | "=== RUN   @\n"
  crashes     | "=== RUN   @\n!!! CRASH: killed\n=== RETRY @\n--- FAIL: @ (0.0s)\n"
  is_cut_off  | "[w1] === RUN   @\n[w2] === RUN   @\n[w2] --- FAIL: @ (0.0s)\n"
  is_hidden   | "x--- FAIL: @ (0.0s)\n"
  has_no_top  | "--- FAIL: @ (0.0s)\n"
  fails_below | "=== RUN   @\n=== RUN   @/x\n--- FAIL: @/x (0.0s)\n--- PASS: @ (0.0s)\n"
}

type Stories = List<(TestName, Story)> where it.size <= 3

// A slow model of "Known failures" in README.md. It starts from the text without the option.
fn model_known(plain: CommandResult, names: [Str], ends_open: Bool) -> CommandResult {
  var stdout = "", has_known_failure = false
  var is_red = ends_open or plain.stdout.contains(" crashed at line ")
  for row in plain.stdout.lines() {
    is_failed = row.starts_with("  failed ")
    is_known = is_failed
      and row.words().get(1) is some(name)
      and names.any(wanted => name == wanted or name.starts_with("{wanted}/"))
    if is_known { has_known_failure = true }
    if row.starts_with("  interrupted ") or (is_failed and not is_known) { is_red = true }
    stdout += if is_known { "{row} [known]\n" } else { "{row}\n" }
  }

  if is_red or not has_known_failure { return CommandResult { ..plain, stdout } }
  has_gaps = stdout.contains("A marker may be hidden") or stdout.contains("may be missing")
  CommandResult { exit_code: if has_gaps { 4 } else { 3 }, stdout }
}

test "--known does what a slow model does to the answer without it" (stories: Stories)
    with scenarios {
  input = stories.map(((name, story)) => story.lines.replace("@", name.text)).join("")
  names = each("A", "A/x", "AB A/x/y Gone").words().list()
  known = names.map(name => "--known {name}").join(" ")
  full = untangle("", input)
  ends_open = full.stdout.contains("with no finishing marker of its own")
  for options in ["", "--failures", "--test A"] {
    expect untangle("{options} {known}", input)
      == model_known(untangle(options, input), names, ends_open)
  }

  exit_code = model_known(full, names, ends_open).exit_code
  expect untangle("--json {known}", input)
    == CommandResult { ..untangle("--json", input), exit_code }
}

// How the scripts in this folder report their checks.

pub type Verdicts { has_failure: Bool }

pub fn Verdicts.new() -> Verdicts { Verdicts { has_failure: false } }

// Prints the outcome at once, since the next check may take minutes.
pub fn Verdicts.record(edit self, name: Str, has_passed: Bool) {
  Console.print("{if has_passed { "passed" } else { "FAILED" }}: {name}")
  if not has_passed { @has_failure = true }
}

pub fn Verdicts.exit_code(self) -> u8 {
  if @has_failure { 1 } else { 0 }
}

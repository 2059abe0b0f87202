// The client's commands, run against the stage's daemon, and texts that several files expect.
import server/scenarios { CommandResult, HostProcess, run_command, start_command }

pub fn run_client(command: Str, input: [u8]) -> CommandResult {
  run_command("{command} --socket set.sock", input: input)
}

pub fn start_client(command: Str, input: Str) -> HostProcess {
  start_command("{command} --socket set.sock", piped_input: input.bytes)
}

pub fn run_set(input: [u8]) -> CommandResult { run_client("set", input) }
pub fn run_manuscript(input: [u8]) -> CommandResult { run_client("set --manuscript", input) }
pub fn run_proof(input: [u8]) -> CommandResult { run_client("set --manuscript --proof", input) }
pub fn run_check(input: [u8]) -> CommandResult { run_client("check", input) }

pub const draft = "葛\u{E0101}の𩸽と𩸽\n山《やま\n\n𠮷田と𩸽《ほっけ》"
pub const problems_in_draft = """
  1:1: can't set "葛\u{E0101}": no helper has U+845B U+E0101
  1:4: can't set "𩸽": no helper has U+29E3D
  1:6: can't set "𩸽": no helper has U+29E3D
  2:2: ruby needs a 》 on the same line, before any other notation
  4:4: can't set "𩸽《ほっけ》": no helper has U+29E3D

  """

// The problem of a 𩸽 (hokke), which no sample helper has, at a place such as "2:1".
pub fn lacks_hokke(place: Str) -> Text { "{place}: can't set \"𩸽\": no helper has U+29E3D\n" }

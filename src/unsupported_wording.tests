// In every command, "no helper has" is only said of a character that nobody announced.
import server/scenarios { CommandResult }
import ./commands { run_client }
import ./stage { with_daemon }

with scenarios

const proof_command = "set --manuscript --proof"
const other_commands: List<Text> = ["set", "set --json", "set --manuscript", "check"]

// Runs the command on a text in which only 𩸽 is missing, and expects nothing else to be called so.
fn run_expecting_true_words(command: Str, helper: Str, habit: Str) -> CommandResult {
  var result = CommandResult {}
  with_daemon("body names", [("{helper}.habit"[..], habit.bytes)], _ => {
    result = run_client(command, "山の毒と𠮷\n𠮷の𩸽\n川𩸽山")
  })

  for line in (result.stdout + result.stderr).lines() {
    if line.cut_text("no helper has ") is (_, some(missing)) { expect missing == "U+29E3D" }
  }

  result
}

test "however a helper fails, only what nobody announced is said to be had by no helper" {
  helper = each("body", "names")
  habit = each("", "exits", "mute", "loads slowly", "refuses", "crashes", "substitutes")
  command = each(other_commands + [proof_command])
  expect run_expecting_true_words(command, helper, habit).exit_code <= 1
}

test "that's so if a helper hangs on the text as it's written" {
  expect run_expecting_true_words(each(other_commands), each("body", "names"), "hangs").exit_code
    <= 1
}

// Body hangs on 毒 and then on both marked lines, which stops the proof. Names lacks 毒 and 〓,
// so it's never sent what it would hang on.
test "and it's so in a proof, whether or not the hangs stop it" {
  stopped = run_expecting_true_words(proof_command, "body", "hangs")
  expect stopped.stderr.ends_with("line 3: body hung on three lines\n")
  expect run_expecting_true_words(proof_command, "names", "hangs").exit_code <= 1
}

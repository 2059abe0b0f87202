// `set --manuscript`: what it prints, and then what it does when a helper or the daemon fails.
import tasks
import unix
import server/scenarios { CommandResult, wait }
import ./commands { draft, problems_in_draft, run_check, run_manuscript, start_client }
import ./stage { with_daemon }

with scenarios

test "each line is set as it would be alone" {
  with_daemon("body names", _ => {
    text = "𠮷田《よしだ》さん\nありがとう\n"
    expect run_manuscript(text)
      == CommandResult { stdout: "[names (𠮷田:よしだ)さん\n][body ありがとう\n]" }
  })
}

test "every problem is reported by its line and column, and then nothing is printed" {
  with_daemon("body names", _ => {
    expect run_manuscript(draft) == CommandResult { exit_code: 1, stderr: problems_in_draft }
  })
}

test "manuscripts that are set at once each get their own lines" {
  with_daemon("body names", _ => {
    results = simulate(only: [], () => tasks.map_index(3, i => run_manuscript("{i}\n𠮷{i}")))
    for i, result in results { expect result.stdout == "[body {i}\n][names 𠮷][body {i}]" }
  })
}

test "a helper that declines a line spoils only that line" {
  with_daemon("body names", [("body.habit", "refuses")], _ => {
    expect run_check("山\n毒\n川\n") == CommandResult {}
    expect run_manuscript("山\n毒\n川\n") == CommandResult {
      exit_code: 1,
      stderr: "body was unavailable: refused: no thanks\n"
        + "2:1: can't set \"毒\": no available helper has U+6BD2\n",
    }
  })
}

test "characters that an unavailable helper owns aren't said to be missing" {
  with_daemon("body names", [("body.habit", "refuses")], _ => {
    expect run_manuscript("山の毒\n𩸽\n") == CommandResult {
      exit_code: 1,
      stderr: """
        body was unavailable: refused: no thanks
        1:1: can't set "山": no available helper has U+5C71
        1:3: can't set "毒": no available helper has U+6BD2
        2:1: can't set "𩸽": no helper has U+29E3D

        """,
    }
  })
}

test "a helper that's unavailable for several lines is named once" {
  with_daemon("body spare", [("body.habit", "refuses"), ("spare.fonts", "body")], _ => {
    expect run_manuscript("毒\n山\n毒") == CommandResult {
      stdout: "[spare 毒\n][body 山\n][spare 毒]",
      stderr: "body was unavailable: refused: no thanks\n",
    }
  })
}

test "a line that's tried again after a crash is neither lost nor repeated" {
  with_daemon("body", [("body.habit", "crashes")], _ => {
    scenarios.write_file("body.habit", "loads slowly")
    expect run_manuscript("山\n毒\n川")
      == CommandResult { stdout: "[body 山\n][body 毒\n][body 川]" }
  })
}

test "a daemon that gives up or is lost ends the manuscript at that line" {
  (signal, reason) = each(
    (unix.SignalKind.term, "the daemon ran out of time for this passage"),
    (unix.SignalKind.kill, "the daemon didn't reply"),
  )
  with_daemon("body", [("body.habit", "hangs")], daemon => {
    command = start_client("set --manuscript", "山\n毒\n川\n")
    wait(5s)
    daemon.signal(signal)
    expect command.wait_for_exit(60s) == 3
    expect command.stdout() == "" and command.stderr() == "whocanset: line 2: {reason}\n"
  })
}

// What the manuscript commands share: reading the input, and --json.
import json
import server/scenarios { CommandResult, start_command, wait }
import ./commands { draft, run_check, run_client, run_manuscript, start_client }
import ./stage { with_daemon }

with scenarios

test "an empty manuscript prints nothing" {
  with_daemon("body", _ => {
    empty = each("", "\u{FEFF}")
    expect run_manuscript(empty) == CommandResult {} and run_check(empty) == CommandResult {}
  })
}

test "an empty manuscript needs no daemon" {
  command = each(
    "set --manuscript",
    "set --manuscript --json",
    "set --manuscript --proof",
    "check",
    "check --json",
  )
  empty = each("", "\u{FEFF}")
  stage.without_daemon(() => { expect run_client(command, empty) == CommandResult {} })
}

test "any other manuscript needs one, even if its only line is too long to send" {
  command = each("set --manuscript", "set --manuscript --proof", "check", "check --json")
  stage.without_daemon(() => {
    result = run_client(command, "x".repeat(1 << 20))
    expect result.exit_code == 3 and result.stdout == ""
    expect result.stderr.starts_with("whocanset: line 1: ") and result.stderr.lines().size == 1
  })
}

test "a manuscript that isn't UTF-8 is refused before any of it is set" {
  with_daemon("body names", daemon => {
    command = each("set --manuscript", "set --manuscript --proof", "check")
    expect run_client(command, concat(["山\n", [0xFF], "\n川\n"]))
      == CommandResult { exit_code: 3, stderr: "whocanset: line 2: the manuscript isn't UTF-8\n" }
    expect not daemon.stderr().contains("were sent")
  })
}

test "input may arrive more slowly than the daemon would wait" {
  with_daemon("body", _ => {
    command = start_command("set --manuscript --socket set.sock")
    command.type_text("山\n")
    wait(2m)
    command.type_text("川\n")
    command.close_input()
    expect command.wait_for_exit(5s) == 0 and command.stdout() == "[body 山\n][body 川\n]"
  })
}

test "--json has one reply for each line, with its number" {
  with_daemon("body names", _ => {
    checked = run_client("check --json", "山\n川《》")
    refused = `{"type":"error","line":2,"code":"bad_notation",`
      + `"message":"at byte 3: ruby can't be empty","at":3}`
    expect checked.exit_code == 1 and checked.stderr == ""
    expect checked.stdout.lines() == [
      `{"type":"check","line":1,"pieces":[{"text":"山\n","helper":"body"}],`
        + `"unsupported":[],"unavailable":{}}`,
      refused,
    ]

    typeset = run_client("set --manuscript --json", "山\n川《》")
    expect typeset.exit_code == 1 and typeset.stderr == "2:2: ruby can't be empty\n"
    expect typeset.stdout.lines() == [
      `{"type":"set","line":1,"output":"[body 山\n]",`
        + `"pieces":[{"text":"山\n","helper":"body","output":"[body 山\n]"}],`
        + `"unsupported":[],"unavailable":{}}`,
      refused,
    ]
  })
}

test "--json prints nothing but replies, and exits as it would without" {
  with_daemon("body names", _ => {
    command = each("set --manuscript", "check")
    (text, exit_code, count) = each(("", 0, 0), ("𠮷\n山\n", 0, 2), (draft, 1, 4))
    result = run_client("{command} --json", text)
    expect result.exit_code == exit_code and result.stdout.lines().size == count
    for at, reply in result.stdout.lines() { expect json.parse(reply).at("line").int() == at + 1 }
  })
}

test "--json ends with the reply that ended the manuscript" {
  with_daemon("body", [("body.habit", "hangs")], daemon => {
    command = start_client("set --manuscript --json", "山\n毒\n川")
    wait(5s)
    daemon.signal(:term)
    expect command.wait_for_exit(60s) == 3
    [_, last] = command.stdout().lines() else panic("two lines were answered")
    expect last.starts_with(`{"type":"error","line":2,"code":"gave_up",`)
  })
}

import server/scenarios { run_command }
import ./stage { states, talk, with_daemon }

with scenarios

test "a bad request is refused, and the connection carries on" {
  with_daemon("names", _ => {
    [refused, status] = talk(["hello", `{"op":"status"}`]) else panic("there are two replies")
    expect refused.starts_with(`{"type":"error","code":"bad_request",`)
    expect status
      == `{"type":"status","helpers":[{"name":"names","state":"ready",`
        + `"coverage":{"characters":90,"variants":1,"features":["ruby"]}}]}`
  })
}

test "a second daemon can't take over the socket" {
  with_daemon("body", _ => {
    expect run_command("serve --socket set.sock --run helper names latin").exit_code == 1
    expect states() == "ready"
  })
}

test "helpers need names, and different ones" {
  with_daemon("body", _ => {
    expect run_command("serve --socket other.sock --run helper {each("", "a a")}").exit_code == 2
  })
}

test "a shutdown finishes the passage in hand" {
  with_daemon("body", [("body.habit", "loads slowly")], daemon => {
    (reply, _) = tasks.all(
      () => stage.typeset("山"),
      () => {
        scenarios.wait(1s)
        daemon.signal(:term)
      },
    )

    expect reply.output == "[body 山]"
    expect daemon.wait_for_exit(5s) == 0
  })
}

test "a shutdown gives up on a helper that hangs, and says so" {
  with_daemon("body", [("body.habit", "hangs")], daemon => {
    (replies, _) = tasks.all(
      () => talk([`{"op":"set","text":"毒"}`]),
      () => {
        scenarios.wait(5s)
        daemon.signal(:term)
      },
    )

    expect replies.size == 1 and replies[0].contains(`"code":"gave_up"`)
    expect daemon.wait_for_exit(5s) == 0
  })
}

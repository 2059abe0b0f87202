import server/scenarios { run_command }
import ./stage { states, talk, with_daemon }

with scenarios

test "a bad request is refused, and the connection carries on" {
  with_daemon("names", _ => {
    [refused, status] = talk(["hello", `{"op":"status"}`]) else panic("there are two replies")
    expect refused.starts_with(`{"type":"error","code":"bad_request",`)
    expect status
      == `{"type":"status","helpers":[{"name":"names","state":"ready",`
        + `"coverage":{"characters":90,"variants":1,"features":["ruby"]}}]}`
  })
}

test "a second daemon can't take over the socket" {
  with_daemon("body", _ => {
    expect run_command("serve --socket set.sock --run helper names latin").exit_code == 1
    expect states() == "ready"
  })
}

test "helpers need names, and different ones" {
  with_daemon("body", _ => {
    expect run_command("serve --socket other.sock --run helper {each("", "a a")}").exit_code == 2
  })
}

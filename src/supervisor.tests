import server/scenarios { CommandResult, wait, write_file }
import ./commands { run_manuscript }
import ./stage { states, with_daemon }

with scenarios

test "a helper isn't ready until it has announced" {
  with_daemon("body names", [("names.habit", "loads slowly")], _ => {
    expect states() == "ready, starting"
    wait(5s)
    expect states() == "ready, ready"
  })
}

test "a helper that keeps failing is retried less and less often, until it's mended" {
  with_daemon("body", [("body.habit", "exits")], daemon => {
    expect states() == "ended"
    wait(2m)
    expect 5 <= daemon.stderr().count("body: ended (exit code 3)") <= 20
    write_file("body.habit", "")
    wait(1m)
    expect states() == "ready"
  })
}

test "a helper that announces nothing, or nonsense, is down" {
  with_daemon("body names", [("body.habit", "mute"), ("names.habit", "prints a banner")], _ => {
    wait(65s)
    expect states().starts_with("took over 30s, made a bad announcement")
  })
}

test "one bad entry keeps a helper from being given anything" {
  with_daemon("names", [("names.habit", "announces backward")], _ => {
    expect states() == `announced a bad entry: "3096-3042"`
    expect stage.typeset("あ").output is none
  })
}

test "a helper that writes without being asked has to announce again" {
  with_daemon("names", [("names.habit", "chatters")], daemon => {
    write_file("names.habit", "")
    write_file("names.fonts", "latin")
    wait(25s)
    expect daemon.stderr().contains("helper names: wrote without being asked")
    expect stage.typeset("𠮷").output is none and stage.typeset("abc").output == "[names abc]"
  })
}

test "a helper that takes back its announcement in the same write isn't ready" {
  habit = `follows its announcement with {"characters":[]}` + "\n"
  with_daemon("names", [("names.habit", habit.bytes)], _ => {
    expect states() == "wrote without being asked"
  })
}

test "whatever follows a helper's line is noticed before the helper is sent anything more" {
  place = each("its announcement", "each reply")
  extra = each("\n", "\r", " ", "done", "done\n", "\{\}\n", "x".repeat(100_000))
  with_daemon("body", [("body.habit", "follows {place} with {extra}".bytes)], daemon => {
    write_file("body.habit", "")
    wait(5s)
    expect stage.typeset("山").output == "[body 山]" and stage.typeset("川").output == "[body 川]"
    expect daemon.stderr().contains("helper body: wrote without being asked")
    expect daemon.stderr().count("fonts were sent") == 2
  })
}

test "a large reply is used, and a line that follows it in the same write is still noticed" {
  with_daemon("body", [("body.habit", "overflows")], daemon => {
    expect run_manuscript("毒\n山\n")
      == CommandResult { stdout: "x".repeat(100_000) + "[body 山\n]" }
    expect daemon.stderr().contains("helper body: wrote without being asked")
    expect daemon.stderr().count("helper body: ready") == 2
  })
}

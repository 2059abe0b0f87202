import server/scenarios { CommandResult, run_command }
import ./commands { run_client, run_set }
import ./stage { with_daemon }

with scenarios

test "set prints the output, or with --json the whole reply" {
  with_daemon("body names", _ => {
    expect run_set("山𠮷\n") == CommandResult { stdout: "[body 山][names 𠮷\n]" }
    expect run_client("set --json", "山").stdout.trim()
      == `{"type":"set","output":"[body 山]",`
        + `"pieces":[{"text":"山","helper":"body","output":"[body 山]"}],`
        + `"unsupported":[],"unavailable":{}}`
  })
}

test "set takes all of its input as one passage, however many lines it has" {
  with_daemon("body names", _ => {
    expect run_set("𠮷田《よしだ》さん\nありがとう\n").stdout
      == "[names (𠮷田:よしだ)さん\nありがとう\n]"
  })
}

test "set prints no output if anything is unsupported, and says what is" {
  with_daemon("body names", _ => {
    expect run_set("𩸽と𠮷野《よしの》") == CommandResult {
      exit_code: 1,
      stderr: """
        can't set "𩸽" at byte 0: no helper has U+29E3D
        can't set "𠮷野《よしの》" at byte 7: body lacks U+20BB7; names lacks U+91CE

        """,
    }
  })
}

test "a passage that's refused, or a daemon that isn't there, is a failure" {
  with_daemon("body", _ => {
    expect run_set("山《》")
      == CommandResult { exit_code: 3, stderr: "whocanset: at byte 3: ruby can't be empty\n" }
    expect run_set([0x8E, 0x52])
      == CommandResult { exit_code: 3, stderr: "whocanset: the passage isn't UTF-8\n" }
    expect run_command("status --socket other.sock").exit_code == 3
  })
}

test "both commands say which helpers are down" {
  with_daemon("body names", [("body.habit", "exits")], _ => {
    expect run_command("status --socket set.sock").stdout
      == "body: down, ended\nnames: ready, 90 characters, 1 variant, ruby\n"
    expect run_set("あ")
      == CommandResult { stdout: "[names あ]", stderr: "body was unavailable: ended\n" }
  })
}

test "with every helper down, nothing is set" {
  with_daemon("body", [("body.habit", "exits")], _ => {
    expect run_set("あ") == CommandResult {
      exit_code: 1,
      stderr: "body was unavailable: ended\ncan't set \"あ\" at byte 0: no helper is available\n",
    }
  })
}

test "characters that an unavailable helper owns aren't said to be missing" {
  with_daemon("body names", [("body.habit", "refuses")], _ => {
    expect run_set("山の毒").stderr == """
      body was unavailable: refused: no thanks
      can't set "山" at byte 0: no available helper has U+5C71
      can't set "毒" at byte 6: no available helper has U+6BD2

      """
  })
}

test "set skips a byte order mark at the very start, and counts bytes from after it" {
  with_daemon("body names", _ => {
    expect run_set("\u{FEFF}山と川") == CommandResult { stdout: "[body 山と川]" }
    expect run_set("\u{FEFF}山𩸽") == CommandResult {
      exit_code: 1,
      stderr: "can't set \"𩸽\" at byte 3: no helper has U+29E3D\n",
    }

    expect run_set("\u{FEFF}") == CommandResult {}
  })
}

test "any other byte order mark is a character, and so is one that's sent to the socket" {
  with_daemon("body names", _ => {
    (text, at) = each(("\u{FEFF}\u{FEFF}山", 0), ("山\u{FEFF}", 3), ("\n\u{FEFF}", 1))
    result = run_set(text)
    expect result.exit_code == 1 and result.stdout == ""
    expect result.stderr.ends_with(" at byte {at}: no helper has U+FEFF\n")
    expect stage.typeset("\u{FEFF}山").unsupported.map(place => place.text) == ["\u{FEFF}"]
  })
}

test "no command's answer depends on whether the file was saved with a byte order mark" {
  command = each("set", "set --json", "set --manuscript", "set --manuscript --proof", "check")
  texts: List<List<u8>> = [
    concat([""]),
    concat(["𠮷山\r\n"]),
    concat(["山𩸽\n\u{FEFF}"]),
    concat(["山《》"]),
    concat(["《やま》"]),
    concat(["\u{E0100}"]),
    concat(["山", [0xFF]]),
  ]

  with_daemon("body names", _ => {
    for text in texts {
      expect run_client(command, concat(["\u{FEFF}", text])) == run_client(command, text)
    }
  })
}

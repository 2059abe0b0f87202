// What the manuscript commands share: reading the input, and --json.
import json
import tasks
import unix
import server/scenarios { CommandResult, start_command, wait }
import ./commands {
  draft, lacks_hokke, problems_in_draft, run_check, run_client, run_manuscript, run_proof, run_set,
  start_client,
}
import ./stage { with_daemon }

with scenarios

test "each line is set as it would be alone" {
  with_daemon("body names", _ => {
    text = "𠮷田《よしだ》さん\nありがとう\n"
    expect run_manuscript(text)
      == CommandResult { stdout: "[names (𠮷田:よしだ)さん\n][body ありがとう\n]" }
    expect run_set(text).stdout == "[names (𠮷田:よしだ)さん\nありがとう\n]"
  })
}

test "every problem is reported by its line and column, and then nothing is printed" {
  with_daemon("body names", _ => {
    expect run_manuscript(draft) == CommandResult { exit_code: 1, stderr: problems_in_draft }
  })
}

test "an empty manuscript prints nothing" {
  with_daemon("body", _ => {
    empty = each("", "\u{FEFF}")
    expect run_manuscript(empty) == CommandResult {} and run_check(empty) == CommandResult {}
  })
}

test "an empty manuscript needs no daemon" {
  command = each(
    "set --manuscript",
    "set --manuscript --json",
    "set --manuscript --proof",
    "check",
    "check --json",
  )
  empty = each("", "\u{FEFF}")
  stage.without_daemon(() => { expect run_client(command, empty) == CommandResult {} })
}

test "any other manuscript needs one, even if its only line is too long to send" {
  command = each("set --manuscript", "set --manuscript --proof", "check", "check --json")
  stage.without_daemon(() => {
    result = run_client(command, "x".repeat(1 << 20))
    expect result.exit_code == 3 and result.stdout == ""
    expect result.stderr.starts_with("whocanset: line 1: ") and result.stderr.lines().size == 1
  })
}

test "a helper that declines a line spoils only that line" {
  with_daemon("body names", [("body.habit", "refuses")], _ => {
    expect run_check("山\n毒\n川\n") == CommandResult {}
    expect run_manuscript("山\n毒\n川\n") == CommandResult {
      exit_code: 1,
      stderr: "body was unavailable: refused: no thanks\n"
        + "2:1: can't set \"毒\": no available helper has U+6BD2\n",
    }
  })
}

test "a helper that's unavailable for several lines is named once" {
  with_daemon("body spare", [("body.habit", "refuses"), ("spare.fonts", "body")], _ => {
    expect run_manuscript("毒\n山\n毒") == CommandResult {
      stdout: "[spare 毒\n][body 山\n][spare 毒]",
      stderr: "body was unavailable: refused: no thanks\n",
    }
  })
}

test "a line that's tried again after a crash is neither lost nor repeated" {
  with_daemon("body", [("body.habit", "crashes")], _ => {
    scenarios.write_file("body.habit", "loads slowly")
    expect run_manuscript("山\n毒\n川")
      == CommandResult { stdout: "[body 山\n][body 毒\n][body 川]" }
  })
}

test "a manuscript that isn't UTF-8 is refused before any of it is set" {
  with_daemon("body names", daemon => {
    command = each("set --manuscript", "set --manuscript --proof", "check")
    expect run_client(command, concat(["山\n", [0xFF], "\n川\n"]))
      == CommandResult { exit_code: 3, stderr: "whocanset: line 2: the manuscript isn't UTF-8\n" }
    expect not daemon.stderr().contains("were sent")
  })
}

test "a daemon that gives up or is lost ends the manuscript at that line" {
  (signal, reason) = each(
    (unix.SignalKind.term, "the daemon ran out of time for this passage"),
    (unix.SignalKind.kill, "the daemon didn't reply"),
  )
  with_daemon("body", [("body.habit", "hangs")], daemon => {
    command = start_client("set --manuscript", "山\n毒\n川\n")
    wait(5s)
    daemon.signal(signal)
    expect command.wait_for_exit(60s) == 3
    expect command.stdout() == "" and command.stderr() == "whocanset: line 2: {reason}\n"
  })
}

test "input may arrive more slowly than the daemon would wait" {
  with_daemon("body", _ => {
    command = start_command("set --manuscript --socket set.sock")
    command.type_text("山\n")
    wait(2m)
    command.type_text("川\n")
    command.close_input()
    expect command.wait_for_exit(5s) == 0 and command.stdout() == "[body 山\n][body 川\n]"
  })
}

test "manuscripts that are set at once each get their own lines" {
  with_daemon("body names", _ => {
    results = simulate(only: [], () => tasks.map_index(3, i => run_manuscript("{i}\n𠮷{i}")))
    for i, result in results { expect result.stdout == "[body {i}\n][names 𠮷][body {i}]" }
  })
}

test "a check says where to proofread, in the operator's order, and gives helpers no work" {
  with_daemon("body names latin", daemon => {
    expect run_check("𠮷田《よしだ》さん\nありがとう\n")
      == CommandResult { stdout: "names: line 1\n" }
    expect run_check("𠮷") == CommandResult { stdout: "names: line 1\n" }
    expect run_check("abc\n𠮷山𠮷\n山\n𠮷abc")
      == CommandResult { stdout: "names: lines 2, 4\nlatin: lines 1, 4\n" }
    expect not daemon.stderr().contains("were sent")
  })
}

test "a check has the problems that setting has, in the same words" {
  with_daemon("body names", _ => {
    text = each(draft, "\u{7F}\u{85}\u{202E}\u{1B}\\\"\n山")
    problems = run_manuscript(text).stderr
    expect problems.starts_with("1:1: ") and run_check(text).exit_code == 1
    expect run_check(text).stdout.lines().filter(line => line[0].is_digit()) == problems.lines()
  })
}

test "a check waits for a helper that's starting" {
  with_daemon("body names", [("names.habit", "loads slowly")], _ => {
    expect run_check("𠮷\n") == CommandResult { stdout: "names: line 1\n" }
  })
}

test "a check that loses its daemon has the problems so far, and nothing else" {
  with_daemon("body names", [("names.habit", "loads slowly")], daemon => {
    command = start_client("check", "山《》\n𩸽\n")
    wait(1s)
    daemon.signal(:kill)
    expect command.wait_for_exit(5s) == 3
    expect command.stdout() == "1:2: ruby can't be empty\n"
    expect command.stderr() == "whocanset: line 2: the daemon didn't reply\n"

    absent = run_check("山")
    expect absent.exit_code == 3 and absent.stderr.starts_with("whocanset: line 1: ")
  })
}

test "a check has the problems, then the order list, then where to proofread" {
  with_daemon("body names", _ => {
    expect run_check(draft) == CommandResult {
      exit_code: 1,
      stdout: problems_in_draft + """
        missing "𩸽" U+29E3D: 3, on lines 1, 4
        missing "葛\u{E0101}" U+845B U+E0101: 1, on line 1
        names: line 4

        """,
    }
  })
}

test "ties go by first use, and what some helper has isn't ordered" {
  with_daemon("body names", _ => {
    expect run_check("\u{FEFF}𩸽𠀋𠀋𩸽\r\n𠮷《ヨシ》\r\n") == CommandResult {
      exit_code: 1,
      stdout: """
        1:1: can't set "𩸽𠀋𠀋𩸽": no helper has U+29E3D, U+2000B
        2:1: can't set "𠮷《ヨシ》": body lacks U+20BB7; names lacks U+30E8, U+30B7
        missing "𩸽" U+29E3D: 2, on line 1
        missing "𠀋" U+2000B: 2, on line 1

        """,
    }
  })
}

test "the order list counts ruby and variants, but no notation, feature or refused line" {
  with_daemon("names", _ => {
    text = "｜𩸽《𠀋𠀋》｜｜\n𩸽𩸽《》\n𩸽\u{E0100}葛\u{E0100}葛っ"
    expect run_check(text).stdout.lines().filter(line => line.starts_with("missing")) == [
      `missing "𠀋" U+2000B: 2, on line 1`,
      `missing "𩸽" U+29E3D: 1, on line 1`,
      `missing "｜" U+FF5C: 1, on line 1`,
      "missing \"𩸽\u{E0100}\" U+29E3D U+E0100: 1, on line 3",
      `missing "葛" U+845B: 1, on line 3`,
    ]
  })
}

test "there's no order list if a helper was unavailable" {
  with_daemon("body names", [("names.habit", "exits")], _ => {
    expect run_check("𠮷\n𠮷\n") == CommandResult {
      exit_code: 1,
      stdout: """
        1:1: can't set "𠮷": no available helper has U+20BB7
        2:1: can't set "𠮷": no available helper has U+20BB7

        """,
      stderr: """
        names was unavailable: ended
        there's no order list, since an unavailable helper may have what's missing

        """,
    }
  })
}

test "nor is there if the helper was only unavailable for another line" {
  with_daemon("body names", [("names.habit", "loads slowly")], _ => {
    result = run_check("山\n𩸽")
    expect result.stdout == "2:1: can't set \"𩸽\": no helper has U+29E3D\n"
    expect result.stderr.starts_with("names was unavailable: starting\nthere's no order list")
  })
}

test "a check with no problem still says why there's no order list, with or without --json" {
  with_daemon("body names", [("names.habit", "announces zz")], _ => {
    stderr = """
      names was unavailable: announced a bad entry: "zz"
      there's no order list, since an unavailable helper may have what's missing

      """
    reply = `{"type":"check","line":1,"pieces":[{"text":"山\n","helper":"body"}],"unsupported":[],`
      + `"unavailable":{"names":"announced a bad entry: \"zz\""}}`
    expect run_check("山\n") == CommandResult { stderr }
    expect run_client("check --json", "山\n") == CommandResult { stdout: reply + "\n", stderr }
  })
}

test "--json has one reply for each line, with its number" {
  with_daemon("body names", _ => {
    checked = run_client("check --json", "山\n川《》")
    refused = `{"type":"error","line":2,"code":"bad_notation",`
      + `"message":"at byte 3: ruby can't be empty","at":3}`
    expect checked.exit_code == 1 and checked.stderr == ""
    expect checked.stdout.lines() == [
      `{"type":"check","line":1,"pieces":[{"text":"山\n","helper":"body"}],`
        + `"unsupported":[],"unavailable":{}}`,
      refused,
    ]

    typeset = run_client("set --manuscript --json", "山\n川《》")
    expect typeset.exit_code == 1 and typeset.stderr == "2:2: ruby can't be empty\n"
    expect typeset.stdout.lines() == [
      `{"type":"set","line":1,"output":"[body 山\n]",`
        + `"pieces":[{"text":"山\n","helper":"body","output":"[body 山\n]"}],`
        + `"unsupported":[],"unavailable":{}}`,
      refused,
    ]
  })
}

test "--json prints nothing but replies, and exits as it would without" {
  with_daemon("body names", _ => {
    command = each("set --manuscript", "check")
    (text, exit_code, count) = each(("", 0, 0), ("𠮷\n山\n", 0, 2), (draft, 1, 4))
    result = run_client("{command} --json", text)
    expect result.exit_code == exit_code and result.stdout.lines().size == count
    for at, reply in result.stdout.lines() { expect json.parse(reply).at("line").int() == at + 1 }
  })
}

test "--json ends with the reply that ended the manuscript" {
  with_daemon("body", [("body.habit", "hangs")], daemon => {
    command = start_client("set --manuscript --json", "山\n毒\n川")
    wait(5s)
    daemon.signal(:term)
    expect command.wait_for_exit(60s) == 3
    [_, last] = command.stdout().lines() else panic("two lines were answered")
    expect last.starts_with(`{"type":"error","line":2,"code":"gave_up",`)
  })
}

test "a proof has a mark for each missing character, and the problems that setting has" {
  (text, stdout, stderr) = each(
    ("𩸽を焼く\nありがとう\n", "[body 〓を焼く\n][body ありがとう\n]", lacks_hokke("1:1")),
    (
      "𠮷田と𩸽𠀋\n",
      "[names 𠮷田と][body 〓〓\n]",
      "1:4: can't set \"𩸽𠀋\": no helper has U+29E3D, U+2000B\n",
    ),
    ("〓と𩸽", "[body 〓と〓]", lacks_hokke("1:3")),
    (
      "山\n干𩸽《ほっけ》と𩸽",
      "[body 山\n][body (干〓:ほっけ)と〓]",
      "2:1: can't set \"干𩸽《ほっけ》\": no helper has U+29E3D\n" + lacks_hokke("2:9"),
    ),
  )
  with_daemon("body names", _ => {
    expect run_proof(text) == CommandResult { stdout, stderr }
    expect run_manuscript(text) == CommandResult { exit_code: 1, stderr }
  })
}

test "a manuscript with no problem has its ordinary output as its proof" {
  with_daemon("body names", _ => {
    text = each("𠮷田《よしだ》さん\nありがとう\n", "", "\u{FEFF}〓")
    expect run_proof(text) == CommandResult { stdout: run_manuscript(text).stdout }
  })
}

test "marks cure nothing else, and the lines that still can't be set are listed" {
  with_daemon("body names", _ => {
    expect run_proof("𩸽\n山《やま\n𠮷《ヨシ》\n") == CommandResult {
      exit_code: 1,
      stderr: """
        1:1: can't set "𩸽": no helper has U+29E3D
        2:2: ruby needs a 》 on the same line, before any other notation
        3:1: can't set "𠮷《ヨシ》": body lacks U+20BB7; names lacks U+30E8, U+30B7
        no proof: lines 2, 3

        """,
    }

    (line, with_marks) = each(
      ("𩸽abc", "2: with marks: no helper has sideways\n"),
      ("café", "2: with marks: no helper has sideways\n"),
      ("𠮷𩸽《よし》", "2: with marks: body lacks U+20BB7; names lacks U+3013\n"),
      ("𩸽《》", ""),
    )
    text = "𩸽\n" + line
    expect run_proof(text) == CommandResult {
      exit_code: 1,
      stderr: run_manuscript(text).stderr + with_marks + "no proof: line 2\n",
    }
  })
}

test "a line's features are those that it needs with its marks" {
  with_daemon("body", _ => { expect run_proof("é\naé").stdout == "[body 〓\n][body a〓]" })
}

test "a helper has to have the mark" {
  with_daemon("names", _ => {
    expect run_proof("あ\nあ𩸽\n") == CommandResult {
      exit_code: 1,
      stderr: lacks_hokke("2:2") + "2: with marks: no helper has U+3013\nno proof: line 2\n",
    }
  })
}

test "a line that marks don't change isn't tried again" {
  with_daemon("names", _ => {
    expect run_proof("〓\nあ\n𩸽\n") == CommandResult {
      exit_code: 1,
      stderr: """
        1:1: can't set "〓": no helper has U+3013
        3:1: can't set "𩸽": no helper has U+29E3D
        3: with marks: no helper has U+3013
        no proof: lines 1, 3

        """,
    }
  })
}

test "a line gets no marks if a helper was unavailable for it" {
  with_daemon("body names", [("names.habit", "exits")], daemon => {
    expect run_proof("山\n𠮷田\n") == CommandResult {
      exit_code: 1,
      stderr: """
        names was unavailable: ended
        2:1: can't set "𠮷": no available helper has U+20BB7
        no proof: line 2

        """,
    }

    expect not daemon.stderr().contains("〓")
  })
}

test "a line gets its marks if the helper was only unavailable for another" {
  with_daemon("body names", [("names.habit", "loads slowly")], _ => {
    expect run_proof("山\n𩸽") == CommandResult {
      stdout: "[body 山\n][body 〓]",
      stderr: "names was unavailable: starting\n" + lacks_hokke("2:1"),
    }
  })
}

test "a marked line that can't be set says what it lacks with its marks" {
  with_daemon("body names", _ => {
    expect run_proof("山\n𠮷田𩸽《よしだ》\n𠮷《ヨシ》\n") == CommandResult {
      exit_code: 1,
      stderr: """
        2:1: can't set "𠮷田𩸽《よしだ》": no helper has U+29E3D
        3:1: can't set "𠮷《ヨシ》": body lacks U+20BB7; names lacks U+30E8, U+30B7
        2: with marks: body lacks U+20BB7; names lacks U+3013
        no proof: lines 2, 3

        """,
    }
  })
}

test "a helper that fails on a mark is named, and then what that leaves unset" {
  (habit, reason) = each(
    ("refuses", "refused: no thanks"),
    ("crashes", "ended"),
    ("substitutes", "changed the text"),
  )
  with_daemon("body names", [("body.habit", habit.bytes)], _ => {
    expect run_proof("山\n山𩸽\n") == CommandResult {
      exit_code: 1,
      stderr: lacks_hokke("2:2") + """
        body was unavailable: {reason}
        2: with marks: no available helper has U+5C71, U+3013
        no proof: line 2

        """,
    }
  })
}

test "another helper may take over a marked line, and the first is named" {
  with_daemon("body spare", [("body.habit", "refuses"), ("spare.fonts", "body")], _ => {
    expect run_proof("𩸽\n山") == CommandResult {
      stdout: "[spare 〓\n][body 山]",
      stderr: lacks_hokke("1:1") + "body was unavailable: refused: no thanks\n",
    }
  })
}

test "a proof tells all that setting its marked lines by hand would, and names no helper twice" {
  habit = each("", "refuses", "crashes", "hangs", "substitutes", "miscounts")
  helpers = each("body", "body names", "body spare")
  first_line = each("川\n", "毒\n")
  with_daemon(helpers, [("body.habit", habit.bytes), ("spare.fonts", "body")], _ => {
    text = first_line + "𩸽の山\n山\n𩸽とabc"
    var expected = run_manuscript(text).stderr
    wait(5s)  // Each command should begin with the helpers ready.
    for line in run_manuscript("\n〓の山\n\n〓とabc").stderr.lines() {
      if line.cut_text("\": ") is (place, some(reason)) {
        expected.add("{place.cut(':').0}: with marks: {reason}\n")
      } else if not expected.lines().has(line) {
        expected.add("{line}\n")
      }
    }

    wait(5s)
    stderr = run_proof(text).stderr
    if habit == "hangs" and first_line == "毒\n" and helpers != "body spare" {
      expect stderr == expected + "whocanset: line 4: body hung on three lines\n"
      return
    }

    (told, some(unset)) = stderr.cut_text("no proof: ") else panic("abc is unset")
    expect told == expected
    for number in unset.trim().words().list()[1..] {
      expect told.lines().any(line => line.starts_with("{number.trim_suffix(",")}:"))
    }
  })
}

test "a daemon that gives up or is lost ends a proof at that line, with or without its marks" {
  (signal, reason) = each(
    (unix.SignalKind.term, "the daemon ran out of time for this passage"),
    (unix.SignalKind.kill, "the daemon didn't reply"),
  )
  (text, line) = each(("山\n𩸽\n毒\n川", 3), ("山\n𩸽\n川", 2))
  with_daemon("body", [("body.habit", "hangs")], daemon => {
    command = start_client("set --manuscript --proof", text)
    wait(5s)
    daemon.signal(signal)
    expect command.wait_for_exit(60s) == 3 and command.stdout() == ""
    expect command.stderr() == lacks_hokke("2:1") + "whocanset: line {line}: {reason}\n"
  })
}

test "what the marked lines ran into is told before a message that ends the proof" {
  with_daemon("body", [("body.habit", "hangs")], daemon => {
    command = start_client("set --manuscript --proof", "山\n𩸽\n𩸽")
    wait(75s)
    daemon.signal(:kill)
    expect command.wait_for_exit(5s) == 3 and command.stdout() == ""
    expect command.stderr() == lacks_hokke("2:1") + lacks_hokke("3:1") + """
      body was unavailable: took over 30s
      2: with marks: no helper is available
      whocanset: line 3: the daemon didn't reply

      """
  })
}

test "proofs that are set at once each get their own lines" {
  with_daemon("body names", _ => {
    results = simulate(only: [], () => tasks.map_index(3, i => run_proof("𩸽{i}\n{i}")))
    for i, result in results { expect result.stdout == "[body 〓{i}\n][body {i}]" }
  })
}

test "--proof needs --manuscript, and can't have --json" {
  with_daemon("body", _ => {
    command = each("set --proof", "set --manuscript --proof --json", "check --proof")
    result = run_client(command, "山")
    expect result.exit_code == 2 and result.stdout == ""
  })
}

test "characters that an unavailable helper owns aren't said to be missing" {
  with_daemon("body names", [("body.habit", "refuses")], _ => {
    expect run_manuscript("山の毒\n𩸽\n") == CommandResult {
      exit_code: 1,
      stderr: """
        body was unavailable: refused: no thanks
        1:1: can't set "山": no available helper has U+5C71
        1:3: can't set "毒": no available helper has U+6BD2
        2:1: can't set "𩸽": no helper has U+29E3D

        """,
    }

    expect run_set("山の毒").stderr == """
      body was unavailable: refused: no thanks
      can't set "山" at byte 0: no available helper has U+5C71
      can't set "毒" at byte 6: no available helper has U+6BD2

      """
  })
}

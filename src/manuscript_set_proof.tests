// `set --manuscript --proof`: proofs that are printed, then lines that have none, then failures.
import tasks
import unix
import server/scenarios { CommandResult, wait }
import ./commands { lacks_hokke, run_client, run_manuscript, run_proof, start_client }
import ./stage { with_daemon }

with scenarios

// Returns what a manuscript and then its marked lines would be told if each were set by hand, in a
// proof's words, and what its proof is really told. `habit` is body's.
fn told_by_hand_and_by_proof(helpers: Str, habit: Str, first_line: Str) -> (Text, Text) {
  var by_hand = "", by_proof = ""
  with_daemon(helpers, [("body.habit", habit.bytes), ("spare.fonts", "body")], _ => {
    text = first_line + "𩸽の山\n山\n𩸽とabc"
    by_hand = run_manuscript(text).stderr
    wait(5s)  // Each command should begin with the helpers ready.
    for line in run_manuscript("\n〓の山\n\n〓とabc").stderr.lines() {
      if line.cut_text("\": ") is (place, some(reason)) {
        by_hand.add("{place.cut(':').0}: with marks: {reason}\n")
      } else if not by_hand.lines().has(line) {
        by_hand.add("{line}\n")
      }
    }

    wait(5s)
    by_proof = run_proof(text).stderr
  })

  (by_hand, by_proof)
}

// `no proof` has to follow just these reasons, and they have to cover each line that it lists.
fn expect_no_proof(stderr: Str, reasons: Str) {
  (told, some(unset)) = stderr.cut_text("no proof: ") else panic("abc is unset")
  expect told == reasons
  for number in unset.trim().words().list()[1..] {
    expect told.lines().any(line => line.starts_with("{number.trim_suffix(",")}:"))
  }
}

test "a proof has a mark for each missing character, and the problems that setting has" {
  (text, stdout, stderr) = each(
    ("𩸽を焼く\nありがとう\n", "[body 〓を焼く\n][body ありがとう\n]", lacks_hokke("1:1")),
    (
      "𠮷田と𩸽𠀋\n",
      "[names 𠮷田と][body 〓〓\n]",
      "1:4: can't set \"𩸽𠀋\": no helper has U+29E3D, U+2000B\n",
    ),
    ("〓と𩸽", "[body 〓と〓]", lacks_hokke("1:3")),
    (
      "山\n干𩸽《ほっけ》と𩸽",
      "[body 山\n][body (干〓:ほっけ)と〓]",
      "2:1: can't set \"干𩸽《ほっけ》\": no helper has U+29E3D\n" + lacks_hokke("2:9"),
    ),
  )
  with_daemon("body names", _ => {
    expect run_proof(text) == CommandResult { stdout, stderr }
    expect run_manuscript(text) == CommandResult { exit_code: 1, stderr }
  })
}

test "a manuscript with no problem has its ordinary output as its proof" {
  with_daemon("body names", _ => {
    text = each("𠮷田《よしだ》さん\nありがとう\n", "", "\u{FEFF}〓")
    expect run_proof(text) == CommandResult { stdout: run_manuscript(text).stdout }
  })
}

test "a line's features are those that it needs with its marks" {
  with_daemon("body", _ => { expect run_proof("é\naé").stdout == "[body 〓\n][body a〓]" })
}

test "proofs that are set at once each get their own lines" {
  with_daemon("body names", _ => {
    results = simulate(only: [], () => tasks.map_index(3, i => run_proof("𩸽{i}\n{i}")))
    for i, result in results { expect result.stdout == "[body 〓{i}\n][body {i}]" }
  })
}

test "--proof needs --manuscript, and can't have --json" {
  with_daemon("body", _ => {
    command = each("set --proof", "set --manuscript --proof --json", "check --proof")
    result = run_client(command, "山")
    expect result.exit_code == 2 and result.stdout == ""
  })
}

test "marks cure nothing else, and the lines that still can't be set are listed" {
  with_daemon("body names", _ => {
    expect run_proof("𩸽\n山《やま\n𠮷《ヨシ》\n") == CommandResult {
      exit_code: 1,
      stderr: """
        1:1: can't set "𩸽": no helper has U+29E3D
        2:2: ruby needs a 》 on the same line, before any other notation
        3:1: can't set "𠮷《ヨシ》": body lacks U+20BB7; names lacks U+30E8, U+30B7
        no proof: lines 2, 3

        """,
    }

    (line, with_marks) = each(
      ("𩸽abc", "2: with marks: no helper has sideways\n"),
      ("café", "2: with marks: no helper has sideways\n"),
      ("𠮷𩸽《よし》", "2: with marks: body lacks U+20BB7; names lacks U+3013\n"),
      ("𩸽《》", ""),
    )
    text = "𩸽\n" + line
    expect run_proof(text) == CommandResult {
      exit_code: 1,
      stderr: run_manuscript(text).stderr + with_marks + "no proof: line 2\n",
    }
  })
}

test "a helper has to have the mark" {
  with_daemon("names", _ => {
    expect run_proof("あ\nあ𩸽\n") == CommandResult {
      exit_code: 1,
      stderr: lacks_hokke("2:2") + "2: with marks: no helper has U+3013\nno proof: line 2\n",
    }
  })
}

test "a line that marks don't change isn't tried again" {
  with_daemon("names", _ => {
    expect run_proof("〓\nあ\n𩸽\n") == CommandResult {
      exit_code: 1,
      stderr: """
        1:1: can't set "〓": no helper has U+3013
        3:1: can't set "𩸽": no helper has U+29E3D
        3: with marks: no helper has U+3013
        no proof: lines 1, 3

        """,
    }
  })
}

test "a marked line that can't be set says what it lacks with its marks" {
  with_daemon("body names", _ => {
    expect run_proof("山\n𠮷田𩸽《よしだ》\n𠮷《ヨシ》\n") == CommandResult {
      exit_code: 1,
      stderr: """
        2:1: can't set "𠮷田𩸽《よしだ》": no helper has U+29E3D
        3:1: can't set "𠮷《ヨシ》": body lacks U+20BB7; names lacks U+30E8, U+30B7
        2: with marks: body lacks U+20BB7; names lacks U+3013
        no proof: lines 2, 3

        """,
    }
  })
}

test "a line gets no marks if a helper was unavailable for it" {
  with_daemon("body names", [("names.habit", "exits")], daemon => {
    expect run_proof("山\n𠮷田\n") == CommandResult {
      exit_code: 1,
      stderr: """
        names was unavailable: ended
        2:1: can't set "𠮷": no available helper has U+20BB7
        no proof: line 2

        """,
    }

    expect not daemon.stderr().contains("〓")
  })
}

test "a line gets its marks if the helper was only unavailable for another" {
  with_daemon("body names", [("names.habit", "loads slowly")], _ => {
    expect run_proof("山\n𩸽") == CommandResult {
      stdout: "[body 山\n][body 〓]",
      stderr: "names was unavailable: starting\n" + lacks_hokke("2:1"),
    }
  })
}

test "a helper that fails on a mark is named, and then what that leaves unset" {
  (habit, reason) = each(
    ("refuses", "refused: no thanks"),
    ("crashes", "ended"),
    ("substitutes", "changed the text"),
  )
  with_daemon("body names", [("body.habit", habit.bytes)], _ => {
    expect run_proof("山\n山𩸽\n") == CommandResult {
      exit_code: 1,
      stderr: lacks_hokke("2:2") + """
        body was unavailable: {reason}
        2: with marks: no available helper has U+5C71, U+3013
        no proof: line 2

        """,
    }
  })
}

test "another helper may take over a marked line, and the first is named" {
  with_daemon("body spare", [("body.habit", "refuses"), ("spare.fonts", "body")], _ => {
    expect run_proof("𩸽\n山") == CommandResult {
      stdout: "[spare 〓\n][body 山]",
      stderr: lacks_hokke("1:1") + "body was unavailable: refused: no thanks\n",
    }
  })
}

test "a proof tells all that setting its marked lines by hand would, and names no helper twice" {
  habit = each("", "refuses", "crashes", "substitutes", "miscounts")
  helpers = each("body", "body names", "body spare")
  (by_hand, stderr) = told_by_hand_and_by_proof(helpers, habit, first_line: each("川\n", "毒\n"))
  expect_no_proof(stderr, reasons: by_hand)
}

// Body hangs on both marked lines. That makes three if it also hangs on 毒, and no spare takes
// over.
test "it tells as much if a helper hangs, but leaves fewer than three lines unset" {
  (helpers, first_line) =
    each(("body", "川\n"), ("body names", "川\n"), ("body spare", "川\n"), ("body spare", "毒\n"))
  (by_hand, stderr) = told_by_hand_and_by_proof(helpers, "hangs", first_line)
  expect_no_proof(stderr, reasons: by_hand)
}

test "and it tells as much before it stops, if its last marked line is the third" {
  (by_hand, stderr) = told_by_hand_and_by_proof(each("body", "body names"), "hangs", "毒\n")
  expect stderr == by_hand + "whocanset: line 4: body hung on three lines\n"
}

test "a daemon that gives up or is lost ends a proof at that line, with or without its marks" {
  (signal, reason) = each(
    (unix.SignalKind.term, "the daemon ran out of time for this passage"),
    (unix.SignalKind.kill, "the daemon didn't reply"),
  )
  (text, line) = each(("山\n𩸽\n毒\n川", 3), ("山\n𩸽\n川", 2))
  with_daemon("body", [("body.habit", "hangs")], daemon => {
    command = start_client("set --manuscript --proof", text)
    wait(5s)
    daemon.signal(signal)
    expect command.wait_for_exit(60s) == 3 and command.stdout() == ""
    expect command.stderr() == lacks_hokke("2:1") + "whocanset: line {line}: {reason}\n"
  })
}

test "what the marked lines ran into is told before a message that ends the proof" {
  with_daemon("body", [("body.habit", "hangs")], daemon => {
    command = start_client("set --manuscript --proof", "山\n𩸽\n𩸽")
    wait(75s)
    daemon.signal(:kill)
    expect command.wait_for_exit(5s) == 3 and command.stdout() == ""
    expect command.stderr() == lacks_hokke("2:1") + lacks_hokke("3:1") + """
      body was unavailable: took over 30s
      2: with marks: no helper is available
      whocanset: line 3: the daemon didn't reply

      """
  })
}

// `check`: what it prints, and then what it does when a helper or the daemon isn't there.
import server/scenarios { CommandResult, wait }
import ./commands { draft, problems_in_draft, run_check, run_client, run_manuscript, start_client }
import ./stage { with_daemon }

with scenarios

test "a check has the problems, then the order list, then where to proofread" {
  with_daemon("body names", _ => {
    expect run_check(draft) == CommandResult {
      exit_code: 1,
      stdout: problems_in_draft + """
        missing "𩸽" U+29E3D: 3, on lines 1, 4
        missing "葛\u{E0101}" U+845B U+E0101: 1, on line 1
        names: line 4

        """,
    }
  })
}

test "a check has the problems that setting has, in the same words" {
  with_daemon("body names", _ => {
    text = each(draft, "\u{7F}\u{85}\u{202E}\u{1B}\\\"\n山")
    problems = run_manuscript(text).stderr
    expect problems.starts_with("1:1: ") and run_check(text).exit_code == 1
    expect run_check(text).stdout.lines().filter(line => line[0].is_digit()) == problems.lines()
  })
}

test "a check says where to proofread, in the operator's order, and gives helpers no work" {
  with_daemon("body names latin", daemon => {
    expect run_check("𠮷田《よしだ》さん\nありがとう\n")
      == CommandResult { stdout: "names: line 1\n" }
    expect run_check("𠮷") == CommandResult { stdout: "names: line 1\n" }
    expect run_check("abc\n𠮷山𠮷\n山\n𠮷abc")
      == CommandResult { stdout: "names: lines 2, 4\nlatin: lines 1, 4\n" }
    expect not daemon.stderr().contains("were sent")
  })
}

test "ties go by first use, and what some helper has isn't ordered" {
  with_daemon("body names", _ => {
    expect run_check("\u{FEFF}𩸽𠀋𠀋𩸽\r\n𠮷《ヨシ》\r\n") == CommandResult {
      exit_code: 1,
      stdout: """
        1:1: can't set "𩸽𠀋𠀋𩸽": no helper has U+29E3D, U+2000B
        2:1: can't set "𠮷《ヨシ》": body lacks U+20BB7; names lacks U+30E8, U+30B7
        missing "𩸽" U+29E3D: 2, on line 1
        missing "𠀋" U+2000B: 2, on line 1

        """,
    }
  })
}

test "the order list counts ruby and variants, but no notation, feature or refused line" {
  with_daemon("names", _ => {
    text = "｜𩸽《𠀋𠀋》｜｜\n𩸽𩸽《》\n𩸽\u{E0100}葛\u{E0100}葛っ"
    expect run_check(text).stdout.lines().filter(line => line.starts_with("missing")) == [
      `missing "𠀋" U+2000B: 2, on line 1`,
      `missing "𩸽" U+29E3D: 1, on line 1`,
      `missing "｜" U+FF5C: 1, on line 1`,
      "missing \"𩸽\u{E0100}\" U+29E3D U+E0100: 1, on line 3",
      `missing "葛" U+845B: 1, on line 3`,
    ]
  })
}

test "there's no order list if a helper was unavailable" {
  with_daemon("body names", [("names.habit", "exits")], _ => {
    expect run_check("𠮷\n𠮷\n") == CommandResult {
      exit_code: 1,
      stdout: """
        1:1: can't set "𠮷": no available helper has U+20BB7
        2:1: can't set "𠮷": no available helper has U+20BB7

        """,
      stderr: """
        names was unavailable: ended
        there's no order list, since an unavailable helper may have what's missing

        """,
    }
  })
}

test "nor is there if the helper was only unavailable for another line" {
  with_daemon("body names", [("names.habit", "loads slowly")], _ => {
    result = run_check("山\n𩸽")
    expect result.stdout == "2:1: can't set \"𩸽\": no helper has U+29E3D\n"
    expect result.stderr.starts_with("names was unavailable: starting\nthere's no order list")
  })
}

test "a check with no problem still says why there's no order list, with or without --json" {
  with_daemon("body names", [("names.habit", "announces zz")], _ => {
    stderr = """
      names was unavailable: announced a bad entry: "zz"
      there's no order list, since an unavailable helper may have what's missing

      """
    reply = `{"type":"check","line":1,"pieces":[{"text":"山\n","helper":"body"}],"unsupported":[],`
      + `"unavailable":{"names":"announced a bad entry: \"zz\""}}`
    expect run_check("山\n") == CommandResult { stderr }
    expect run_client("check --json", "山\n") == CommandResult { stdout: reply + "\n", stderr }
  })
}

test "a check waits for a helper that's starting" {
  with_daemon("body names", [("names.habit", "loads slowly")], _ => {
    expect run_check("𠮷\n") == CommandResult { stdout: "names: line 1\n" }
  })
}

test "a check that loses its daemon has the problems so far, and nothing else" {
  with_daemon("body names", [("names.habit", "loads slowly")], daemon => {
    command = start_client("check", "山《》\n𩸽\n")
    wait(1s)
    daemon.signal(:kill)
    expect command.wait_for_exit(5s) == 3
    expect command.stdout() == "1:2: ruby can't be empty\n"
    expect command.stderr() == "whocanset: line 2: the daemon didn't reply\n"

    absent = run_check("山")
    expect absent.exit_code == 3 and absent.stderr.starts_with("whocanset: line 1: ")
  })
}

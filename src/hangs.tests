// Stopping a manuscript whose helper hangs on line after line.
import server/scenarios { CommandResult }
import ./commands { lacks_hokke, run_client, run_manuscript, run_proof }
import ./stage { with_daemon }

with scenarios

const body_hung = "body was unavailable: took over 30s\n"

fn left_unset(lines: [Int]) -> Text {
  lines.map(line => "{line}:1: can't set \"毒\\n\": no helper is available\n").join("")
}

// For a body that hangs on 毒 and 城, and a names that hangs on 𠮷.
table Line    | text: Str | is_set: Bool | against_body: Int | against_names: Int {
  ordinary    | "山"      | true         | 0                 | 0
  taken_over  | "城"      | true         | 0                 | 0
  unsupported | "𩸽"      | false        | 0                 | 0
  hangs_body  | "毒"      | false        | 1                 | 0
  hangs_names | "𠮷"      | false        | 0                 | 1
  hangs_both  | "毒𠮷"    | false        | 1                 | 1
}

type Book = List<Line> where it.size <= 10

test "a manuscript stops at the third line that a helper hung on" {
  with_daemon("body", [("body.habit", "hangs")], daemon => {
    expect run_manuscript("毒\n山\n毒\n山\n毒\n毒川\n") == CommandResult {
      exit_code: 3,
      stderr: body_hung + left_unset([1, 3, 5]) + "whocanset: line 5: body hung on three lines\n",
    }

    expect not daemon.stderr().contains("川")
    expect run_manuscript("毒\n山\n毒\n山\n")
      == CommandResult { exit_code: 1, stderr: body_hung + left_unset([1, 3]) }
  })
}

test "--json ends with the reply to the third line that a helper hung on" {
  with_daemon("body", [("body.habit", "hangs")], _ => {
    result = run_client("set --manuscript --json", "毒\n".repeat(4))
    expect result.exit_code == 3 and result.stderr.ends_with("line 3: body hung on three lines\n")
    [_, _, last] = result.stdout.lines() else panic("three lines were answered")
    expect last
      == `{"type":"set","line":3,"pieces":[{"text":"毒\n"}],`
        + `"unsupported":[{"at":0,"text":"毒\n","missing":["U+6BD2"],"lacks":{}}],`
        + `"unavailable":{"body":"took over 30s"}}`
  })
}

test "a proof's marked lines count toward the three" {
  with_daemon("body", [("body.habit", "hangs")], _ => {
    expect run_proof("山\n𩸽\n𩸽\n𩸽\n毒\n") == CommandResult {
      exit_code: 3,
      stderr: body_hung + ["2:1", "3:1", "4:1"].map(lacks_hokke).join("") + left_unset([5]) + """
        2: with marks: no helper is available
        3: with marks: no helper is available
        whocanset: line 3: body hung on three lines

        """,
    }
  })
}

test "a line doesn't count if the helper hung on its first try, and crashed on its second" {
  with_daemon("--timeout 1s body", [("body.habit", "hangs, then crashes")], _ => {
    expect run_manuscript("毒\n".repeat(4)) == CommandResult {
      exit_code: 1,
      stderr: "body was unavailable: ended\n" + left_unset([1, 2, 3, 4]),
    }
  })
}

test "a line counts if the helper crashed on its first try, and hung on its second" {
  with_daemon("--timeout 1s body", [("body.habit", "crashes, then hangs")], _ => {
    expect run_manuscript("毒\n".repeat(4)) == CommandResult {
      exit_code: 3,
      stderr: "body was unavailable: took over 1s\n"
        + left_unset([1, 2, 3])
        + "whocanset: line 3: body hung on three lines\n",
    }
  })
}

test "no helper stalls more than three of a book's unset lines, and nothing else stops it" (
  book: Book,
) {
  set_time_limit(120s)
  habits = [("body.habit", "hangs on 毒城".bytes), ("names.habit", "hangs on 𠮷".bytes)]
  with_daemon("body names", habits, _ => {
    result = run_manuscript(book.map(line => line.text).join("\n"))
    for count in 1..=book.size {
      body = book[..count].sum(line => line.against_body)
      names = book[..count].sum(line => line.against_names)
      if body < 3 and names < 3 { continue }

      [.., problem, message] = result.stderr.lines() else panic("it says why it stopped")
      expect result.exit_code == 3 and result.stdout == "" and problem.starts_with("{count}:")
      expect (body == 3 and message == "whocanset: line {count}: body hung on three lines")
        or (names == 3 and message == "whocanset: line {count}: names hung on three lines")
      return
    }

    expect result.exit_code == if book.all(line => line.is_set) { 0 } else { 1 }
  })
}

test "a helper that crashes, declines or never announces itself hasn't hung on a line" {
  habit = each("crashes", "babbles", "refuses", "substitutes", "exits", "mute")
  command = each("set --manuscript", "set --manuscript --proof", "check")
  with_daemon("body", [("body.habit", habit.bytes)], _ => {
    result = run_client(command, "毒\n𩸽\n".repeat(4))
    expect result.exit_code == 1 and not result.stderr.contains("hung")
  })
}

// The commands that take a whole manuscript, and ask the daemon about one line at a time.
//
// All is read before the first request and printed after the last, since the daemon would close a
// connection that had to wait for a slow pipe.
import io
import json
import system
import ./client { Connection }
import ./client_protocol { Order, Refusal, Reply, Request }
import ./findings { Findings }
import ./hangs { Hangs, who_hung }
import ./manuscript { Line }
import ./marks

// Has each line of standard input set, and returns the exit code.
pub fn set(socket: Path, as_json: Bool) -> u8 {
  // What's printed has the output for each line, in order, and nothing else.
  claim before io.write_stdout(printed) {
    if not as_json {
      last manuscript.lines returned lines
        and last survey returned done
        and done.found.outputs.size == lines.size
        and are_answers_to(lines, :set, done.found.outputs)
        and (every output in done.found.outputs { output is not none })
        and printed == done.found.outputs.flat_map(output => (output else "").bytes)
    }
  }

  // It's printed once if the command succeeds, and otherwise not at all.
  claim if succeeds and not as_json {
    io.write_stdout.calls.size == if result == 0 { 1 } else { 0 }
  }

  input = io.read_stdin()
  lines = manuscript.lines(input) catch e { return give_up(e.line, "the manuscript isn't UTF-8") }
  Survey { found, replies, stopped, .. } = survey(socket, lines, :set, as_json)

  client.warn_of_unavailable(found.unavailable)
  for problem in found.problems { io.print_error(problem.describe()) }
  if as_json { io.write_stdout(replies) }
  if stopped is some(stop) { return give_up(stop.line, stop.reason) }

  output = found.joined_output() else return client.incomplete
  if not as_json { io.write_stdout(output) }
  0
}

// As `set`, but with a mark for each character that no helper has.
pub fn set_proof(socket: Path) -> u8 {
  // What's printed has the output for each line or its marked form, in order, and nothing else.
  claim before io.write_stdout(printed) {
    last manuscript.lines returned lines
      and last with_outputs(_, marked, _) returned found
      and (every line in marked {
        1 <= line.number <= lines.size and was_marked(lines[line.number - 1].text, line.text)
      })
      and found.outputs.size == lines.size
      and (every at, output in found.outputs {
        output is some(text)
          and (was_answered(lines[at].text, :set, text) or was_set_with_marks(marked, at, text))
      })
      and printed == found.outputs.flat_map(output => (output else "").bytes)
  }

  // It's printed once if the command succeeds, and otherwise not at all.
  claim if succeeds {
    io.write_stdout.calls.size == if result == 0 { 1 } else { 0 }
  }

  input = io.read_stdin()
  lines = manuscript.lines(input) catch e { return give_up(e.line, "the manuscript isn't UTF-8") }
  first = survey(socket, lines, :set, as_json: false, with_marks: true)

  client.warn_of_unavailable(first.found.unavailable)
  for problem in first.found.problems { io.print_error(problem.describe()) }
  if first.stopped is some(stop) { return give_up(stop.line, stop.reason) }

  // The marked lines go last, so that nothing they do to a helper can change what was reported.
  marked_lines = first.marked.map(line => Line { number: line.number, text: line.text })
  second = survey(socket, marked_lines, :set, as_json: false, earlier_hangs: first.hangs)
  warn_of_marked_lines(first, second.found)
  if second.stopped is some(stop) { return give_up(stop.line, stop.reason) }

  found = with_outputs(first.found, first.marked, second.found.outputs)
  output = found.joined_output() else {
    io.print_error("no proof: {found.lines_without_output().describe()}")
    return client.incomplete
  }

  io.write_stdout(output)
  0
}

// Adds what the marked lines ran into to what has been said of the lines as they were written.
fn warn_of_marked_lines(first: Survey, with_marks: Findings) {
  for name, reason in with_marks.unavailable {
    if not first.found.unavailable.has(name) { client.warn_of_helper(name, reason) }
  }

  for problem in with_marks.problems {
    io.print_error("{problem.line}: with marks: {problem.reason}")
  }
}

// Gives each marked line the output for its marked form.
fn with_outputs(take found: Findings, marked: [MarkedLine], outputs: [Text?]) -> Findings {
  claim result.outputs.size == found.outputs.size and every at, output in result.outputs {
    output == found.outputs[at]
      or any i, line in marked { line.number == at + 1 and output == outputs[i] }
  }

  var filled = found
  for i, line in marked { filled.replace_output(line.number, outputs[i]) }
  filled
}

// Reports what setting standard input would run into, and returns the exit code.
pub fn check(socket: Path, as_json: Bool) -> u8 {
  claim before Connection.ask(_, request) { request is not :set(_) }

  input = io.read_stdin()
  lines = manuscript.lines(input) catch e { return give_up(e.line, "the manuscript isn't UTF-8") }
  Survey { found, replies, helpers, stopped, .. } = survey(socket, lines, :check, as_json)

  client.warn_of_unavailable(found.unavailable)
  if as_json {
    io.write_stdout(replies)
  } else {
    print(found.problems.map(problem => problem.describe()))
  }

  if stopped is some(stop) { return give_up(stop.line, stop.reason) }

  if not found.unavailable.is_empty() {
    io.print_error("there's no order list, since an unavailable helper may have what's missing")
  }

  if not as_json {
    if found.order_list(lines) is some(entries) { print(entries) }
    print(found.where_to_proofread(helpers))
  }

  if found.problems.is_empty() { 0 } else { client.incomplete }
}

// Escapes what a terminal would act on, as `io.print_error` does for `set`.
fn print(entries: [Text]) {
  io.write_stdout(entries.map(entry => "{system.unquoted_line(entry)}\n").join(""))
}

fn give_up(line: Int, reason: Str) -> u8 {
  io.report(client.failed, "whocanset: line {line}: {system.unquoted_line(reason)}")
}

type Task = set | check

data Survey {
  found: Findings,
  replies: Text = "",             // for --json
  helpers: List<Text> = [],       // in the operator's order, for where to proofread
  marked: List<MarkedLine> = [],  // for --proof
  hangs: Hangs,
  stopped: Stop? = none,
}

// The line at which a survey was cut short.
data Stop { line: Int, reason: Text }

// A line with its marks, and its number in the manuscript.
data MarkedLine { number: Int, text: Text }

fn survey(
  socket: Path,
  lines: [Line],
  task: Task,
  as_json: Bool,
  with_marks: Bool = false,
  take earlier_hangs: Hangs = Hangs.new(),
) -> Survey {
  claim if result.stopped is none {
    result.found.outputs.size == lines.size and are_answers_to(lines, task, result.found.outputs)
  }

  claim every line in result.marked {
    1 <= line.number <= lines.size and was_marked(lines[line.number - 1].text, line.text)
  }

  var done = Survey { found: Findings.new(), hangs: earlier_hangs }
  if lines.is_empty() { return done }

  {
    var connection = Connection.open(socket)
    if task is :check and not as_json {
      done.helpers = connection.ask_for_helpers().map(helper => helper.name)
    }

    for line in lines {
      reply = reply_to(edit connection, line.text, task)
      hung = who_hung(edit connection, reply)
      if as_json { done.replies.add(reply.numbered_line(line.number)) }
      done.found.add(line, reply)
      if with_marks and marks.for_line(line.text, reply) is some(text) {
        done.marked.push(MarkedLine { number: line.number, text })
      }

      if done.hangs.add_line(hung) is some(reason) {
        done.stopped = Stop { line: line.number, reason }
        return done
      }
    }
  } catch e {
    reason = if e is Refusal(refusal) { refusal.message } else { "{e}" }
    done.stopped = Stop { line: lines[done.found.outputs.size].number, reason }
  }

  done
}

// A line that's too long to set isn't sent, since the daemon would close the connection.
fn reply_to(edit connection: Connection, line: Str, task: Task) -> Reply {
  claim if succeeds and findings.output_of(result) is some(output) {
    was_answered(line, task, output)
  }

  claim if succeeds and result is :set(_) { was_asked(line, result) }

  order = Order { text: line }
  if json.encode(Request.set(order)).size > client_protocol.max_request_bytes {
    return client_protocol.too_long()
  }

  connection.ask(if task is :set { :set(order) } else { :check(order) })
}

// Whether each output that there is came from its own line's request.
spec fn are_answers_to(lines: [Line], task: Task, outputs: [Text?]) -> Bool {
  outputs.size <= lines.size and every at, output in outputs {
    if output is some(text) { was_answered(lines[at].text, task, text) }
  }
}

spec fn was_answered(line: Str, task: Task, output: Text) -> Bool {
  any Connection.ask(_, request) returned reply {
    request is :set(order) | :check(order)
      and (request is :set(_)) == (task is :set)
      and order.text == line
      and findings.output_of(reply) == output
  }
}

spec fn was_set_with_marks(marked: [MarkedLine], at: Int, output: Text) -> Bool {
  any line in marked {
    line.number == at + 1 and was_answered(line.text, :set, output)
  }
}

// Whether a line's marks came from the reply to that very line.
spec fn was_marked(line: Str, marked: Text) -> Bool {
  any reply: Reply {
    was_asked(line, reply) and marks.for_line(line, reply) == marked
  }
}

spec fn was_asked(line: Str, reply: Reply) -> Bool {
  any Connection.ask(_, request) returned given {
    request is :set(order) | :check(order) and order.text == line and identical(given, reply)
  }
}

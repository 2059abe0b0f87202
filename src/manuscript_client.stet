// The commands that take a whole manuscript on standard input. Each returns its exit code, or fails
// with a Stop if the manuscript was cut short.
//
// All is read before the first request and printed after the last, since the daemon would close a
// connection that had to wait for a slow pipe.
import io
import system
import ./client { Connection }
import ./client_protocol { Reply }
import ./findings { Findings }
import ./manuscript { Line }
import ./marks
import ./outputs { Outputs, output_of }
import ./proofreading { Proofreading }
import ./survey { Stop, Survey, Task, was_asked }

// Has each line set, and prints their outputs if there's no problem.
pub fn set(socket: Path) -> u8 {
  // What's printed has the output for each line, in order, and nothing else.
  claim before io.write_stdout(printed) {
    last manuscript.lines returned lines
      and last Outputs.joined(gathered) returned _
      and are_outputs_for(lines, gathered)
      and (every output in gathered.by_line { output is not none })
      and printed == gathered.by_line.flat_map(output => (output else "").bytes)
  }

  // It's printed once if the command succeeds, and otherwise not at all.
  claim if succeeds {
    io.write_stdout.calls.size == if result == 0 { 1 } else { 0 }
  }

  claim if fails Stop(_) { io.write_stdout never called }

  lines = lines_of(io.read_stdin())
  var survey = Survey.new(socket), outputs = Outputs.new(lines.size)
  for line in lines {
    invariant are_outputs_for(lines, outputs)

    reply = survey.ask(line, :set) else break
    outputs.put(line.number, reply)
  }

  _ = survey.report(warn_of_problems)

  output = outputs.joined() else return client.incomplete
  io.write_stdout(output)
  0
}

// A line with its marks, and its number in the manuscript.
data MarkedLine { number: Int, text: Text }

// As `set`, but with a mark for each character that no helper has.
pub fn set_proof(socket: Path) -> u8 {
  // What's printed has the output for each line or its marked form, in order, and nothing else.
  claim before io.write_stdout(printed) {
    last manuscript.lines returned lines
      and last Outputs.joined(gathered) returned _
      and last set_marked_lines(_, marked, _) returned _
      and are_marked_from(lines, marked)
      and gathered.by_line.size == lines.size
      and (every at, output in gathered.by_line {
        output is some(text)
          and (was_set_as(lines[at].text, text) or was_set_with_marks(marked, at + 1, text))
      })
      and printed == gathered.by_line.flat_map(output => (output else "").bytes)
  }

  // It's printed once if the command succeeds, and otherwise not at all.
  claim if succeeds {
    io.write_stdout.calls.size == if result == 0 { 1 } else { 0 }
  }

  claim if fails Stop(_) { io.write_stdout never called }

  lines = lines_of(io.read_stdin())
  var survey = Survey.new(socket), outputs = Outputs.new(lines.size), marked = List<MarkedLine>()
  for line in lines {
    invariant are_outputs_for(lines, outputs) and are_marked_from(lines, marked)

    reply = survey.ask(line, :set) else break
    outputs.put(line.number, reply)
    if marks.for_line(line.text, reply) is some(text) {
      marked.push(MarkedLine { number: line.number, text })
    }
  }

  _ = survey.report(warn_of_problems)

  // The marked lines go last, so that nothing they do to a helper can change what was reported.
  set_marked_lines(edit survey, marked, edit outputs)
  _ = survey.report(warn_of_marked_lines)

  output = outputs.joined() else {
    io.print_error("no proof: {outputs.unset_lines().describe()}")
    return client.incomplete
  }

  io.write_stdout(output)
  0
}

// Gives each marked line the output for its marked form.
fn set_marked_lines(edit survey: Survey, marked: [MarkedLine], edit outputs: Outputs) {
  claim only_adds_marked(marked, old outputs, outputs)

  for line in marked {
    reply = survey.ask(Line { number: line.number, text: line.text }, :set) else break
    outputs.put(line.number, reply)
  }
}

// As `set`, but prints each line's whole reply.
pub fn set_as_json(socket: Path) -> u8 {
  lines = lines_of(io.read_stdin())
  var survey = Survey.new(socket)
  replies = numbered_replies(edit survey, lines, :set)
  exit_code(survey.report(found => {
    warn_of_problems(found)
    io.write_stdout(replies)
  }))
}

// Prints what setting would run into: the problems, the order list and where to proofread.
pub fn check(socket: Path) -> u8 {
  claim before Connection.ask(_, request) { request is not :set(_) }

  lines = lines_of(io.read_stdin())
  if lines.is_empty() { return 0 }  // There's no need to ask for the helpers.

  var survey = Survey.new(socket), to_proofread = Proofreading.new(survey.ask_for_helpers())
  for line in lines {
    reply = survey.ask(line, :check) else break
    to_proofread.add(line.number, reply)
  }

  found = survey.report(print_problems)

  warn_if_no_order_list(found)
  if found.order_list(lines) is some(entries) { print(entries) }
  print(to_proofread.entries())
  exit_code(found)
}

// As `check`, but prints each line's whole reply.
pub fn check_as_json(socket: Path) -> u8 {
  claim before Connection.ask(_, request) { request is not :set(_) }

  lines = lines_of(io.read_stdin())
  var survey = Survey.new(socket)
  replies = numbered_replies(edit survey, lines, :check)
  found = survey.report(_ => io.write_stdout(replies))
  warn_if_no_order_list(found)
  exit_code(found)
}

fn lines_of(input: [u8]) -> List<Line> {
  manuscript.lines(input) catch manuscript.NotUtf8(bad) {
    fail Stop { line: bad.line, reason: "the manuscript isn't UTF-8" }
  }
}

fn numbered_replies(edit survey: Survey, lines: [Line], task: Task) -> Text {
  var replies = ""
  for line in lines {
    reply = survey.ask(line, task) else break
    replies.add(reply.numbered_line(line.number))
  }

  replies
}

fn warn_of_problems(found: Findings) {
  for problem in found.problems { io.print_error(problem.describe()) }
}

fn warn_of_marked_lines(found: Findings) {
  for problem in found.problems {
    io.print_error("{problem.line}: with marks: {problem.reason}")
  }
}

fn warn_if_no_order_list(found: Findings) {
  if not found.unavailable.is_empty() {
    io.print_error("there's no order list, since an unavailable helper may have what's missing")
  }
}

fn print_problems(found: Findings) { print(found.problems.map(problem => problem.describe())) }

// Escapes what a terminal would act on, as `io.print_error` does for `set`.
fn print(entries: [Text]) {
  io.write_stdout(entries.map(entry => "{system.unquoted_line(entry)}\n").join(""))
}

fn exit_code(found: Findings) -> u8 {
  if found.problems.is_empty() { 0 } else { client.incomplete }
}

// Whether each output that there is came from its own line's request.
spec fn are_outputs_for(lines: [Line], gathered: Outputs) -> Bool {
  gathered.by_line.size == lines.size and every at, output in gathered.by_line {
    if output is some(text) { was_set_as(lines[at].text, text) }
  }
}

// Whether each output that's new came from the request for its own line's marked form.
spec fn only_adds_marked(marked: [MarkedLine], earlier: Outputs, later: Outputs) -> Bool {
  later.by_line.size == earlier.by_line.size and every at, output in later.by_line {
    if output is some(text) {
      output == earlier.by_line[at] or was_set_with_marks(marked, at + 1, text)
    }
  }
}

spec fn are_marked_from(lines: [Line], marked: [MarkedLine]) -> Bool {
  every line in marked {
    1 <= line.number <= lines.size and was_marked(lines[line.number - 1].text, line.text)
  }
}

// Whether a `set` request for just this text got this output.
spec fn was_set_as(text: Str, output: Text) -> Bool {
  any Connection.ask(_, request) returned reply {
    request is :set(order) and order.text == text and output_of(reply) == output
  }
}

spec fn was_set_with_marks(marked: [MarkedLine], number: Int, output: Text) -> Bool {
  any line in marked { line.number == number and was_set_as(line.text, output) }
}

// Whether a line's marks came from the reply to that very line.
spec fn was_marked(line: Str, marked: Text) -> Bool {
  any reply: Reply {
    was_asked(line, :set, reply) and marks.for_line(line, reply) == marked
  }
}

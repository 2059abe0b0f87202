// The commands that take a whole manuscript, and ask the daemon about one line at a time.
//
// All is read before the first request and printed after the last, since the daemon would close a
// connection that had to wait for a slow pipe.
import io
import json
import system
import ./client { Connection }
import ./client_protocol { Order, Refusal, Reply, Request }
import ./findings { Findings }
import ./manuscript

// Has each line of standard input set, and returns the exit code.
pub fn set(socket: Path) -> u8 {
  input = io.read_stdin()
  lines = manuscript.lines(input) catch e { return give_up(e.line, "the manuscript isn't UTF-8") }
  Survey { found, stopped } = survey(socket, lines)

  client.warn_of_unavailable(found.unavailable)
  for problem in found.problems { io.print_error(problem.describe()) }
  if stopped is some(reason) { return give_up(found.next_line(), reason) }

  io.write_stdout(found.joined_output() else return client.incomplete)
  0
}

fn give_up(line: Int, reason: Str) -> u8 {
  io.report(client.failed, "whocanset: line {line}: {system.unquoted_line(reason)}")
}

// `stopped` says why the next line wasn't answered, unless every line was.
data Survey { found: Findings, stopped: Text? = none }

fn survey(socket: Path, lines: [Str]) -> Survey {
  var found = Findings.new()
  if lines.is_empty() { return Survey { found } }

  {
    var connection = Connection.open(socket)
    for line in lines { found.add(line, reply_to(edit connection, line)) }
  } catch e {
    return Survey { found, stopped: if e is Refusal(refusal) { refusal.message } else { "{e}" } }
  }

  Survey { found }
}

// A line that's too long isn't sent, since the daemon would close the connection.
fn reply_to(edit connection: Connection, line: Str) -> Reply {
  request = Request.set(Order { text: line })
  if json.encode(request).size > client_protocol.max_request_bytes {
    return client_protocol.too_long()
  }

  connection.ask(request)
}

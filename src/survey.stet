// Asks the daemon about a manuscript's lines, one at a time, until something stops it.
import error
import json
import system
import ./client { Connection }
import ./client_protocol { Order, Reply, Request }
import ./findings { Findings }
import ./hangs { Hangs, who_hung }
import ./manuscript { Line }

pub type Task = set | check

// Why a manuscript was cut short, and at which line.
pub data Stop { line: Int, reason: Text }

pub Stop is Shown {
  fn text(self) -> LogLine { "line {@line}: {system.unquoted_line(@reason)}" }
}

pub type Survey {
  socket: Path,
  connection: Connection? = none,    // open from the first request until the next report
  found: Findings = Findings.new(),  // since the last report
  named_helpers: Set<Text> = Set(),  // as unavailable, by earlier reports
  hangs: Hangs = Hangs.new(),
  stop: Stop? = none,
}

pub fn Survey.new(socket: Path) -> Survey { Survey { socket } }

// Returns the helpers' names, in the operator's order. It's for use before the first line.
pub fn Survey.ask_for_helpers(edit self) -> List<Text> {
  @connected().ask_for_helpers().map(helper => helper.name) catch e {
    fail Stop { line: 1, reason: "{e}" }
  }
}

// Returns the line's reply, even one that stops the survey. Returns none if no reply came, or if
// the survey had already stopped.
pub fn Survey.ask(edit self, line: Line, task: Task) -> Reply? {
  claim if result is some(reply) and reply is :set(_) | :check(_) {
    was_asked(line.text, task, reply)
  }

  if @stop is not none { return none }
  (reply, hung) = {
    edit connection = @connected()
    answer = reply_to(edit connection, line.text, task)
    hung_on_it = who_hung(edit connection, answer)
    (answer, hung_on_it)
  } catch e {
    @stop_at(line, "{e}")
    return none
  }

  @found.add(line, reply) catch refusal { @stop_at(line, refusal.message) }
  if @hangs.add_line(hung) is some(reason) { @stop_at(line, reason) }
  reply
}

// Names each unavailable helper, has `tell` print the rest, and then fails if the survey stopped.
//
// More lines may be asked about afterward, as a proof's marked lines are. Their hangs add to the
// same counts, and their report names no helper again.
pub fn Survey.report<E>(edit self, tell: fn(Findings) fails E) -> Findings {
  @connection = none
  found = replace(edit @found, Findings.new())
  for name, reason in found.unavailable {
    if @named_helpers.add(name) { client.warn_of_helper(name, reason) }
  }

  tell(found)
  if @stop is some(stop) { fail stop }
  found
}

fn Survey.connected(edit self) -> edit Connection fails error.Error {
  if @connection is none { @connection = Connection.open(@socket) }
  @connection else panic("it has just been opened")
}

fn Survey.stop_at(edit self, line: Line, reason: Str) { @stop = Stop { line: line.number, reason } }

// A line that's too long to set isn't sent, since the daemon would close the connection.
fn reply_to(edit connection: Connection, line: Str, task: Task) -> Reply {
  claim if succeeds and result is :set(_) | :check(_) { was_asked(line, task, result) }

  order = Order { text: line }
  if json.encode(Request.set(order)).size > client_protocol.max_request_bytes {
    return client_protocol.too_long()
  }

  connection.ask(if task is :set { :set(order) } else { :check(order) })
}

// Whether the daemon gave this reply to a request of this kind, for just this text.
pub spec fn was_asked(text: Str, task: Task, reply: Reply) -> Bool {
  any Connection.ask(_, request) returned given {
    request is :set(order) | :check(order)
      and (request is :set(_)) == (task is :set)
      and order.text == text
      and identical(given, reply)
  }
}

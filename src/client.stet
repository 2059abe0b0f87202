// The commands that ask a running daemon.
import error
import io
import json
import net
import streams
import system
import ./client_protocol { HelperStatus, Order, Reply, Request, Typeset }
import ./manuscript
import ./unsupported

pub const incomplete: u8 = 1
pub const failed: u8 = 3

// Has the passage on standard input set, and returns the exit code.
pub fn set(socket: Path, as_json: Bool) -> u8 {
  input = io.read_stdin()
  passage = manuscript.without_byte_order_mark(input)
  text = passage.utf8() else fail error.other("the passage isn't UTF-8")
  show(ask(socket, :set(Order { text })), as_json)
}

pub fn status(socket: Path, as_json: Bool) -> u8 { show(ask(socket, :status), as_json) }

fn ask(socket: Path, request: Request) -> Reply {
  var connection = Connection.open(socket)
  connection.ask(request)
}

pub type Connection { socket: net.Conn, lines: streams.LineReader }

pub fn Connection.open(socket: Path) -> Connection {
  Connection { socket: net.connect_at(socket), lines: streams.LineReader.new(system.no_limit) }
}

pub fn Connection.ask(edit self, request: Request) -> Reply {
  // The daemon may refuse a request, and close, before all of it has come. So a failure to send
  // only matters if there's no reply.
  var unsent: error.Error? = none
  @socket.add("{json.encode(request)}\n") catch e { unsent = e }
  has_reply = @socket.next_line(edit @lines) catch e { fail unsent else e }
  if not has_reply { fail unsent else error.other("the daemon didn't reply") }
  json.decode<Reply>(@lines.line())
}

// Returns the daemon's helpers, in the operator's order.
pub fn Connection.ask_for_helpers(edit self) -> List<HelperStatus> {
  match @ask(:status) {
    :status(status) => status.helpers
    :error(refusal) => fail error.other(system.unquoted_line(refusal.message))
    :set(_) | :check(_) => panic("a status request isn't answered with a passage")
  }
}

fn show(reply: Reply, as_json: Bool) -> u8 {
  io.write_stdout(if as_json { reply.line() } else { plain(reply) })
  match reply {
    :set(typeset) => {
      warn(typeset)
      if typeset.output is none { incomplete } else { 0 }
    }
    :check(_) | :status(_) => 0
    :error(refusal) => io.report(failed, "whocanset: {system.unquoted_line(refusal.message)}")
  }
}

fn plain(reply: Reply) -> Text {
  match reply {
    :set(typeset) => typeset.output else ""
    :status(report) => report.helpers.map(helper => describe_helper(helper) + "\n").join("")
    :check(_) | :error(_) => ""
  }
}

fn describe_helper(helper: HelperStatus) -> Text {
  var line = "{helper.name}: {helper.state.name}"
  if helper.reason is some(reason) { line.add(", {reason}") }
  if helper.coverage is some(summary) {
    line.add(", {summary.characters.with_noun("character", "characters")}")
    line.add(", {summary.variants.with_noun("variant", "variants")}")
    for feature in summary.features { line.add(", {feature.name}") }
  }

  line
}

fn warn(typeset: Typeset) {
  for name, reason in typeset.unavailable { warn_of_helper(name, reason) }
  for place in typeset.unsupported {
    reason = place.reason(typeset.unavailable)
    io.print_error("{unsupported.cant_set(place.text)} at byte {place.at}: {reason}")
  }
}

pub fn warn_of_helper(name: Str, reason: Str) { io.print_error("{name} was unavailable: {reason}") }

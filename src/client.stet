// The commands that ask a running daemon.
import error
import io
import json
import net
import streams
import system
import ./client_protocol { HelperStatus, Order, Reply, Request, Typeset }
import ./unsupported { Unsupported }

const incomplete: u8 = 1
pub const failed: u8 = 3

// Has the passage on standard input set, and returns the exit code.
pub fn set(socket: Path, as_json: Bool) -> u8 {
  text = io.read_stdin().into_text() else fail error.other("the passage isn't UTF-8")
  show(ask(socket, :set(Order { text })), as_json)
}

pub fn status(socket: Path, as_json: Bool) -> u8 { show(ask(socket, :status), as_json) }

fn ask(socket: Path, request: Request) -> Reply {
  connection = net.connect_at(socket)
  connection.add("{json.encode(request)}\n")
  var lines = streams.LineReader.new(system.no_limit)
  if not connection.next_line(edit lines) { fail error.other("the daemon didn't reply") }
  json.decode<Reply>(lines.line())
}

fn show(reply: Reply, as_json: Bool) -> u8 {
  io.write_stdout(if as_json { reply.line() } else { plain(reply) })
  match reply {
    :set(typeset) => {
      warn(typeset)
      if typeset.output is none { incomplete } else { 0 }
    }
    :check(_) | :status(_) => 0
    :error(refusal) => io.report(failed, "whocanset: {system.unquoted_line(refusal.message)}")
  }
}

fn plain(reply: Reply) -> Text {
  match reply {
    :set(typeset) => typeset.output else ""
    :status(report) => report.helpers.map(helper => describe_helper(helper) + "\n").join("")
    :check(_) | :error(_) => ""
  }
}

fn describe_helper(helper: HelperStatus) -> Text {
  var line = "{helper.name}: {helper.state.name}"
  if helper.reason is some(reason) { line.add(", {reason}") }
  if helper.coverage is some(summary) {
    line.add(", {summary.characters.with_noun("character", "characters")}")
    line.add(", {summary.variants.with_noun("variant", "variants")}")
    for feature in summary.features { line.add(", {feature.name}") }
  }

  line
}

fn warn(typeset: Typeset) {
  for name, reason in typeset.unavailable { io.print_error("{name} was unavailable: {reason}") }
  for place in typeset.unsupported { io.print_error(describe_place(place)) }
}

fn describe_place(place: Unsupported) -> Text {
  why = if place.lacks.is_empty() {
    "no helper is available"
  } else if place.missing.is_empty() {
    place.lacks.map((name, lacking) => "{name} lacks {lacking.join(", ")}").join("; ")
  } else {
    "no helper has {place.missing.join(", ")}"
  }

  "can't set {json.quote(place.text)} at byte {place.at}: {why}"
}

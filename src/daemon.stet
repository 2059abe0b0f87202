// Serves clients on the Unix socket, with the helpers running in the background.
import cores
import net
import tasks
import server/listener
import ./client_protocol { HelperStatus, Reply, Request, Status, max_request_bytes, refusal }
import ./dispatch
import ./memory_turn
import ./passage
import ./roster { Helpers, Roster }
import ./supervisor

// Runs until SIGTERM or SIGINT. Returns false if it couldn't listen.
pub fn serve(socket: Path, names: [Text], options: supervisor.Options) -> Bool {
  // Other clients' passages can keep restarting a helper, so planning again needs an end.
  time_limit = max(10m, options.timeout * 10)
  with Helpers = Roster.new(names) {
    listener.serve(
      net.socket_at(socket),
      0,
      listener.Options { files_per_connection: 0, shutdown_timeout: 30s },
      _ => Console.line("listening on {socket.display()}"),
      connection => handle_connection(edit connection, names, time_limit),
      send_goodbye,
      background: () => tasks.each_index(
        names.size,
        i => supervisor.keep_running(names[i], options),
      ),
    )
  }
}

fn handle_connection(edit connection: listener.Connection, names: [Text], time_limit: Duration) {
  loop {
    connection.mark_idle()
    line = read_request_line(edit connection)
    connection.flush()  // An earlier reply shouldn't wait for this request's helpers.
    memory_turn.wait_for(edit connection, line, names)
    connection.send(answer(line, time_limit).line())
  }
}

// Only a check may be over the usual limit, so a line that's over it is decoded early to find out.
// The line is returned, and not the request, since that isn't kept until its turn at memory.
fn read_request_line(edit connection: listener.Connection) -> List<u8> {
  line = connection.read_line(client_protocol.max_check_bytes)
  if line.size > max_request_bytes and not is_check(line) { fail listener.EndReason.too_long }
  line
}

fn is_check(line: [u8]) -> Bool {
  request = Request.decode(line) catch _ { return false }
  request is :check(_)
}

fn answer(line: [u8], time_limit: Duration) -> Reply {
  request = Request.decode(line) catch e { return refusal(:bad_request, "{e}") }
  tasks.limit_waits(time_limit, () => match request {
    :set(order) => set_passage(order.text)
    :check(order) => check_passage(order.text)
    :status => :status(Status { helpers: Helpers.states().map(describe) })
  }) catch e {
    match e {
      passage.BadNotation(bad) => client_protocol.bad_notation(bad.at, bad.problem.message)
      dispatch.OutOfMemory(_) => out_of_memory()
      NoAnswer(_) => refusal(:gave_up, "the daemon ran out of time for this passage")
    }
  }
}

fn set_passage(text: Str) -> Reply {
  // So all that `dispatch.set` claims is true of this reply, and of the text as it was given.
  claim if succeeds and result is :set(typeset) {
    last dispatch.set(asked) returned reply and asked.text == text and identical(reply, typeset)
  }

  :set(dispatch.set(parse(text)))
}

fn check_passage(text: Str) -> Reply {
  // No helper is sent anything.
  claim never uses Helpers.submit
  claim if succeeds {
    result is :check(checked)
      and last dispatch.check(asked) returned reply
      and asked.text == text
      and identical(reply, checked)
  }

  :check(dispatch.check(parse(text)))
}

fn parse(text: Str) -> Frozen<passage.Passage> {
  claim if succeeds { result.text == text }

  cores.compute(() => Frozen.of(passage.parse(text))) else fail NoAnswer {}
}

fn describe(name: Text, state: roster.State) -> HelperStatus {
  match state {
    :ready(offer) => HelperStatus { name, state: :ready, coverage: offer.coverage.summary() }
    :absent(:starting) => HelperStatus { name, state: :starting }
    :absent(:down(reason)) => HelperStatus { name, state: :down, reason }
  }
}

// The passage may have been crowded out, or may need more than there is.
fn out_of_memory() -> Reply {
  refusal(:busy, "the daemon is too busy, or has too little memory for this passage")
}

fn send_goodbye(socket: net.Conn, reason: listener.EndReason) {
  reply = match reason {
    :full => refusal(:busy, "the daemon is too busy")
    :stopped(:memory) => out_of_memory()
    :too_long => client_protocol.too_long()
    :draining | :idle | :stopped(_) | :closed | :aborted => return
  }

  _ = Net.write(socket, reply.line())
}

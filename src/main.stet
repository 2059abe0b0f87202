// The command line. README.md describes the commands and the protocols.
import cli
import io
import ./client
import ./daemon
import ./dispatch
import ./manuscript_client
import ./roster { Helpers }
import ./sample_helper
import ./supervisor

// Only these functions hand out work or offer a helper, so nothing gets around their claims.
claim never uses Helpers.submit except [dispatch.set_pieces]
claim never uses Helpers.announce except [supervisor.run_once]
claim never uses Helpers.next_job except [supervisor.run_once]
claim never uses Helpers.finish except [supervisor.run_once]

// Routes vertical Japanese text to the typesetting helpers that can set it.
type Command =
  | serve(helpers: Names, Serve)  // run the daemon, with these helpers in order of preference
  | set(SetOptions)  // have the daemon set the passage on standard input
  | check(Ask)  // list a manuscript's problems and missing characters, without setting it
  | status(Ask)  // list the daemon's helpers
  | sample_helper(name: Text, announcement: cli.File)  // act as a helper that writes HTML

data Serve {
  socket: cli.File,        // where to listen
  run: cli.Setting,        // the program that starts a helper, which is given the helper's name
  timeout: Timeout = 30s,  // how long a helper has to announce itself, and to set each piece
}

data Ask {
  socket: cli.File,  // where the daemon listens
  json: Bool,        // print the daemon's whole reply
}

data SetOptions {
  socket: cli.File,  // where the daemon listens
  json: Bool,        // print the daemon's whole reply
  manuscript: Bool,  // set each line as a passage of its own
  proof: Bool,       // print 〓 for each character of the manuscript that no helper has
}

type Names = List<Text> where are_names(it), "name one or more helpers, each once"
type Timeout = Duration where it > 0s, "has to be more than 0s"

Command is cli.Cli
Ask is cli.Cli { socket as "--socket PATH" }
SetOptions is cli.Cli { socket as "--socket PATH" }

Serve is cli.Cli {
  socket as "--socket PATH", run as "--run PROGRAM", timeout as "--timeout DURATION"
}

fn are_names(names: [Text]) -> Bool {
  not names.is_empty() and names.all(name => names.count(other => other == name) == 1)
}

fn main() -> u8 {
  command = cli.read<Command>("whocanset") catch e { return cli.report(e) }
  run_command_line(command) catch e { io.report(client.failed, "whocanset: {e}") }
}

fn run_command_line(command: Command) -> u8 {
  match command {
    :serve(names, Serve { socket, run, timeout }) => {
      options = supervisor.Options { program: run, timeout }
      if daemon.serve(socket.path(), names, options) { 0 } else { 1 }
    }
    :set(ask) if ask.proof and (ask.json or not ask.manuscript) => {
      cli.report(cli.invalid("whocanset", "--proof needs --manuscript, and can't have --json"))
    }
    :set(ask) if ask.proof => manuscript_client.set_proof(ask.socket.path())
    :set(ask) if ask.manuscript and ask.json => manuscript_client.set_as_json(ask.socket.path())
    :set(ask) if ask.manuscript => manuscript_client.set(ask.socket.path())
    :set(ask) => client.set(ask.socket.path(), ask.json)
    :check(ask) if ask.json => manuscript_client.check_as_json(ask.socket.path())
    :check(ask) => manuscript_client.check(ask.socket.path())
    :status(ask) => client.status(ask.socket.path(), ask.json)
    :sample_helper(name, announcement) => {
      sample_helper.run(name, announcement.path())
      0
    }
  }
}

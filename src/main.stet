// The command line. README.md describes the commands and the protocols.
import cli
import io
import ./sample_helper

// Routes vertical Japanese text to the typesetting helpers that can set it.
type Command =
  | sample_helper(name: Text, announcement: cli.File)  // act as a helper that writes HTML

Command is cli.Cli

fn main() -> u8 {
  command = cli.read<Command>("whocanset") catch e { return cli.report(e) }
  match command {
    :sample_helper(name, announcement) => {
      sample_helper.run(name, announcement.path()) catch e { return io.report(1, "{name}: {e}") }
      0
    }
  }
}

// Ends a manuscript whose helper hangs on line after line, since each such line costs two timeouts.
import ./client { Connection }
import ./client_protocol { Reply, is_timeout_reason }

const max_hung_lines = 3

// How many lines were left unset after each helper hung on them.
pub type Hangs { counts: Map<Text, Int> = Map() }

pub fn Hangs.new() -> Hangs { Hangs {} }

// Counts one line against these helpers. Returns the reason to stop, if one has reached the limit.
pub fn Hangs.add_line(edit self, hung: [Text]) -> Text? {
  for name in hung {
    @counts.increment(name)
    if @counts[name] == max_hung_lines { return "{name} hung on {in_words(max_hung_lines)} lines" }
  }

  none
}

fn in_words(count: Int) -> Str { ["zero", "one", "two", "three", "four", "five"][count] }

// Returns the helpers whose last failure on a line was to run out of time, if it was left unset.
pub fn who_hung(edit connection: Connection, reply: Reply) -> List<Text> {
  :set(typeset) = reply else return []
  reasons = typeset.unavailable
  if typeset.output is not none or not reasons.any((_, reason) => is_timeout_reason(reason)) {
    return []
  }

  // A helper that took too long to announce itself has the same reason, but it's down for that
  // reason, and was never sent the line.
  connection.ask_for_helpers()
    .filter(helper => {
      reasons.get(helper.name) is some(reason)
        and is_timeout_reason(reason)
        and helper.reason != reason
    })
    .map(helper => helper.name)
}

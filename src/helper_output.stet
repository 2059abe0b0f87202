// Reads a helper's lines, without letting a large one take memory that other passages need.
//
// The runtime holds only connections to the memory limit, and helpers are read in the background.
// So a large line could crowd connections out, or end the whole daemon. One is therefore only kept
// while it's wanted and there's room to copy it, and its buffer is freed as soon as it's been read.
import net
import runtime
import streams

const max_line_bytes = 64 << 20

// A line of up to this size is too small to matter, so it's always kept, and its buffer is used
// again. That spares the usual reply the work that a large one takes.
const small_line_bytes = 64 << 10

// The helper closed its output before it had finished a line.
pub data Ended {}

pub type HelperOutput {
  pub readonly stream: net.ConnId,
  lines: streams.LineReader,
  bytes_read: Size = 0,  // including any that `lines` has read ahead
}

pub fn HelperOutput.new(stream: net.ConnId) -> HelperOutput {
  HelperOutput { stream, lines: streams.LineReader.new_fail_fast(max_line_bytes) }
}

// Returns none if the line was large, and was skipped to save memory.
pub fn HelperOutput.read_line(edit self, is_wanted: fn() -> Bool) -> List<u8>? {
  var size: Size = 0, is_kept = true
  _ = @lines.next(() => {
    var chunk = @stream.next() else fail Ended {}
    size += chunk.size
    if is_kept and size > small_line_bytes { is_kept = is_wanted() and has_room_for(size) }
    if not is_kept { chunk.remove_range(0, chunk.find_or_end('\n')) }
    @bytes_read += chunk.size
    chunk
  })

  line: List<u8>? = if is_kept { copy @lines.line() } else { none }

  // A reader keeps the memory for its longest line, so it's replaced. But that would hide anything
  // that it had read ahead, for which the helper is about to be stopped.
  if size > small_line_bytes and not @has_read_ahead() { self = HelperOutput.new(@stream) }
  line
}

// Whether the helper wrote more than the last line.
pub fn HelperOutput.has_read_ahead(self) -> Bool { @bytes_read > @lines.at }

fn has_room_for(bytes: Size) -> Bool { runtime.reserve(bytes, is_lasting: false) is not none }

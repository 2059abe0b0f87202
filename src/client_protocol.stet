// What a client and the daemon say to each other: one line of JSON for each request and each reply.
import format
import json { Json }
import ./coverage { Summary }
import ./unsupported { Unsupported }

pub const max_request_bytes = 1 << 20  // about 350,000 Japanese characters

// A check may be that much longer, so that whatever fits in a `set` request can be checked.
pub const max_check_bytes = max_request_bytes + "check".size - "set".size

pub type Request = set(Order) | check(Order) | status
pub Request is Json { tag = :member("op") }

pub fn Request.decode(line: [u8]) -> Request { json.decode_strict<Request>(line) }

pub data Order { text: Text }

// A check's reply has no `output`, of its own or in a piece.
pub type Reply = set(Typeset) | check(Typeset) | status(Status) | error(Refusal)
pub Reply is Json { tag = :member("type") }

pub data Typeset {
  // The pieces' output, joined. It's left out if anything is unsupported, so that a passage with a
  // hole in it can't be taken for a finished one.
  output: Text?,
  pieces: List<SetPiece>,
  unsupported: List<Unsupported>,
  unavailable: Map<Text, Text>,  // the helpers that weren't considered, and why
}

// A piece that nobody can set has only its text.
pub data SetPiece { text: Text, helper: Text?, output: Text? }

pub data Status { helpers: List<HelperStatus> }

pub data HelperStatus {
  name: Text,
  state: HelperState,
  coverage: Summary? = none,  // if it's ready
  reason: Text? = none,       // if it's down
}

pub type HelperState = starting | ready | down

const took_over = "took over "

// The reason that's given for a helper that ran out of time, on a piece or on its announcement.
pub fn timeout_reason(timeout: Duration) -> Text { "{took_over}{timeout}" }

pub fn is_timeout_reason(reason: Str) -> Bool { reason.starts_with(took_over) }

pub data Refusal {
  code: RefusalCode,
  message: Text,
  at: Size? = none,  // the byte of the passage where bad notation is
}

pub type RefusalCode = bad_request | bad_notation | too_long | busy | gave_up

pub fn refusal(code: RefusalCode, message: Str) -> Reply { :error(Refusal { code, message }) }

pub fn bad_notation(at: Size, problem: Str) -> Reply {
  :error(Refusal { code: :bad_notation, message: "at byte {at}: {problem}", at })
}

pub fn Refusal.without_byte(self) -> Text {
  if @at is some(at) { @message.trim_prefix("at byte {at}: ") } else { @message }
}

pub fn too_long() -> Reply {
  refusal(:too_long, "a request can have at most {max_request_bytes} bytes")
}

pub fn Reply.line(self) -> Text {
  var line = json.encode(self)
  line.add("\n")  // `+` would copy it, and it may be very large.
  line
}

// The reply to one of a manuscript's lines, as `--json` prints it.
data NumberedReply is Json { reply: format.Flat<Reply>, line: Int }

pub fn Reply.numbered_line(take self, line: Int) -> Text {
  json.encode(NumberedReply { reply: format.Flat(self), line }) + "\n"
}

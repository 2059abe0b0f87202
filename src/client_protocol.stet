// What a client and the daemon say to each other: one line of JSON for each request and each reply.
import json { Json }
import ./coverage { Summary }

pub const max_request_bytes = 4 << 20

pub data Request is Json { op: Operation }
pub type Operation = | status

pub type Reply = status(Status) | error(Refusal)
pub Reply is Json { tag = :member("type") }

pub data Status { helpers: List<HelperStatus> }

pub data HelperStatus {
  name: Text,
  state: HelperState,
  coverage: Summary? = none,  // if it's ready
  reason: Text? = none,       // if it's down
}

pub type HelperState = starting | ready | down

pub data Refusal { code: RefusalCode, message: Text }
pub type RefusalCode = bad_request | too_long | busy

pub fn refusal(code: RefusalCode, message: Str) -> Reply { :error(Refusal { code, message }) }

pub fn Reply.line(self) -> Text { json.encode(self) + "\n" }

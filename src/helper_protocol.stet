// What the daemon and a helper say to each other after the announcement: one line of JSON that asks
// for a piece, and one in reply.
import json { Json }
import ./passage { Span }

pub data Request is Json { id: Int, spans: List<Span> }

// A reply has the spans as the helper set them and its output, or else an error.
pub data Reply is Json {
  id: Int,
  spans: List<Span>? = none,
  output: Text? = none,
  error: Text? = none,
}

pub type Verdict =
  | accepted(output: Text)
  | refused(reason: Text)
  | altered  // It set something other than what it was sent.
  | garbled  // It's out of step, so its later replies can't be trusted either.

pub fn judge(request: Request, reply: Reply) -> Verdict {
  // Output is used just when it's for this request, and for the very text and ruby that were sent.
  claim (result is :accepted(_))
    == (reply.id == request.id
      and reply.spans == request.spans
      and reply.error is none
      and reply.output is not none)
  claim if result is :accepted(output) { reply.output == output }

  if reply.id != request.id { return :garbled }
  if reply.error is some(reason) { return :refused(reason) }
  spans = reply.spans else return :garbled
  output = reply.output else return :garbled
  if spans == request.spans { :accepted(output) } else { :altered }
}

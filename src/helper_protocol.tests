// The request is for U+FA19, an old form of 神 that normalizing would turn into the usual one.
fn verdict_on(reply: Str) -> Verdict {
  request = Request { id: 7, spans: [Span { text: "\u{FA19}", ruby: "かみ" }] }
  judge(request, json.decode_strict<Reply>(reply, ignores_unknown_names: true))
}

test "a faithful reply is accepted" {
  expect verdict_on(`{"id":7,"spans":[{"text":"\uFA19","ruby":"かみ"}],"output":"x"}`)
    == :accepted("x")
}

test "a look-alike, or a word without its ruby, isn't accepted" {
  expect verdict_on(`{"id":7,"spans":[{"text":"\u795E","ruby":"かみ"}],"output":"x"}`) == :altered
  expect verdict_on(`{"id":7,"spans":[{"text":"\uFA19"}],"output":"x"}`) == :altered
}

test "a helper may refuse" { expect verdict_on(`{"id":7,"error":"no"}`) == :refused("no") }

test "a reply to something else, or half a reply, is garbled" {
  expect verdict_on(`{"id":6,"error":"no"}`) == :garbled
  expect verdict_on(`{"id":7,"output":"x"}`) == :garbled
}

import server/scenarios
import ./stage { talk, typeset, with_daemon }

with scenarios

test "a passage goes whole to a helper that covers it" {
  with_daemon("body names", _ => {
    expect typeset("あの田《た》").output == "[body あの(田:た)]"
    expect typeset("あの𠮷田《よしだ》").output == "[names あの(𠮷田:よしだ)]"
    expect typeset("").output == ""
  })
}

test "a divided passage comes back in order" {
  with_daemon("body names latin", _ => {
    expect typeset("「葛\u{E0100}城《かつらぎ》さんはDvořákが好き」").output
      == "[body 「][names (葛\u{E0100}城:かつらぎ)さんは][latin Dvořák][body が好き」]"
  })
}

test "what nobody can set is listed, and the rest is still set" {
  with_daemon("body", _ => {
    expect talk([`{"op":"set","text":"𩸽だ"}`])[0]
      == `{"type":"set","pieces":[{"text":"𩸽"},{"text":"だ","helper":"body","output":"[body だ]"}],`
        + `"unsupported":[{"at":0,"text":"𩸽","missing":["U+29E3D"],"lacks":{"body":["U+29E3D"]}}]}`
  })
}

test "bad notation is refused" {
  with_daemon("body", _ => {
    expect talk([`{"op":"set","text":"山《》"}`])[0]
      == `{"type":"error","code":"bad_notation","message":"at byte 3: ruby can't be empty"}`
  })
}

test "clients that ask at once each get their own passage" {
  with_daemon("body names", _ => {
    outputs = simulate(only: [], () => tasks.map_index(3, i => typeset("{i}𠮷{i}").output))
    for i, output in outputs { expect output == "[body {i}][names 𠮷][body {i}]" }
  })
}

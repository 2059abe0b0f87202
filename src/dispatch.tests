import server/scenarios { wait, write_file }
import ./stage { talk, typeset, with_daemon }

with scenarios

test "a passage goes whole to a helper that covers it" {
  with_daemon("body names", _ => {
    expect typeset("あの田《た》").output == "[body あの(田:た)]"
    expect typeset("あの𠮷田《よしだ》").output == "[names あの(𠮷田:よしだ)]"
    expect typeset("").output == ""
  })
}

test "a divided passage comes back in order" {
  with_daemon("body names latin", _ => {
    expect typeset("「葛\u{E0100}城《かつらぎ》さんはDvořákが好き」").output
      == "[body 「][names (葛\u{E0100}城:かつらぎ)さんは][latin Dvořák][body が好き」]"
  })
}

test "what nobody can set is listed, and the rest is still set" {
  with_daemon("body", _ => {
    expect talk([`{"op":"set","text":"𩸽だ"}`])[0]
      == `{"type":"set","pieces":[{"text":"𩸽"},{"text":"だ","helper":"body","output":"[body だ]"}],`
        + `"unsupported":[{"at":0,"text":"𩸽","missing":["U+29E3D"],"lacks":{"body":["U+29E3D"]}}],`
        + `"unavailable":{}}`
  })
}

test "bad notation is refused, with its byte" {
  with_daemon("body", _ => {
    expect talk([`{"op":"set","text":"山《》"}`])[0]
      == `{"type":"error","code":"bad_notation","message":"at byte 3: ruby can't be empty","at":3}`
  })
}

test "clients that ask at once each get their own passage" {
  with_daemon("body names", _ => {
    outputs = simulate(only: [], () => tasks.map_index(3, i => typeset("{i}𠮷{i}").output))
    for i, output in outputs { expect output == "[body {i}][names 𠮷][body {i}]" }
  })
}

test "a passage waits for a helper that's starting, unless another can take it whole" {
  with_daemon("body names", [("names.habit", "loads slowly")], _ => {
    expect typeset("山").unavailable.get("names") == "starting"
    expect typeset("あの𠮷").output == "[names あの𠮷]"
  })
}

test "after a restart, only the new announcement counts" {
  with_daemon("names", [("names.habit", "dies idle")], _ => {
    write_file("names.fonts", "latin")
    expect typeset("𠮷").output == "[names 𠮷]" and typeset("abc").output is none
    wait(25s)
    expect typeset("𠮷").output is none and typeset("abc").output == "[names abc]"
  })
}

test "a passage is tried again after one crash, by the coverage that comes back" {
  with_daemon("body", [("body.habit", "crashes")], _ => {
    fonts = each("body", "latin")
    write_file("body.habit", "loads slowly")
    write_file("body.fonts", fonts)
    reply = typeset("毒")
    expect reply.unavailable.is_empty()
    expect reply.output == if fonts == "body" { "[body 毒]" } else { none }
  })
}

test "a helper that can't be got to set a passage is passed over, for that passage alone" {
  (habit, reason, starts) = each(
    ("crashes", "ended", 3),
    ("hangs", "took over 30s", 3),
    ("miscounts", "sent a reply with the wrong id, or no spans or output", 3),
    ("forgets its output", "sent a reply with the wrong id, or no spans or output", 3),
    ("refuses", "refused: no thanks", 1),
    ("substitutes", "changed the text", 1),
  )
  with_daemon("body spare", [("body.habit", habit.bytes), ("spare.fonts", "names")], daemon => {
    reply = typeset("毒だ")
    expect reply.unavailable.get("body") == reason
    expect reply.output is none and reply.unsupported.map(place => place.text) == ["毒"]
    expect reply.pieces[1].output == "[spare だ]"

    expect typeset("薬だ").output == "[body 薬だ]"
    expect daemon.stderr().count("helper body: ready") == starts
  })
}

test "another helper takes over from one that substitutes a look-alike" {
  with_daemon("body spare", [("body.habit", "substitutes"), ("spare.fonts", "body")], _ => {
    expect typeset("毒だ").output == "[spare 毒だ]"
  })
}

test "output that has half of a character isn't used" {
  with_daemon("names", [("names.habit", "halves 𠮷"), ("names.fonts", "all")], _ => {
    reply = typeset("毒𠮷")
    expect reply.output is none and reply.unavailable["names"].contains("half of a surrogate pair")
  })
}

test "a passage that crashes a helper doesn't spoil the ones beside it" {
  with_daemon("body names", [("body.habit", "crashes")], _ => {
    texts: List<Text> = ["山𠮷川", "毒", "川"]
    replies = simulate(only: [], () => tasks.map(texts, text => typeset(text)))
    expect replies[0].output == "[body 山][names 𠮷][body 川]"
    expect replies[1].output is none
    expect replies[2].output == "[body 川]"
  })
}

test "a reply that follows a stray line is never taken for the next piece's" {
  with_daemon("body", [("body.habit", "babbles")], _ => {
    reply = typeset("毒")
    expect reply.output is none and reply.unavailable["body"].starts_with("sent a bad reply")
    expect typeset("薬").output == "[body 薬]"
  })
}

test "passages that were waiting for a helper aren't sent to it with its new fonts" {
  with_daemon("body spare", [("body.habit", "hangs"), ("spare.fonts", "body")], daemon => {
    write_file("body.fonts", "latin")
    texts: List<Text> = ["毒", "山《やま》", "川"]
    outputs = simulate(only: [], () => tasks.map_index(3, i => {
      if i > 0 { wait(1s) }  // By now the helper hangs.
      typeset(texts[i]).output else "none"
    }))

    expect outputs == ["[spare 毒]", "[spare (山:やま)]", "[spare 川]"]
    expect typeset("abc").output == "[body abc]"
    expect daemon.stderr().lines().filter(line => line.starts_with("latin fonts"))
      == ["latin fonts were sent abc"]
  })
}

test "a passage restarts a helper at most twice, whenever the helper's failure is noticed" {
  habit = each("crashes", "babbles", "hangs", "ends after each reply", "follows each reply with ?")
  with_daemon("body names", [("body.habit", habit.bytes)], daemon => {
    reply = simulate(only: [], () => typeset("山𠮷毒"))
    expect reply.unavailable.keys() == ["body"]
    expect daemon.stderr().count("helper body: ready") <= 3
    expect typeset("川").output == "[body 川]"
  })
}

test "however often other passages crash a helper, it isn't counted against this one" {
  with_daemon("body names", [("body.habit", "crashes")], _ => {
    replies = simulate(only: [], () => tasks.map_index(5, i => {
      typeset(if i == 0 { "山𠮷".repeat(4) } else { "毒" })
    }))

    expect replies[0].output == "[body 山][names 𠮷]".repeat(4)
  })
}

test "a check finds the pieces, and sends no helper anything" {
  with_daemon("body names", daemon => {
    expect talk([`{"op":"check","text":"𠮷山"}`])[0]
      == `{"type":"check","pieces":[{"text":"𠮷","helper":"names"},{"text":"山","helper":"body"}],`
        + `"unsupported":[],"unavailable":{}}`
    expect not daemon.stderr().contains("were sent")
  })
}

test "a check's reply is set's without the output, whether a helper is ready, starting or down" {
  habit = each("", "loads slowly", "exits")
  with_daemon("body names", [("names.habit", habit.bytes)], _ => {
    for text in ["", "山", "あの𠮷", "𩸽と𠮷野《よしの》𠮷山", "山《》"] {
      order = client_protocol.Order { text }
      (checked, set) = tasks.all(() => stage.ask(:check(order)), () => stage.ask(:set(order)))
      if set is :set(reply) {
        bare = reply.pieces.map(piece => SetPiece { ..piece, output: none })
        expect checked == :check(Typeset { ..reply, output: none, pieces: bare })
      } else {
        expect checked == set
      }
    }
  })
}

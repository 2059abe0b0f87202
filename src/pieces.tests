import ./samples

fn divided(text: Str, helpers: Str = "body names latin") -> List<Text> {
  offers = samples.offers(helpers)
  divide(passage.parse(text), offers).map(piece => {
    if piece.offer is some(offer) { "{offers[offer].name}:{piece.text}" } else { piece.text }
  })
}

test "a passage that one helper covers stays whole" {
  expect divided("吉田《よしだ》さん、12歳。\n") == ["body:吉田《よしだ》さん、12歳。\n"]
  expect divided("あの𠮷田《よしだ》さん") == ["names:あの𠮷田《よしだ》さん"]
  expect divided("").is_empty()
}

test "a rare character takes its whole word and ruby along" {
  expect divided("「𠮷田《よしだ》」") == ["body:「", "names:𠮷田《よしだ》", "body:」"]
}

test "a variant goes to the helper that has it, and never to one with the bare character" {
  expect divided("葛\u{E0100}市") == ["names:葛\u{E0100}", "body:市"]
  expect divided("葛\u{E0101}市") == ["葛\u{E0101}", "body:市"]
}

test "a helper that has the characters needs the features too" {
  expect divided("2027年") == ["latin:2027", "body:年"]
}

test "a Western word isn't divided to find a helper for its apostrophe" {
  expect divided("Jun’ichi", helpers: "latin all") == ["Jun’ichi"]
}

test "brackets and dashes don't go to a helper that can't turn them" {
  expect divided("＜山－川＞", helpers: "all") == ["＜", "all:山", "－", "all:川", "＞"]
}

test "a word and its ruby are left out together, if no one helper has both" {
  expect divided("𠮷野《よしの》家") == ["𠮷野《よしの》", "body:家"]
  expect divided("𠮷《ヨシ》") == ["𠮷《ヨシ》"]
}

expect divided("山\n", helpers: "") == ["山\n"]

# Who Can Set This Character

A Linux daemon that keeps typesetting helpers running, and routes vertical Japanese text to them by the characters and layout features that each has announced. A passage goes whole to one helper if it can. Otherwise it's divided at safe places, with the fewest changes of helper, and whatever nobody can set is listed.

## Try it

    stet build
    tmp/main serve --socket tmp/set.sock --run demo/helper body names

That runs `demo/helper body` and `demo/helper names`, two sample helpers that write HTML. Helpers that are named earlier are preferred. In another terminal:

    $ printf '「𠮷田《よしだ》さん」' | tmp/main set --socket tmp/set.sock
    <span class="body">「</span><span class="names"><ruby>𠮷田<rt>よしだ</rt></ruby>さん</span><span class="body">」</span>

    $ printf '𩸽を焼く' | tmp/main set --socket tmp/set.sock
    can't set "𩸽" at byte 0: no helper has U+29E3D

    $ tmp/main status --socket tmp/set.sock
    body: ready, 21,458 characters, 0 variants, ruby, vertical_forms, tate_chu_yoko, sideways
    names: ready, 90 characters, 2 variants, ruby

`--json` prints the daemon's whole reply. `set` exits with 1 if anything is unsupported, 2 for a wrong command line and 3 for any other failure. SIGTERM or Ctrl-C stops the daemon and its helpers. Whoever may write to the socket can use it, so set the umask or the folder's mode to suit.

## Passages

A passage is UTF-8 text. `漢字《かんじ》` puts ruby on the run of kanji before it, and `｜東京タワー《とうきょうたわー》` on everything after the full-width bar. Write `｜｜` for a plain ｜, and `｜《` for a plain 《.

These are never divided: a character with its variant marker and accents, a word with its ruby, a Western word or number, and `――`, `……` or `〳〵`.

| Feature | Is needed for |
|-|-|
| `ruby` | ruby |
| `vertical_forms` | punctuation, brackets, dashes, ー and small kana |
| `tate_chu_yoko` | exactly two ASCII digits, or two of `!` and `?` |
| `sideways` | other Western text, apart from a lone ASCII letter, digit, `!` or `?` |

## Writing a client

Send one line of JSON, of up to 1 MiB, for each request, and read one line in reply. The requests are `{"op":"status"}` and `{"op":"set","text":"𩸽だ"}`. With only `body` running, the reply to that is:

    {"type":"set",
     "pieces":[{"text":"𩸽"},{"text":"だ","helper":"body","output":"<span class=\"body\">だ</span>"}],
     "unsupported":[{"at":0,"text":"𩸽","missing":["U+29E3D"],"lacks":{"body":["U+29E3D"]}}],
     "unavailable":{}}

- The pieces' `text` rejoins to the passage. If nothing is unsupported, the reply also has their joined `output`.
- `at` counts bytes. `missing` is what no helper has, and `lacks` is what each would need.
- `unavailable` says why any helper wasn't considered. If there's one, asking again later may do better.

A request that fails gets `{"type":"error","code":…,"message":…}`, where the code is `bad_request`, `bad_notation`, `too_long`, `busy` or `gave_up`.

## Writing a helper

A helper reads and writes lines of JSON on its standard streams, and has to flush each one. Its first line is its announcement, with code points in hex:

    {"characters":["3041-3096","57CE"],"variants":["845B E0100"],"features":["ruby"]}

Then it answers each request, repeating the spans as it really set them. `output` may be any string. To decline, it sends `{"id":7,"error":"why"}`.

    → {"id":7,"spans":[{"text":"城","ruby":"しろ"},{"text":"です"}]}
    ← {"id":7,"spans":[{"text":"城","ruby":"しろ"},{"text":"です"}],"output":"…"}

A helper that ends, writes anything else or takes longer than `--timeout` (30s) is restarted, and has to announce again.

## What's proved

- The pieces of a reply rejoin to exactly the passage.
- The plan for a passage only cuts between the units that it was read into. Reading it into units that keep each character with its marker and its ruby is only tested.
- A plan gives a helper only units whose needs its coverage meets, and leaves out only those that no available helper's does. Working out those needs, and reading and looking up a coverage, are only tested.
- A plan keeps a passage whole whenever one available helper meets all its needs.
- Given who can set each unit, no choice of helpers has fewer changes than the one that's made. That a reply follows that choice is only tested.
- A helper's reply is accepted just when it has the right id, an output, no error, and the very text and ruby that it was sent. The daemon can't see into the output, so it trusts the helper to have drawn what it says.
- Only helpers that are marked ready are offered, and withdrawing one unmarks it. Its next announcement replaces its coverage, and begins with no jobs waiting. Noticing that it has ended is only tested.

Everything else is only tested, including carrying out a plan, JSON, sockets, processes and retries. The tests in src/ run the daemon on a simulated machine, with helpers that misbehave. Those in test/ use real processes and signals, and compare random passages with a model that tries every route.

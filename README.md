# Who Can Set This Character

A Linux daemon that keeps typesetting helpers running, and routes vertical Japanese text to them by the characters and layout features that each has announced. A passage goes whole to one helper if it can. Otherwise it's divided at safe places, with the fewest changes of helper, and whatever nobody can set is listed.

## Try it

    stet build
    tmp/main serve --socket tmp/set.sock --run demo/helper body names

That runs `demo/helper body` and `demo/helper names`, two sample helpers that write HTML. Helpers that are named earlier are preferred. In another terminal:

    $ printf '「𠮷田《よしだ》さん」' | tmp/main set --socket tmp/set.sock
    <span class="body">「</span><span class="names"><ruby>𠮷田<rt>よしだ</rt></ruby>さん</span><span class="body">」</span>

    $ printf '𩸽を焼く' | tmp/main set --socket tmp/set.sock
    can't set "𩸽" at byte 0: no helper has U+29E3D

    $ tmp/main status --socket tmp/set.sock
    body: ready, 21,458 characters, 0 variants, ruby, vertical_forms, tate_chu_yoko, sideways
    names: ready, 90 characters, 2 variants, ruby

`no helper has` is only said when every helper was considered. If one was unavailable for that passage or line, every command says `no available helper has`, since you may well own the character.

`--json` prints the daemon's whole reply. `set` exits with 1 if anything is unsupported, 2 for a wrong command line and 3 for any other failure. SIGTERM or Ctrl-C stops the daemon and its helpers. Whoever may write to the socket can use it, so set the umask or the folder's mode to suit.

## Passages

A passage is UTF-8 text. `漢字《かんじ》` puts ruby on the run of kanji before it, and `｜東京タワー《とうきょうたわー》` on everything after the full-width bar. Write `｜｜` for a plain ｜, and `｜《` for a plain 《.

`set` skips one byte order mark at the very start of its input, and counts bytes from after it. Anywhere else, or in a request that's sent to the socket, U+FEFF is a character.

These are never divided: a character with its variant marker and accents, a word with its ruby, a Western word or number, and `――`, `……` or `〳〵`.

| Feature | Is needed for |
|-|-|
| `ruby` | ruby |
| `vertical_forms` | brackets, quotation marks and dashes that aren't ASCII, 、。，．：；…, ー, small kana, and a few signs such as ＝ and ㍉. It isn't needed for ！, ？ or ・ |
| `tate_chu_yoko` | exactly two ASCII digits, or two of `!` and `?` |
| `sideways` | other Western text, apart from a lone ASCII letter, digit, `!` or `?` |

## Manuscripts

`set --manuscript` and `check` read a manuscript of any size on standard input. Each line, with its line feed, is a passage of its own, so one rare name doesn't change the font of a chapter. A byte order mark at the start is skipped.

    $ printf '𩸽と𩸽\n山《やま\n𠮷田\n' | tmp/main check --socket tmp/set.sock
    1:1: can't set "𩸽": no helper has U+29E3D
    1:3: can't set "𩸽": no helper has U+29E3D
    2:2: ruby needs a 》 on the same line, before any other notation
    missing "𩸽" U+29E3D: 2, on line 1
    names: line 3

`check` gives the helpers no work, and prints three things:

1. **The problems,** as `LINE:COLUMN: `. These are each unsupported place, a line's first bad notation, and a line that's too long for a request. Both numbers count from 1, and columns count code points, notation included.
2. **The order list.** It has each character or variant that no helper has, with its uses in text and ruby, most frequent first and then by first use. Lines that were refused aren't counted. If a helper was unavailable for any line, even one that was only starting, the list is left out and standard error says why.
3. **Where to proofread:** the lines that each helper after the first would have a part in.

`set --manuscript` prints the lines' outputs, joined, if there's no problem. Otherwise it prints none, and the problems go to standard error.

Both name each unavailable helper once on standard error, and exit with 1 if there's a problem. A manuscript that isn't UTF-8, `busy`, `gave_up` or a lost daemon ends them with 3 and a message that names the line, and with no joined output or order list. With `--json`, standard output instead has one reply for each line, with `"line":N` added.

`set --manuscript` also ends with 3 at the third line that's left unset after the same helper ran out of time on it, as in `whocanset: line 5: body hung on three lines`. The problems, or the replies, are printed up to and including that line. The lines needn't be in a row, and a proof's marked lines count too. Lines that another helper takes over don't count, and nor do crashes or declined pieces.

### A proof, while characters are on order

With `--proof`, `set --manuscript` prints one 〓 (U+3013) for each character or variant that no helper has, in text and in ruby, and all the rest as it was written.

    $ printf '𩸽《ほっけ》を焼く' | tmp/main set --manuscript --proof --socket tmp/set.sock
    1:1: can't set "𩸽《ほっけ》": no helper has U+29E3D
    <span class="body"><ruby>〓<rt>ほっけ</rt></ruby>を焼く</span>

Standard error begins with the same unavailable helpers and problems as without `--proof`. It then names any other helper that was unavailable for a marked line, and gives each problem of the marked lines, as in `2: with marks: body lacks U+20BB7; names lacks U+3013`.

If every line can be set with its marks, it prints the joined output and exits with 0. A helper has to have the mark, and helpers are chosen as usual for the line with its marks.

Marks don't cure bad notation, a line that's too long, a feature that the marked line needs, or characters that the helpers only have between them. A line gets no marks if a helper was unavailable for it. If any line still can't be set, nothing is printed, standard error ends with a line such as `no proof: lines 2, 3`, and it exits with 1. `--proof` needs `--manuscript`, and can't have `--json`.

## Memory

The daemon keeps to `STET_MEMORY`, as in `STET_MEMORY=256M`, or else to its container's or the machine's memory. Passages take turns at it, so each gets its output, or `busy` after waiting for 30 to 60 s.

**That's promised for helpers that write up to 2 KB (2,048 bytes, as JSON) for each character of a passage.** The daemon can't know beforehand what a helper will write, so it makes room for that much for every passage. With 256M, paragraphs are set side by side, but a passage of over about 11,000 characters is set alone, and even short ones wait for it.

Memory can still run out, if helpers write more than that, if the requests that are waiting fill it, or if a passage needs more than there is, as one with over about 40 MB of output does with 256M. The passage then gets `busy` at once, with the message `the daemon is too busy, or has too little memory for this passage`.

## Writing a client

Send one line of JSON, of up to 1 MiB, for each request, and read one line in reply. The requests are `{"op":"status"}`, `{"op":"set","text":"𩸽だ"}` and `check`, below. With only `body` running, the reply to that `set` is:

    {"type":"set",
     "pieces":[{"text":"𩸽"},{"text":"だ","helper":"body","output":"<span class=\"body\">だ</span>"}],
     "unsupported":[{"at":0,"text":"𩸽","missing":["U+29E3D"],"lacks":{"body":["U+29E3D"]}}],
     "unavailable":{}}

- The pieces' `text` rejoins to the passage. If nothing is unsupported, the reply also has their joined `output`.
- `at` counts bytes. `missing` is what no available helper has, and `lacks` is what each would need.
- `unavailable` says why any helper wasn't considered. If there's one, asking again later may do better.

`{"op":"check","text":…}` gets what `set` would if no helper failed, with the type `check` and no `output` anywhere. It gives the helpers no work. It may be two bytes over 1 MiB, so that any passage that can be set can be checked.

A request that fails gets `{"type":"error","code":…,"message":…}`, where the code is `bad_request`, `bad_notation`, `too_long`, `busy` or `gave_up`. A `bad_notation` error also has `at`, its byte.

Keep your sending side open until you've read your last reply. A client that closes it early gets `busy` if its request has to wait for memory. Read each reply as it comes, too: while memory is short, a client that reads none of a large reply for 2 s is disconnected.

## Writing a helper

A helper reads and writes lines of JSON on its standard streams, and has to flush each one. Its first line is its announcement, with code points in hex:

    {"characters":["3041-3096","57CE"],"variants":["845B E0100"],"features":["ruby"]}

Then it answers each request, repeating the spans as it really set them. `output` may be any string of whole characters, with no half of a surrogate pair. To decline, it sends `{"id":7,"error":"why"}`.

    → {"id":7,"spans":[{"text":"城","ruby":"しろ"},{"text":"です"}]}
    ← {"id":7,"spans":[{"text":"城","ruby":"しろ"},{"text":"です"}],"output":"…"}

A helper that ends, writes anything else or takes longer than `--timeout` (30s) is restarted, and has to announce again.

## What's proved

`stet prove --list-claims` has the claims themselves. They're about the replies that are given: that a passage gets one in the end is only tested.

| Proved | Where the proof stops, and tests take over |
|-|-|
| **Rejoining.** The pieces of a reply rejoin to exactly the passage. | Reading the request's JSON, and writing the reply's. Also plain `set` skipping a byte order mark. |
| **Markers and ruby.** A passage that's accepted is never cut before a variant marker, inside ruby, between ruby and its base, or inside a base that a ｜ marks. Ruby with no ｜ takes in the whole run of kanji before it. | Every passage is checked for lone markers and doubtful notation. That nothing else is refused is only tested. So is which characters are kanji, that ruby with no ｜ takes in nothing else, and keeping accents, Western words and dashes together. |
| **What's sent.** A helper is sent just its piece's characters, in order and with the notation taken off, and each ruby on its own base. | Writing the request to the helper. |
| **No look-alikes.** A piece only goes to a helper that announced every character of its text and its ruby, apart from line feeds, carriage returns and tabs. Where a marker follows a character, the helper announced that very variant. | Reading the announcement's JSON. |
| **Features.** That helper also has `ruby` for any ruby, and the layout feature that each part of the text is found to need. | Finding which layout feature that is. |
| **Staying whole.** A reply is set in one piece whenever an available helper can set all of the passage. An empty passage has no pieces. | Waiting for a helper that's still starting. |
| **Fewest changes.** No way of giving the passage's undividable parts to the available helpers changes helper less often than the reply does. | Breaking ties by the operator's order. |
| **Who's available.** Only helpers that are ready are considered. One that's ready is only passed over if it was blamed for failing on that passage. | That the right helper is blamed, how often a piece is tried again, and the reason that's given. |
| **Output.** Each piece has the output that its helper gave for it. The reply has `output` just when every piece was set, and it's theirs, joined in order. | |
| **What's unsupported.** Only what no available helper can set is left out. `unsupported` lists just those pieces, in order, each with its text and its byte. | `missing`, as below, and `lacks`. |
| **Helpers' replies.** One that has been read is accepted just when it has the right id, an output, no error, and the very text and ruby that were sent. | Reading the reply's JSON, and skipping one that doesn't fit in memory. The daemon can't see into the output, so it trusts the helper to have drawn what it says. No test covers that. |
| **Restarts.** A restarted helper is given nothing until it has announced again. Only its new announcement counts, and it gets no work that was planned for the old one. | Noticing that a process has ended, hung or written without being asked. |
| **Checks.** A `check` request gives no helper any work, and its reply has no output. For the same available helpers, it has the same pieces, helpers and unsupported places as `set`'s. The `check` command never sends a `set`. | That `missing` and `lacks` are the same too, and turning a place into a line, a column and words. |
| **A manuscript's output.** A manuscript is cut just after each line feed, and loses nothing but a byte order mark at its start. Without `--json` or `--proof`, `set --manuscript` prints only if every line has output. It then prints, once and in order, the output of a `set` request for each line alone. | That a manuscript with no problem is printed at all, stopping for a helper that hangs, and `--json`. |
| **Marks.** Each character or variant that the daemon calls missing for a line becomes one 〓, in text and in ruby, and nothing else changes. A variant is kept whole or is one mark. A line gets no marks if it had no problem, or if a helper was unavailable for it. | What's called missing, as below, and that a line which should get marks does get them. Each marked line is checked before it's sent, to see that its ruby hasn't moved and its text reads back the same. |
| **A proof's output.** It's printed only if every line has output. It then has, once and in order, the output of a `set` request for each line alone, as it was written or with its marks. So with no problem, it has only the lines as they were written. | That a proof is printed at all, and what goes to standard error. |
| **Counts.** Adding a line to the order list counts each use of a character or variant that's called missing once, in text and ruby, and nothing else. | What's called missing, as below. Also which lines are added, the lists of lines, and sorting and printing the entries. |

Marks and counts go by the `missing` in the daemon's replies. Working out what no helper has is proved, but giving each character or variant its own name, such as `U+845B U+E0100`, and passing those names on, are only tested. So it isn't proved from end to end that only characters which nobody has are marked or ordered.

Keeping the list of ready helpers, seeing a passage through and running a helper are each proved on their own. That they work together is only tested, and so is everything else, including sockets, signals, taking turns at memory and the rest of the commands.

The tests in src/ run the daemon on a simulated machine, with helpers that misbehave, and compare the reading of ruby with a model on thousands of short passages. Those in test/ use real processes, signals and a memory limit, and compare the replies for random passages with a model that tries every route. They also compare both commands, on random manuscripts, with setting each line alone, and proofs with a model that puts in the marks.

# Who Can Set This Character

A Japanese publisher's typesetting programs each load different fonts, and a rare character in someone's name defeats most of them. This Linux daemon keeps those programs running as *helpers*, and sends each passage of vertical text to one that has its characters and layout features. If none has them all, it divides the passage at safe places, with the fewest changes of helper, and lists whatever nobody can set.

It takes special care of ruby and variants. *Ruby* is the small text beside a word that gives its pronunciation, and it has to stay with that word, which is its *base*. A *variant* is one particular shape of a character, such as a family may use in its name. It's written as the character and then an invisible *variant marker* (a Unicode variation selector), and the two have to stay together.

## Setting a book

### Start the daemon

    stet build
    tmp/main serve --socket tmp/set.sock --run demo/helper body names

That runs `demo/helper body` and `demo/helper names`, two sample helpers that write HTML. Helpers that are named earlier are preferred. SIGTERM or Ctrl-C stops the daemon and its helpers. Whoever may write to the socket can use it, so set the umask or the folder's mode to suit.

In another terminal, see that both are ready:

    $ tmp/main status --socket tmp/set.sock
    body: ready, 21,458 characters, 0 variants, ruby, vertical_forms, tate_chu_yoko, sideways
    names: ready, 90 characters, 2 variants, ruby

### Check the book

This book has three lines, with ruby between 《 and 》. `check` says what would go wrong, and gives the helpers no work.

    $ printf '𠮷田《よしだ》さんは\n𩸽《ほっけ》を焼き、𩸽を\n山《やまで食べた。\n' > tmp/book.txt
    $ tmp/main check --socket tmp/set.sock < tmp/book.txt
    2:1: can't set "𩸽《ほっけ》": no helper has U+29E3D
    2:11: can't set "𩸽": no helper has U+29E3D
    3:2: ruby needs a 》 on the same line, before any other notation
    missing "𩸽" U+29E3D: 2, on line 2
    names: line 1

So line 3 has a slip, and a font with 𩸽 has to be ordered. Line 1 will be in the font of `names`, so it's worth proofreading.

### Print a proof

Mend the slip. While 𩸽 is on order, `--proof` prints the book with the printer's mark 〓 in its place. The problems go to standard error, and the book to standard output.

    $ sed -i 's/やまで/やま》で/' tmp/book.txt
    $ tmp/main set --manuscript --proof --socket tmp/set.sock < tmp/book.txt
    2:1: can't set "𩸽《ほっけ》": no helper has U+29E3D
    2:11: can't set "𩸽": no helper has U+29E3D
    <span class="names"><ruby>𠮷田<rt>よしだ</rt></ruby>さんは
    </span><span class="body"><ruby>〓<rt>ほっけ</rt></ruby>を焼き、〓を
    </span><span class="body"><ruby>山<rt>やま</rt></ruby>で食べた。
    </span>

### Set it

The book is only set once it has no problem, since the daemon never puts one character in place of another. You could restart a helper with the new font, but here the author chooses another word.

    $ sed -i 's/𩸽/魚/g; s/ほっけ/さかな/' tmp/book.txt
    $ tmp/main set --manuscript --socket tmp/set.sock < tmp/book.txt
    <span class="names"><ruby>𠮷田<rt>よしだ</rt></ruby>さんは
    </span><span class="body"><ruby>魚<rt>さかな</rt></ruby>を焼き、魚を
    </span><span class="body"><ruby>山<rt>やま</rt></ruby>で食べた。
    </span>

## Passages

A passage is UTF-8 text. `漢字《かんじ》` puts ruby on the run of kanji before it, and `｜東京タワー《とうきょうたわー》` on everything after the full-width bar. Write `｜｜` for a plain ｜, and `｜《` for a plain 《.

Each command skips one byte order mark at the very start of its input, and counts bytes and columns from after it. Anywhere else, or in a request that's sent to the socket, U+FEFF is a character.

These are never divided: a character with its variant marker and accents, a word with its ruby, a Western word or number, and `――`, `……` or `〳〵`.

A helper has to have every character that it's given, including spaces, but not line feeds, carriage returns or tabs. It also has to have the layout features that the text needs:

| Feature | Is needed for |
|-|-|
| `ruby` | ruby |
| `vertical_forms` | brackets, quotation marks and dashes that aren't ASCII, 、。，．：；…, ー, small kana, and a few signs such as ＝ and ㍉. It isn't needed for ！, ？ or ・ |
| `tate_chu_yoko` | exactly two ASCII digits, or two of `!` and `?`, which stand upright side by side |
| `sideways` | other Western text, apart from a lone ASCII letter, digit, `!` or `?` |

## The commands

`set` and `check` exit with 1 if the text has a problem. They and `status` exit with 2 for a wrong command line and with 3 for any other failure. `--json` prints the daemon's whole reply.

`no helper has` is only said when every helper was considered. If one was unavailable for that passage or line, every command says `no available helper has`, since you may well own the character.

### Setting one passage

Plain `set` takes all of standard input as one passage. It counts bad notation and a passage that's too long as failures, and so exits with 3 for them.

    $ printf '「𠮷田《よしだ》さん」' | tmp/main set --socket tmp/set.sock
    <span class="body">「</span><span class="names"><ruby>𠮷田<rt>よしだ</rt></ruby>さん</span><span class="body">」</span>

    $ printf '𩸽を焼く' | tmp/main set --socket tmp/set.sock
    can't set "𩸽" at byte 0: no helper has U+29E3D

### Checking and setting a manuscript

`check` and `set --manuscript` read a manuscript of any size on standard input. Each line, with its line feed, is a passage of its own, so one rare name doesn't change the font of a chapter.

`check` prints three things:

1. **The problems** begin with `LINE:COLUMN: `. They are each unsupported place, a line's first bad notation, and a line that's too long for a request. Both numbers count from 1, and columns count code points, notation included.
2. **The order list** has each character or variant that no helper has, with its uses in text and ruby, most frequent first and then by first use. Lines that were refused aren't counted. If a helper was unavailable for any line, even one that was only starting, the list is left out and standard error says why.
3. **Where to proofread** lists the lines that each helper after the first would have a part in.

`set --manuscript` prints the lines' outputs, joined, if there's no problem. Otherwise it prints none, and the problems go to standard error.

Both name each unavailable helper once on standard error. A manuscript that isn't UTF-8, a `busy` or `gave_up` reply, or a lost daemon ends them with 3 and a message that names the line, and with no joined output or order list. With `--json`, standard output instead has one reply for each line, with `"line":N` added.

`set --manuscript` also ends with 3 at the third line that's left unset after the same helper ran out of time on it, as in `whocanset: line 5: body hung on three lines`. The problems, or the replies, are printed up to and including that line. The lines needn't be in a row, and a proof's marked lines count too. Lines that another helper takes over don't count, and nor do crashes or declined pieces.

### Printing a proof

With `--proof`, `set --manuscript` prints one 〓 (U+3013) for each character or variant that no helper has, in text and in ruby, and all the rest as it was written. `--proof` needs `--manuscript`, and can't have `--json`.

If every line can be set with its marks, it prints the joined output and exits with 0. A helper has to have the mark, and helpers are chosen as usual for the line with its marks.

Standard error begins with the same unavailable helpers and problems as without `--proof`. It then names any other helper that was unavailable for a marked line, and gives each problem of the marked lines, as in `2: with marks: body lacks U+20BB7; names lacks U+3013`.

Marks don't cure bad notation, a line that's too long, a feature that the marked line needs, or characters that the helpers only have between them. A line gets no marks if a helper was unavailable for it. If any line still can't be set, nothing is printed, standard error ends with a line such as `no proof: lines 2, 3`, and it exits with 1.

## Memory

The daemon keeps to `STET_MEMORY`, as in `STET_MEMORY=256M`, or else to its container's or the machine's memory. Passages take turns at it, so each gets its output, or `busy` after waiting for 30 to 60 s.

**That's promised for helpers that write up to 2 KB (2,048 bytes, as JSON) for each character of a passage.** The daemon can't know beforehand what a helper will write, so it makes room for that much for every passage. With 256M, paragraphs are set side by side, but a passage of over about 11,000 characters is set alone, and even short ones wait for it.

Memory can still run out, if helpers write more than that, if the requests that are waiting fill it, or if a passage needs more than there is, as one with over about 40 MB of output does with 256M. The passage then gets `busy` at once, with the message `the daemon is too busy, or has too little memory for this passage`.

## Writing a client

Send one line of JSON, of up to 1 MiB, for each request, and read one line in reply. The requests are `{"op":"status"}`, `{"op":"set","text":"𩸽だ"}` and `check`, below. With only `body` running, the reply to that `set` is:

    {"type":"set",
     "pieces":[{"text":"𩸽"},{"text":"だ","helper":"body","output":"<span class=\"body\">だ</span>"}],
     "unsupported":[{"at":0,"text":"𩸽","missing":["U+29E3D"],"lacks":{"body":["U+29E3D"]}}],
     "unavailable":{}}

- The pieces' `text` rejoins to the passage. If nothing is unsupported, the reply also has their joined `output`.
- `at` counts bytes. `missing` is what no available helper has, and `lacks` is what each would need.
- `unavailable` says why any helper wasn't considered. If there's one, asking again later may do better.

`{"op":"check","text":…}` gets what `set` would if no helper failed, with the type `check` and no `output` anywhere. It gives the helpers no work. It may be two bytes over 1 MiB, so that any passage that can be set can be checked.

A request that fails gets `{"type":"error","code":…,"message":…}`, where the code is `bad_request`, `bad_notation`, `too_long`, `busy` or `gave_up`. A `bad_notation` error also has `at`, its byte.

Keep your sending side open until you've read your last reply. A client that closes it early gets `busy` if its request has to wait for memory. Read each reply as it comes, too: while memory is short, a client that reads none of a large reply for 2 s is disconnected.

## Writing a helper

A helper reads and writes lines of JSON on its standard streams, and has to flush each one. Its first line is its announcement, with code points in hex:

    {"characters":["3041-3096","57CE"],"variants":["845B E0100"],"features":["ruby"]}

Then it answers each request, repeating the spans as it really set them. `output` may be any string of whole characters, with no half of a surrogate pair. To decline, it sends `{"id":7,"error":"why"}`.

    → {"id":7,"spans":[{"text":"城","ruby":"しろ"},{"text":"です"}]}
    ← {"id":7,"spans":[{"text":"城","ruby":"しろ"},{"text":"です"}],"output":"…"}

A helper that ends, writes anything else or takes longer than `--timeout` (30s) is restarted, and has to announce again.

## What's proved, and what's only tested

This section isn't about a printer's proof. Here, "proved" means that Stet's prover has shown something for every input, and `stet prove --list-claims` has the exact claims. They're about the replies that are given. That a passage gets one in the end is only tested.

### Dividing a passage

**The pieces of a reply rejoin to exactly the passage.** That's proved. Reading the request's JSON, writing the reply's, and skipping a byte order mark in plain `set` are only tested.

**Variants and ruby stay whole.** It's proved that an accepted passage is never cut before a variant marker, inside ruby, between ruby and its base, or inside a base that a ｜ marks, and that ruby with no ｜ takes in the whole run of kanji before it. Every passage is checked for lone markers and doubtful notation, and it's only tested that nothing else is refused. It's also only tested which characters are kanji, that ruby with no ｜ takes in nothing else, and that accents, Western words and dashes stay together.

**A passage stays whole if it can.** It's proved that a reply is set in one piece whenever an available helper can set all of the passage, and that an empty passage has no pieces. Waiting for a helper that's still starting is only tested.

**The helper changes as seldom as it can.** It's proved that no way of giving the passage's undividable parts to the available helpers has fewer changes than the reply. Breaking ties by the operator's order is only tested.

**Only what no available helper can set is left out.** That's proved, and so is that `unsupported` lists just those pieces, in order, each with its text and its byte. Their `lacks` is only tested, and their `missing` is proved only in part, as "Missing characters" explains.

### Working with helpers

**No helper is left to find a look-alike.** It's proved that a piece only goes to a helper that announced every character of its text and its ruby, apart from line feeds, carriage returns and tabs. Where a marker follows a character, the helper announced that very variant. Reading the announcement's JSON is only tested.

**The helper has the features.** It's proved to have `ruby` for any ruby, and the layout feature that each part of the text is found to need. Working out which feature a part needs is only tested.

**A helper is sent just its piece.** It's proved to get the piece's characters in order, with the notation taken off and each ruby on its own base. Writing that request is only tested.

**A helper has to repeat what it was sent.** It's proved that a reply which has been read is accepted just when it has the right id, an output, no error, and the very text and ruby that were sent. Reading the reply's JSON, and skipping one that doesn't fit in memory, are only tested. The daemon can't see into the output, so it trusts the helper to have drawn what it says, and not to fall back on another font. No test covers that.

**Each piece has the output that its helper gave for it.** That's proved. So is that the reply has `output` just when every piece was set, and that it's theirs, joined in order.

**Only helpers that are ready are considered.** That's proved, and so is that one that's ready is only passed over if it was blamed for failing on that passage. It's only tested that the right helper is blamed, how often a piece is tried again, and what reason is given.

**A restarted helper has to announce again.** It's proved that it's given nothing until it has, that only its new announcement counts, and that it gets no work that was planned for the old one. Noticing that a process has ended, hung or written without being asked is only tested.

### Manuscripts

**A check agrees with setting.** It's proved that a `check` request gives no helper any work, that its reply has no output, and that the `check` command never sends a `set`. For the same available helpers, the reply is proved to have the same pieces, helpers and unsupported places as `set`'s. It's only tested that `missing` and `lacks` are the same too, and that a place is turned into the right line, column and words.

**No line is lost, repeated or moved.** It's proved that a manuscript is cut just after each line feed, and loses nothing but a byte order mark at its start. Without `--json` or `--proof`, `set --manuscript` is proved to print only if every line has output. It then prints, once and in order, the output of a `set` request for each line alone. That a manuscript with no problem is printed at all is only tested, and so are `--json` and stopping for a helper that hangs.

**The same holds with `--proof`.** It's proved to print only if every line has output. It then prints, once and in order, the output of a `set` request for each line alone, as it was written or with its marks. So with no problem, it has only the lines as they were written. That it prints at all, and what goes to standard error, are only tested.

### Missing characters

**Marks replace just what the daemon calls missing.** It's proved that each such character or variant becomes one 〓, in text and in ruby, that nothing else changes, and that a variant is kept whole or is one mark. A line is proved to get no marks if it had no problem, or if a helper was unavailable for it. That a line which should get marks does get them is only tested. Each marked line is checked before it's sent, to see that its ruby hasn't moved and its text reads back the same.

**The order list counts each use once.** It's proved that adding a line counts each use of a character or variant that's called missing once, in text and ruby, and nothing else. Choosing which lines to add, listing their numbers, and sorting and printing the entries are only tested.

Both go by the `missing` in the daemon's replies. Working out what no helper has is proved, but giving each character or variant its own name, such as `U+845B U+E0100`, and passing those names on, are only tested. So it isn't proved from end to end that only characters which nobody has are marked or ordered.

### Everything else

Keeping the list of ready helpers, seeing a passage through and running a helper are each proved on their own. That they work together is only tested, and so is everything else, including sockets, signals, taking turns at memory and the rest of the commands.

`stet test` runs the tests in src/. They run the daemon on a simulated machine, with helpers that misbehave, and compare the reading of ruby with a model on thousands of short passages.

`stet test --scripts` adds those in test/, which use real processes, signals and a memory limit, and run the commands that this page shows. They compare the replies for random passages with a model that tries every route. They also compare `check` and `set --manuscript`, on random manuscripts, with setting each line alone, and `--proof` with a model that puts in the marks.

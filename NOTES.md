# Notes

## Open questions
- **How is ruby marked?** SPEC.md doesn't say. This reads the plain-text notation that Aozora Bunko made common, `漢字《かんじ》` and `｜base《reading》`. Any other markup, such as HTML or Aozora's `［＃…］` notes, is ordinary text, and may be divided. So `<ruby>𩸽<rt>ほっけ</rt></ruby>`, or the same in Unicode's annotation characters U+FFF9 to U+FFFB, can have its base and reading set by different helpers. The alternative is to read or refuse those too.
- **Where does ruby with no ｜ begin?** At the first of the kanji before it. So in `一ヵ月《いっかげつ》`, `霞ケ関《かすみがせき》` and `〓田《よしだ》` it's on the last kanji alone, and the rest of the word may be parted from it. The alternative is to count ヵ, ケ and 〓 as kanji, which would be wrong for some other words.
- **Are variation selectors the only variant markers?** Here they are. The indicator 〾, which comes before its kanji, and a description such as ⿱土口 are ordinary characters, and may be divided. The alternative is to keep each with its kanji.
- **Which vertical features matter?** SPEC.md names none. This has four, and works out from the text which are needed: `ruby`, `vertical_forms`, `tate_chu_yoko` and `sideways`. Arrows and most mathematical signs need none, and a Roman numeral such as Ⅷ or a lone Greek letter needs `sideways`. The alternative is to follow Unicode's Vertical_Orientation, or a house style.
- **May the helper change beside punctuation?** Here it may, since pieces are taken to be runs within a line, and not lines. Forbidding it would leave `「𠮷」` unset whenever the helper that has 𠮷 has no brackets.
- **Can helpers be trusted not to fall back on another font?** Here they are. The daemon checks the text that a helper repeats, and can't see a look-alike in its output. The alternative is to fix an output format that names each glyph.

## Rules that always hold
1. A character is never separated from its variant marker or its ruby.
2. A character is never replaced by a look-alike. A helper is only given what it announced, exactly, and whatever nobody can set is listed.
3. The pieces rejoin to exactly the original text.
4. A passage stays whole whenever one helper can handle it.
5. A divided passage changes helper as few times as it can.
6. A restarted helper is given nothing until it has announced its coverage again, and nothing that was planned for its old coverage.

## Other rules
- Doubtful notation refuses the whole passage: ruby that's empty, nested, unclosed on its line or has no base, a variant marker that comes first or follows a control character, and a marker or an accent on ｜, 《 or 》. A stray 》 is plain text.
- Text is never normalized. A variant and its bare character are announced separately, and neither stands for the other.
- Line feeds, carriage returns and tabs need no coverage. Spaces and all other characters do.
- 々, 〆, 〇, ヶ and private-use characters count as kanji when ruby looks for its base.
- An apostrophe, a hyphen or a middle dot that has Western characters on both sides is part of their word, even if it isn't ASCII. A space ends a word, and so does any other sign that isn't ASCII, such as –, × or °.
- A helper carries on for as long as it can, so text after a rare character may stay with the helper that set it. The operator's order only breaks ties.
- Unknown features in an announcement are ignored. A bad character or variant spoils all of it. A helper's line may have up to 64 MiB.
- A passage that no ready helper can take whole waits for any helper that's starting, but not for one that's down.
- A helper is restarted at once after its first run, and after any run that reached a job or was ready for 10 s. Otherwise it's down, and is retried at growing intervals of up to 30 s.
- If a helper fails, the whole passage is planned again, so a helper may be sent the same text twice.
- A helper that declines a piece, changes its text or fails twice on one passage is passed over for all of that passage, and listed as unavailable. Failing between two of its pieces counts, unless the helper was setting another passage's.
- A passage is given up after 10 minutes, or ten times `--timeout` if that's longer. At a shutdown, those in hand get about 30 s more.
- Large passages take turns at memory, by the most that each could need. One is refused as `busy` if it waits for 30 to 60 s, or has to wait when its client has closed its sending side. One that needs more than the daemon's whole limit has its connection closed with no reply.
- A connection that's silent for a minute between requests is closed. The socket's file stays after the daemon ends, and the next one takes it over.

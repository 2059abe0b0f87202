# Notes

## Rules that always hold
1. A character is never separated from its variant marker or its ruby.
2. A character is never replaced by a look-alike. A helper is only given what it announced, exactly, and whatever nobody can set is listed.
3. The pieces rejoin to exactly the original text.
4. A passage stays whole whenever one helper can handle it.
5. A divided passage changes helper as few times as it can.
6. A restarted helper is given nothing until it has announced its coverage again, and nothing that was planned for its old coverage.
7. Each line of a manuscript, with its marks if it's a proof, is set just as it would be alone, and a manuscript's output never has a line lost, repeated, moved or incomplete.
8. With the same helpers, and none failing, a check finds exactly the pieces and problems that setting would, and no helper is sent anything.
9. An order list has just the characters and variants that the readable lines use and no helper has, with true counts.
10. A proof has a mark for each missing character, and differs from the manuscript in nothing else, so with no problem it's identical to the ordinary output. A line gets no marks if a helper was unavailable for it.
11. `no helper has` is only said when every helper was considered.
12. Every line after `no proof` has its reason on standard error, and every helper that was unavailable for a proof is named once.
13. A passage that's set when it's sent alone gets a reply, whatever other clients send, within the limit that README.md gives.

## Other rules

### Text
- Ruby is marked only as Aozora Bunko marks it, and variation selectors are the only variant markers. Anything else is ordinary text, and may be divided. That includes HTML, Aozora's `［＃…］` notes, Unicode's annotation characters U+FFF9 to U+FFFB, the indicator 〾 and a description such as ⿱土口.
- When ruby with no ｜ looks for its base, 々, 〆, 〇, ヶ and private-use characters count as kanji, but ヵ, ケ and 〓 don't. So in `一ヵ月《いっかげつ》`, `霞ケ関《かすみがせき》` and `〓田《よしだ》` it's on the last kanji alone.
- Doubtful notation refuses the whole passage: ruby that's empty, nested, unclosed on its line or has no base, a variant marker that comes first or follows a control character, and a marker or an accent on ｜, 《 or 》. A stray 》 is plain text.
- Text is never normalized. A variant and its bare character are announced separately, and neither stands for the other. So in a proof, a missing variant is one mark, even if a helper has its bare character.
- An apostrophe, a hyphen or a middle dot that has Western characters on both sides is part of their word, even if it isn't ASCII. A space ends a word, and so does any other sign that isn't ASCII, such as –, × or °.
- Arrows and most mathematical signs need no feature, and a Roman numeral such as Ⅷ or a lone Greek letter needs `sideways`.
- A helper carries on for as long as it can, so text after a rare character may stay with the helper that set it, and the helper may change beside punctuation. The operator's order only breaks ties.

### Helpers and connections
- Unknown features in an announcement are ignored. A bad character or variant spoils all of it. A helper's line may have up to 64 MiB.
- A passage that no ready helper can take whole waits for any helper that's starting, but not for one that's down. Any other passage lists a starting helper as unavailable, so a `check` just after the daemon starts may have to be run again for its order list.
- A helper is restarted at once after its first run, and after any run that reached a job or was ready for 10 s. Otherwise it's down, and is retried at growing intervals of up to 30 s.
- If a helper fails, the whole passage is planned again, so a helper may be sent the same text twice. One that declines a piece, changes its text or fails twice on one passage is passed over for all of that passage, and listed as unavailable. Failing between two of its pieces counts, unless the helper was setting another passage's. No helper is blamed when the daemon runs out of memory.
- A passage is given up after 10 minutes, or ten times `--timeout` if that's longer. At a shutdown, those in hand get about 30 s more.
- A connection that's silent for a minute between requests is closed. The socket's file stays after the daemon ends, and the next one takes it over.

### Manuscripts
- Only a line feed ends a line, and a carriage return before it stays in the passage.
- A line is too long, for `check` too, if its `set` request would be over 1 MiB once it's written as JSON. One that its marks would make too long has no proof.
- A manuscript is read to its end before any line is sent, so one that isn't UTF-8 gives no helper any work. An empty one needs no daemon.
- When `busy`, `gave_up` or a lost daemon ends a manuscript, the problems or the replies up to there are still printed, but not where to proofread.
- `--json` changes nothing on standard error.
- A line counts toward the three hangs by the helper's last failure on it, so a crash and then a hang counts, and a hang and then a crash doesn't. It counts if any of it is left unset, even a character that nobody has. A helper that's down for taking too long to announce itself hasn't hung on a line, and is told apart by the daemon's status just after the reply.
- A helper that was unavailable for several lines is named with its first reason.
- The first helper, whose lines aren't listed for proofreading, is the first that the operator named, even if it's down or sets nothing.
- If a helper restarts with other fonts during a check, the order list has whatever was missing for any line, and still counts it on every line.

### Marks
- Ruby stays on the whole of its base when either gets marks. Notation is never marked, but a plain ｜, 《 or 》 is.
- An accent that's written separately is a character of its own in a proof, as it is in the order list. So if only U+0301 is missing, `e` with that accent is printed as `e〓`, and an emoji of several parts gets a mark for each that's missing.
- Features go by the line with its marks. If nobody has `é` or `sideways`, then `é` and `aé` have the proofs `〓` and `a〓`, but `café` has none.
- A proof's lines are all tried as they were written before any is sent with its marks. What's missing, and whether a line gets marks, go by that first try. If that try ends the manuscript with 3, no marked line is sent.
- A marked line has one `with marks` entry for each of its problems, even if they read the same. A line that marks don't change has none.

# Reviews

## 2027-01-08, at 3c7b68b

**No bug found.**

### What was tried
All of it was run on the built program.

- **Proofs:** the ticket's eight cases, and 5,000 random lines on 25 random sets of helpers, against a model of the marks. Two thirds were readable, with ruby, variants, accents and plain ｜ and 《, and the rest had bad notation. Output, standard error and exit code agreed on every one.
- **Odd text:** byte order marks, CR LF, control characters, doubled variant markers, emoji, 〓 in the manuscript, Aozora's notes, the program's own output, and requests that are malformed.
- **Sizes:** eleven kinds of line of about 1 MiB (at most 3.5 s each), and an announcement with 96,000 entries. On four cores, a proof of 100,000 lines took 5 s, or 14 s with a mark on every line.
- **Helpers** that are down, take 70 s to start or 75 s on a piece, hang, decline, crash, or restart with other fonts during a proof. Also 12 clients at once, with helpers that crash at random. No line was lost, repeated or moved.
- **The system:** SIGTERM during a manuscript, SIGKILL during a proof's second try, a full disk, and a socket's path that's in use, is an ordinary file or is reached through a link.

### For the owner to decide
Each of these follows NOTES.md, but could hurt a user.

1. **A helper that fails on a marked line isn't reported.** With a `body` that declines 〓 and a `spare` that has the same characters, the proof of `山\n山𩸽\n` has line 2 in `spare`'s font, and exits with 0. Standard error only has the problem with 𩸽, though `set --manuscript` on `山〓\n` says that `body` was unavailable. With no spare, it ends with `no proof` and gives no reason. Should standard error say what happened on the second try?
2. **A line with no proof may not say what would give it one.** With the sample helpers, `𠮷田𩸽《よしだ》` gives `no helper has U+29E3D` and `no proof: line 1`, so the whole book is held up. The real obstacle is that `names`, which has 𠮷, lacks 〓, and nothing says so. Should it?
3. **A helper that hangs on every job costs two timeouts for each line that needs it.** Ten lines took 21 s with `--timeout 1s`. At that rate, 3,000 paragraphs would take 50 hours with the default of 30 s, and nothing is printed until the end. One that crashes on every job costs two starts for each line. Should a manuscript stop, or leave that helper out, after a few such lines?
4. **Ruby can land on part of a word, with no warning.** `一ヵ月《いっかげつ》` puts all its ruby on 月, and a manuscript's own `〓田《よしだ》` puts it on 田. NOTES.md gives this as a rule. Is it still wanted, now that people will copy 〓 from proofs?

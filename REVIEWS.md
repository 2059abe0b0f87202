# Reviews

## 2027-01-08, at 3c7b68b

**No bug found.**

### What was tried
All of it was run on the built program.

- **Proofs:** the ticket's eight cases, and 5,000 random lines on 25 random sets of helpers, against a model of the marks. Two thirds were readable, with ruby, variants, accents and plain ｜ and 《, and the rest had bad notation. Output, standard error and exit code agreed on every one.
- **Odd text:** byte order marks, CR LF, control characters, doubled variant markers, emoji, 〓 in the manuscript, Aozora's notes, the program's own output, and requests that are malformed.
- **Sizes:** eleven kinds of line of about 1 MiB (at most 3.5 s each), and an announcement with 96,000 entries. On four cores, a proof of 100,000 lines took 5 s, or 14 s with a mark on every line.
- **Helpers** that are down, take 70 s to start or 75 s on a piece, hang, decline, crash, or restart with other fonts during a proof. Also 12 clients at once, with helpers that crash at random. No line was lost, repeated or moved.
- **The system:** SIGTERM during a manuscript, SIGKILL during a proof's second try, a full disk, and a socket's path that's in use, is an ordinary file or is reached through a link.

### For the owner to decide
Each of these follows NOTES.md, but could hurt a user.

1. **A helper that fails on a marked line isn't reported.** With a `body` that declines 〓 and a `spare` that has the same characters, the proof of `山\n山𩸽\n` has line 2 in `spare`'s font, and exits with 0. Standard error only has the problem with 𩸽, though `set --manuscript` on `山〓\n` says that `body` was unavailable. With no spare, it ends with `no proof` and gives no reason. Should standard error say what happened on the second try?
2. **A line with no proof may not say what would give it one.** With the sample helpers, `𠮷田𩸽《よしだ》` gives `no helper has U+29E3D` and `no proof: line 1`, so the whole book is held up. The real obstacle is that `names`, which has 𠮷, lacks 〓, and nothing says so. Should it?
3. **A helper that hangs on every job costs two timeouts for each line that needs it.** Ten lines took 21 s with `--timeout 1s`. At that rate, 3,000 paragraphs would take 50 hours with the default of 30 s, and nothing is printed until the end. One that crashes on every job costs two starts for each line. Should a manuscript stop, or leave that helper out, after a few such lines?
4. **Ruby can land on part of a word, with no warning.** `一ヵ月《いっかげつ》` puts all its ruby on 月, and a manuscript's own `〓田《よしだ》` puts it on 田. NOTES.md gives this as a rule. Is it still wanted, now that people will copy 〓 from proofs?

## 2027-01-08, second review, at edde2f2

**One bug found.** It needs a memory limit, and helpers whose output is large.

### Bug: passages that fit one at a time get no reply when they're sent together
**Input.** Save this helper as `tmp/outlines`, and make it executable. It announces the character that it's named for, and writes 2 KB for each character, as one that draws outlines might.

    #!/usr/bin/env python3
    import json, sys
    print(json.dumps({"characters": [sys.argv[1]]}), flush=True)
    for line in sys.stdin:
        job = json.loads(line)
        job["output"] = "x" * 2000 * len(job["spans"][0]["text"])
        print(json.dumps(job), flush=True)

Start the daemon with the limit that test/memory.py uses:

    STET_MEMORY=256M tmp/main serve --socket tmp/set.sock --run tmp/outlines 5C71 20BB7

Then send a passage of 10,000 characters from four clients at once:

    python3 -c "print(('山' * 999 + '𠮷') * 10, end='')" > tmp/passage
    for i in 1 2 3 4; do
      (tmp/main set --socket tmp/set.sock < tmp/passage > /dev/null; echo $?) &
    done

**The right answer.** Each client gets its 20 MB and exits with 0, as all four do when they're run in turn. At worst, one gets `busy` after 30 to 60 s. NOTES.md says that large passages "take turns at memory, by the most that each could need", and only allows a connection to be closed with no reply for a passage that "needs more than the daemon's whole limit".

**What it did.** In each of six runs, two or three of the four exited with 3 and `whocanset: the daemon didn't reply`. The daemon itself carried on.

| Limit | Output for a character | Passage | Clients at once | Got no reply |
|-|-|-|-|-|
| 256M | 2 KB | 10,000 characters | 2 | 1, in four runs of five |
| 256M | 2 KB | 10,000 characters | 8 | 7, in each of five runs |
| 256M | 700 bytes | 20,000 characters | 8 | 3, in one run |
| 1G | 2 KB | 20,000 characters | 16 | 7 or 8, in each of five runs |

Each of those passages is set when it's sent alone. I only saw this with passages that are divided between helpers.

### What else was tried
All of it was run on the built program, and none of it gave a wrong answer.

- **Every code point,** between two ordinary characters, in one manuscript. The proof and the order list's 1,090,601 entries agreed with a model.
- **Sizes:** a manuscript of 210 MB, and lines of about 1 MiB made of flags, accents, joiners, variant markers, jamo or characters that all differ (at most 8 s each). Also a single passage far over the limit.
- **Load:** 5,000 clients at once, 200 with passages of 900 KB, 120 helpers, and a helper that restarts while every connection is taken. The daemon's memory and open files stayed level over 180,000 lines, and over 300 lines that crash their helper.
- **Helpers** that write CR LF, nulls or extra names, reply in parts, trickle, flood, close their input, ignore SIGTERM or leave a child in another session. Also what they inherit, and odd names, paths and timeouts.
- **The daemon:** `gave_up` after a real ten minutes in a proof, requests sent without waiting for replies, clients that leave, SIGINT, SIGTERM and SIGHUP to the whole group during a job, and a new daemon started while the old one finishes.

### For the owner to decide
1. **Under a memory limit, one sentence can be refused because of other people's large passages.** With `STET_MEMORY=256M`, four clients each sent 200,000 characters, ending in one whose helper took 25 s. Then `set` on 60, 100 and 300 characters, and `check` on 300, each waited a minute and got `busy`, though they didn't need the slow helper. In a like run, 10 characters were set at once. NOTES.md only says that large passages take turns, but here 60 characters counts as large, and `busy` ends a whole manuscript. Should ordinary paragraphs go ahead?

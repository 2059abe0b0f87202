#!/usr/bin/env python3
"""Helpers whose output is large, and the turns that their passages take at memory."""
import contextlib, os, pathlib, random, select, socket, sys, time
from concurrent.futures import ThreadPoolExecutor
from harness import SET, daemon, encode, reply_on, run, sent, wait_until, write_program

# A helper that writes many bytes for each character, as one that draws outlines might. It announces
# the character that it's named for. If there's a file NAME.hold, it renames it to NAME.held, and
# waits until that's gone. If there's a file NAME.cut, it leaves its line unfinished, and then
# removes the file.
OUTLINES = """#!{python}
import json, os, sys, time
name = sys.argv[1]
print(json.dumps(dict(characters=["%X" % ord(name)])), flush=True)
for line in sys.stdin.buffer:
    job = json.loads(line)
    if os.path.exists(name + ".hold"):
        os.rename(name + ".hold", name + ".held")
    while os.path.exists(name + ".held"):
        time.sleep(0.02)
    job["output"] = "x" * {outline_bytes} * len(job["spans"][0]["text"])
    is_cut = os.path.exists(name + ".cut")
    print(json.dumps(job), end="" if is_cut else "\\n", flush=True)
    if is_cut:
        os.remove(name + ".cut")
"""
OUTLINE_BYTES = 2000
HELPERS = "山𠮷川海空星月花"

PARAGRAPH = "山" * 300
LARGE = ("山" * 999 + "𠮷") * 10  # 20 MB of output, which fits in 256M
LARGE_IN_TWO_PIECES = "山" * 9_999 + "𠮷"
NEVER_FITS = "".join(helper * 33_000 for helper in HELPERS)

# How a client may end, by what it's told.
BUSY = "whocanset: the daemon is too busy\n"
NO_MEMORY = "whocanset: the daemon is too busy, or has too little memory for this passage\n"
REFUSED = {"busy after its wait", "busy at once", "no memory"}
TOOK_ITS_TURN = {"set", "busy after its wait"}


def outlines_daemon(helpers, memory, outline_bytes=OUTLINE_BYTES):
    write_program("outlines", OUTLINES.format(python=sys.executable, outline_bytes=outline_bytes))
    return daemon(*helpers, helper="./outlines", memory=memory)


def outcome_of(text, outline_bytes=OUTLINE_BYTES):
    """Has the text set, and returns "set" if all of its output came, or else one of REFUSED."""
    began = time.monotonic()
    code, output, errors = run(SET, text)
    if code == 0:
        assert output == "x" * outline_bytes * len(text) and not errors
        return "set"
    if errors == BUSY:
        return "busy after its wait" if time.monotonic() - began >= 30 else "busy at once"
    assert errors == NO_MEMORY, errors
    return "no memory"


def outcomes_together(texts, outline_bytes=OUTLINE_BYTES):
    with ThreadPoolExecutor(len(texts)) as clients:
        return set(clients.map(lambda text: outcome_of(text, outline_bytes), texts))


def touch(name):
    pathlib.Path(name).touch()


@contextlib.contextmanager
def held_up(text):
    """Keeps a passage that has 𠮷 waiting for its helper meanwhile."""
    touch("𠮷.hold")
    with ThreadPoolExecutor(1) as client:
        outcome = client.submit(outcome_of, text)
        wait_until(lambda: os.path.exists("𠮷.held"))
        try:
            yield outcome
        finally:
            os.remove("𠮷.held")


def passages_that_fit_alone_take_turns():
    assert (outcomes := outcomes_together([LARGE] * 4)) == {"set"}, outcomes
    assert (outcomes := outcomes_together([LARGE] * 8)) <= TOOK_ITS_TURN, outcomes


def a_paragraph_is_set_beside_another_or_beside_a_large_passage():
    for text in "山" * 299 + "𠮷", LARGE_IN_TWO_PIECES:
        with held_up(text) as outcome:
            assert outcome_of(PARAGRAPH) == "set" and not outcome.done()
        assert outcome.result() == "set"


def a_paragraph_waits_for_a_passage_that_is_set_alone_unless_its_client_stops_sending():
    request = encode({"op": "set", "text": PARAGRAPH})
    with contextlib.ExitStack() as connections:
        with held_up("山" * 20_000 + "𠮷") as outcome:
            with sent(request) as impatient:
                impatient.shutdown(socket.SHUT_WR)
                impatient.settimeout(15)  # Half of the usual wait.
                busy = {"type": "error", "code": "busy", "message": "the daemon is too busy"}
                assert reply_on(impatient) == busy

            patient = connections.enter_context(sent(request))
            answered, _, _ = select.select([patient], [], [], 1)
            assert not answered
        assert outcome.result() == "set"
        assert reply_on(patient)["output"] == "x" * OUTLINE_BYTES * len(PARAGRAPH)


def larger_passages_take_turns_under_a_larger_limit():
    assert (outcomes := outcomes_together([LARGE * 2] * 16)) <= TOOK_ITS_TURN, outcomes


def passages_take_turns_whatever_their_sizes_and_pieces(rng):
    helpers, outline_bytes = HELPERS[:rng.choice([2, 8])], rng.choice([300, 1000, 2048])
    size = rng.choice([2_000_000, 6_000_000, 20_000_000]) // outline_bytes
    texts = []
    for _ in range(min(24, 120_000_000 // (size * outline_bytes))):
        piece_size = rng.choice([size // 100, size // 7, size])
        texts.append("".join(rng.choice(helpers) * piece_size for _ in range(size // piece_size)))
    with outlines_daemon(helpers, "256M", outline_bytes):
        outcomes = outcomes_together(texts, outline_bytes)
        assert outcomes <= TOOK_ITS_TURN, (outline_bytes, size, outcomes)


def memory_is_free_again_whichever_helpers_set_earlier_passages():
    for helper in HELPERS:
        assert (outcome := outcome_of(helper * 10_000)) == "set", (helper, outcome)


def a_passage_that_never_fits_costs_nobody_a_reply_and_blames_no_helper():
    with ThreadPoolExecutor(1) as client:
        huge = client.submit(outcome_of, NEVER_FITS)
        while not huge.done():
            assert outcome_of("山") in {"set", *REFUSED}
    assert huge.result() in REFUSED
    assert outcome_of(LARGE) == "set"


def replies_that_come_after_their_passage_was_refused_crowd_nobody_out():
    late = HELPERS[2:]
    for helper in late:
        touch(helper + ".hold")
    assert outcome_of(NEVER_FITS) in REFUSED
    wait_until(lambda: all(os.path.exists(helper + ".held") for helper in late))

    # Their lines are left unfinished, so a daemon that kept them would have all of them at once.
    with held_up(LARGE_IN_TWO_PIECES) as outcome:
        for helper in late:
            touch(helper + ".cut")
            os.remove(helper + ".held")
        wait_until(lambda: not any(os.path.exists(helper + ".cut") for helper in late))
    assert outcome.result() == "set", outcome.result()


with outlines_daemon("山𠮷", "256M"):
    passages_that_fit_alone_take_turns()
    a_paragraph_is_set_beside_another_or_beside_a_large_passage()
    a_paragraph_waits_for_a_passage_that_is_set_alone_unless_its_client_stops_sending()

with outlines_daemon("山𠮷", "1G"):
    larger_passages_take_turns_under_a_larger_limit()

rng = random.Random(1)
for _ in range(6):
    passages_take_turns_whatever_their_sizes_and_pieces(rng)

with outlines_daemon(HELPERS, "256M"):
    memory_is_free_again_whichever_helpers_set_earlier_passages()
    a_passage_that_never_fits_costs_nobody_a_reply_and_blames_no_helper()

with outlines_daemon(HELPERS, "256M"):
    replies_that_come_after_their_passage_was_refused_crowd_nobody_out()

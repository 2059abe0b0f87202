#!/usr/bin/env python3
"""Helpers whose output is large, under a memory limit."""
import contextlib, os, random, sys, time
from concurrent.futures import ThreadPoolExecutor
from harness import SET, daemon, run, wait_until, write_program

# It announces the character that it's named for, and writes OUTLINE bytes for each use of it. If
# there's a file NAME.hold, it renames it to NAME.held, and waits until that's gone. If there's a
# file NAME.cut, it leaves its line unfinished, and then removes the file.
write_program("outlines", f"""#!{sys.executable}
import json, os, sys, time
name = sys.argv[1]
print(json.dumps({{"characters": ["%X" % ord(name)]}}), flush=True)
for line in sys.stdin.buffer:
    job = json.loads(line)
    if os.path.exists(name + ".hold"):
        os.rename(name + ".hold", name + ".held")
    while os.path.exists(name + ".held"):
        time.sleep(0.02)
    job["output"] = "x" * int(os.environ["OUTLINE"]) * len(job["spans"][0]["text"])
    is_cut = os.path.exists(name + ".cut")
    print(json.dumps(job), end="" if is_cut else "\\n", flush=True)
    if is_cut:
        os.remove(name + ".cut")
""")

BUSY = "whocanset: the daemon is too busy\n"


def limited(memory, helpers, outline=2000):
    os.environ.update(OUTLINE=str(outline))
    return daemon(*helpers, helper="./outlines", memory=memory)


def run_set(text):
    """Returns "set" if all of the output came, "waited" after a long wait, or else the message."""
    began = time.monotonic()
    code, output, message = run(SET, text)
    if code == 0:
        assert output == "x" * int(os.environ["OUTLINE"]) * len(text) and not message
        return "set"
    return "waited" if message == BUSY and time.monotonic() - began >= 30 else message


def together(texts):
    with ThreadPoolExecutor(len(texts)) as clients:
        return list(clients.map(run_set, texts))


@contextlib.contextmanager
def held_up(text):
    """Keeps a passage that has 𠮷 waiting for its helper meanwhile."""
    open("𠮷.hold", "w").close()
    with ThreadPoolExecutor(1) as client:
        outcome = client.submit(run_set, text)
        wait_until(lambda: os.path.exists("𠮷.held"))
        try:
            yield outcome
        finally:
            os.remove("𠮷.held")


passage = ("山" * 999 + "𠮷") * 10
with limited("256M", "山𠮷"):
    assert (outcomes := together([passage] * 4)) == ["set"] * 4, outcomes
    assert (outcomes := set(together([passage] * 8))) <= {"set", "waited"}, outcomes

    # A paragraph is set beside another, and beside one of those passages.
    for text in "山" * 299 + "𠮷", "山" * 9_999 + "𠮷":
        with held_up(text) as outcome:
            assert run_set("山" * 300) == "set" and not outcome.done()
        assert outcome.result() == "set"

with limited("1G", "山𠮷"):
    assert (outcomes := set(together([passage * 2] * 16))) <= {"set", "waited"}, outcomes

# Passages take turns, whatever their sizes and however they're divided.
HELPERS = "山𠮷川海空星月花"
rng = random.Random(1)
for _ in range(6):
    helpers, outline = HELPERS[:rng.choice([2, 8])], rng.choice([300, 1000, 2048])
    size = rng.choice([2_000_000, 6_000_000, 20_000_000]) // outline
    texts = []
    for _ in range(min(24, 120_000_000 // (size * outline))):
        run_size = rng.choice([size // 100, size // 7, size])
        texts.append("".join(rng.choice(helpers) * run_size for _ in range(size // run_size)))
    with limited("256M", helpers, outline):
        assert (outcomes := set(together(texts))) <= {"set", "waited"}, (outline, size, outcomes)

with limited("256M", HELPERS):
    # What earlier passages needed is free again, whichever helpers set them.
    assert (outcomes := [run_set(helper * 10_000) for helper in HELPERS]) == ["set"] * 8, outcomes

    # A passage that could never fit costs nobody else their reply, and blames no helper.
    with ThreadPoolExecutor(1) as client:
        huge = client.submit(run_set, "".join(helper * 33_000 for helper in HELPERS))
        while not huge.done():
            assert (outcome := run_set("山")) == "set" or outcome.startswith(BUSY[:-1]), outcome
    assert huge.result().startswith(BUSY[:-1]), huge.result()
    assert run_set(passage) == "set"

# Nor do its other helpers' replies, which come after it has been refused.
with limited("256M", HELPERS):
    late = HELPERS[2:]
    for helper in late:
        open(helper + ".hold", "w").close()
    assert run_set("".join(helper * 33_000 for helper in HELPERS)).startswith(BUSY[:-1])
    wait_until(lambda: all(os.path.exists(helper + ".held") for helper in late))
    with held_up("山" * 9_999 + "𠮷") as outcome:
        for helper in late:
            open(helper + ".cut", "w").close()
            os.remove(helper + ".held")
        wait_until(lambda: not any(os.path.exists(helper + ".cut") for helper in late))
    assert outcome.result() == "set", outcome.result()

#!/usr/bin/env python3
"""Manuscripts with the sample helpers: random ones against a model, and then the largest."""
import collections, json, os, random, re
from harness import CHECK, MANUSCRIPT, MAX_REQUEST, PROOF, ask, daemon, encode, run

SAMPLE_HELPER = os.path.join(os.path.dirname(os.path.abspath(__file__)), "../demo/helper")
TOO_LONG = "a request can have at most 1048576 bytes"

# Each word, with its characters and variants that neither sample helper has.
WORDS = {
    "山": [], "あ": [], "𠮷": [], "。": [], "葛": [], "葛\U000e0100": [], "\r": [], "｜｜": [],
    "｜𠮷《ヨシ》": [], "《》": [], "｜山《": [],
    "𩸽": ["𩸽"], "𠀋": ["𠀋"], "é": ["é"], "葛\U000e0101": ["葛\U000e0101"],
    "𩸽\U000e0100": ["𩸽\U000e0100"], "｜𩸽山《𠀋あ𠀋》": ["𩸽", "𠀋", "𠀋"],
}


def quote(text):
    return json.dumps(text, ensure_ascii=False)


def listed(numbers):
    numbers = sorted(set(numbers))
    return ("line " if len(numbers) == 1 else "lines ") + ", ".join(map(str, numbers))


def reason(place):
    lacks = "; ".join(f"{name} lacks {', '.join(what)}" for name, what in place["lacks"].items())
    return "no helper has " + ", ".join(place["missing"]) if place["missing"] else lacks


def problems_in(reply):
    """Each problem's byte and words."""
    if reply["type"] == "error":
        yield reply["at"], reply["message"].split(": ", 1)[1]
    for place in reply.get("unsupported", []):
        yield place["at"], f"can't set {quote(place['text'])}: {reason(place)}"


def with_marks(line):
    """A readable line with its marks, and with a bar before every base."""
    def mark(text):
        return re.sub("葛\U000e0101|𩸽\U000e0100|[𩸽𠀋é]", "〓", text)

    ruby = "(?:｜([^｜《》]+)|([山𠮷葛𩸽𠀋\U000e0100\U000e0101]+))《([^》]+)》"
    barred = re.sub(f"｜[｜《]|{ruby}", lambda m: f"｜{m[1] or m[2]}《{m[3]}》" if m[3] else m[0], line)
    return mark(barred)


def compare_proof(lines, replies, problems):
    """A proof has to agree with each line being set alone, once the model has marked it."""
    outputs = []
    for number, (line, reply) in enumerate(zip(lines, replies), 1):
        if reply["type"] == "set" and "〓" in with_marks(line):
            reply = ask({"op": "set", "text": with_marks(line)})
            for place in reply["unsupported"]:
                problems += f"{number}: with marks: {reason(place)}\n"
        outputs.append(reply.get("output"))
    unset = [number for number, output in enumerate(outputs, 1) if not output]
    if unset:
        expected = 1, "", problems + f"no proof: {listed(unset)}\n"
    else:
        expected = 0, "".join(outputs), problems
    assert run(PROOF, "".join(lines)) == expected, lines


def compare(lines):
    """Both commands have to agree with each line being set alone."""
    problems, output, uses, proofread, replies = "", "", collections.defaultdict(list), [], []
    for number, words in enumerate(lines, 1):
        line = "".join(words)
        reply = ask({"op": "set", "text": line})
        replies.append({**reply, "line": number})
        output += reply.get("output", "")
        for at, why in problems_in(reply):
            problems += f"{number}:{len(line.encode()[:at].decode()) + 1}: {why}\n"
        if reply["type"] == "set":
            for word in words:
                for glyph in WORDS.get(word, []):
                    uses[glyph].append(number)
            proofread += [number for piece in reply["pieces"] if piece.get("helper") == "names"]

    report = problems
    for glyph, numbers in sorted(uses.items(), key=lambda use: -len(use[1])):
        label = " ".join(f"U+{ord(c):04X}" for c in glyph)
        report += f"missing {quote(glyph)} {label}: {len(numbers)}, on {listed(numbers)}\n"
    report += f"names: {listed(proofread)}\n" if proofread else ""

    text, code = "".join(sum(lines, [])), 1 if problems else 0
    assert run(CHECK, text) == (code, report, ""), text
    assert run(MANUSCRIPT, text) == (code, "" if problems else output, problems), text
    printed = run(MANUSCRIPT + ["--json"], text)[1]
    assert list(map(json.loads, printed.splitlines())) == replies, text
    compare_proof(["".join(words) for words in lines], replies, problems)


# The client, the daemon and a helper take turns, and waking each on another core can take ten
# times as long as the work.
os.sched_setaffinity(0, [max(os.sched_getaffinity(0))])

with daemon("body", "names", helper=SAMPLE_HELPER):
    assert run(MANUSCRIPT, "𠮷田《よしだ》さん\nありがとう\n") == (
        0,
        '<span class="names"><ruby>𠮷田<rt>よしだ</rt></ruby>さん\n</span>'
        '<span class="body">ありがとう\n</span>',
        "",
    )

    rng = random.Random(1)
    for _ in range(100):
        words = rng.sample(list(WORDS), rng.randint(1, 8))
        lines = [rng.choices(words, k=rng.randrange(7)) + ["\n"] for _ in range(rng.randrange(12))]
        compare(lines + [[rng.choice(words)]] * rng.randrange(2))

    assert run(PROOF, "𩸽を焼く\nありがとう\n") == (
        0,
        '<span class="body">〓を焼く\n</span><span class="body">ありがとう\n</span>',
        '1:1: can\'t set "𩸽": no helper has U+29E3D\n',
    )

    # These have no bad notation, and ruby that finds its own base, so most have a proof.
    words = ["山", "あ", "葛", "｜｜", "｜《", "》", "é", "𩸽", "葛\U000e0101", "𩸽\U000e0100"]
    words += ["山《や𠀋》", "𩸽《ほっけ》", "｜葛《くず》", "｜あ𩸽《é》", "。𠮷。"]
    for _ in range(100):
        lines = ["".join(rng.choices(words, k=rng.randrange(9))) + "\n" for _ in range(5)]
        replies = [ask({"op": "set", "text": line}) for line in lines]
        compare_proof(lines, replies, run(MANUSCRIPT, "".join(lines))[2])

    # Lines carry on after one that's too long, whose characters aren't counted.
    text = "山\n" + "あ" * 400_000 + "𠀋\n𩸽"
    problems = f'2:1: {TOO_LONG}\n3:1: can\'t set "𩸽": no helper has U+29E3D\n'
    assert run(CHECK, text) == (1, problems + 'missing "𩸽" U+29E3D: 1, on line 3\n', "")
    assert run(MANUSCRIPT, text) == (1, "", problems)
    assert run(PROOF, text) == (1, "", problems + "no proof: line 2\n")
    assert json.loads(run(CHECK + ["--json"], text)[1].splitlines()[1]) == {
        "type": "error", "code": "too_long", "message": TOO_LONG, "line": 2
    }

    # The commands agree on the longest line, with what JSON adds to it.
    tabs = "\t" * 1000
    longest = tabs + " " * (MAX_REQUEST - len(encode({"op": "set", "text": tabs + "\n"})))
    assert run(CHECK, longest + "\n") == (0, "", "")
    assert run(MANUSCRIPT, longest + "\n") == (0, f'<span class="body">{longest}\n</span>', "")
    assert run(CHECK, longest + " \n") == (1, f"1:1: {TOO_LONG}\n", "")
    assert run(MANUSCRIPT, longest + " \n") == (1, "", f"1:1: {TOO_LONG}\n")

    # A mark is a byte shorter than 𩸽, and a byte longer than é. Other ruby costs nothing more.
    rubies = "山《やま》" * 1000
    rest = rubies + " " * (MAX_REQUEST - len(encode({"op": "set", "text": "𩸽の" + rubies})))
    html = rest.replace("山《やま》", "<ruby>山<rt>やま</rt></ruby>")
    assert run(PROOF, "𩸽の" + rest)[:2] == (0, f'<span class="body">〓の{html}</span>')
    assert run(PROOF, "𩸽の" + rest + " ") == (1, "", f"1:1: {TOO_LONG}\nno proof: line 1\n")
    assert run(PROOF, "éの" + rest + "  ") == (
        1,
        "",
        f'1:1: can\'t set "é": no helper has U+00E9\n1: with marks: {TOO_LONG}\nno proof: line 1\n',
    )

    assert run(PROOF, "𩸽あ" * 149_000)[:2] == (0, f'<span class="body">{"〓あ" * 149_000}</span>')
    assert run(CHECK, "𩸽あ" * 149_000)[1].endswith(
        '1:297999: can\'t set "𩸽": no helper has U+29E3D\nmissing "𩸽" U+29E3D: 149000, on line 1\n'
    )

    book = "｜吾輩《わがはい》は猫である。\n" * 100_000
    html = '<span class="body"><ruby>吾輩<rt>わがはい</rt></ruby>は猫である。\n</span>' * 100_000
    assert run(CHECK, book) == (0, "", "")
    assert run(MANUSCRIPT, book) == (0, html, "")

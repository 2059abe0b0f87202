#!/usr/bin/env python3
"""Random passages from many clients, against a model of the rules, and then the largest ones."""
import itertools, random
from concurrent.futures import ThreadPoolExecutor
from harness import MAX_REQUEST, announce, ask, daemon, encode, helpers_for, typeset

# Each word must never be divided, and takes a helper that has all of these.
WORDS = {
    "あ": {"3042"},
    "い": {"3044"},
    "葛": {"845B"},
    "葛\U000e0100": {"845B E0100"},
    "。": {"3002", "vertical_forms"},
    "｜葛《あ》": {"845B", "3042", "ruby"},
    "｜葛\U000e0100𠮷《い》": {"845B E0100", "20BB7", "3044", "ruby"},
    "｜｜": {"FF5C", "vertical_forms"},
    "\n": set(),
}
# The helper's output for the words that have notation.
DRAWN = {"｜葛《あ》": "(葛:あ)", "｜葛\U000e0100𠮷《い》": "(葛\U000e0100𠮷:い)", "｜｜": "｜"}
KINDS = {
    "characters": ["3042", "3044", "845B", "3002", "20BB7", "FF5C"],
    "variants": ["845B E0100"],
    "features": ["vertical_forms", "ruby"],
}


def turns(route):
    return len(list(itertools.groupby(helper for helper in route if helper)))


def labels(needs):
    return sorted(
        need if need in KINDS["features"] else "U+" + need.replace(" ", " U+") for need in needs
    )


def check_place(place, before, words, has):
    wanted = set().union(*(WORDS[word] for word in words))
    assert place["at"] == len("".join(before).encode()), place
    assert sorted(place["missing"]) == labels(wanted.difference(*has.values())), (place, has)
    lacks = {name: sorted(lacking) for name, lacking in place["lacks"].items()}
    assert lacks == {name: labels(wanted - has[name]) for name in has}, (place, has)


def check(words, has):
    able = [[name for name in has if WORDS[word] <= has[name]] or [None] for word in words]
    reply = typeset("".join(words))
    bare = [{key: piece[key] for key in piece if key != "output"} for piece in reply["pieces"]]
    assert ask({"op": "check", "text": "".join(words)}) == {
        "type": "check", "pieces": bare, "unsupported": reply["unsupported"], "unavailable": {}
    }

    route = []
    places = iter(reply["unsupported"])
    for piece in reply["pieces"]:
        rest, first = piece["text"], len(route)
        while rest:
            word = words[len(route)]
            assert rest.startswith(word) and piece.get("helper") in able[len(route)], (reply, has)
            rest = rest[len(word):]
            route.append(piece.get("helper"))

        own = words[first:len(route)]
        if "helper" in piece:
            assert piece["output"] == "".join(DRAWN.get(word, word) for word in own), reply
        else:
            assert "output" not in piece, reply
            check_place(next(places), words[:first], own, has)

    assert turns(route) == min(map(turns, itertools.product(*able))), (reply, has)
    assert len(reply["pieces"]) == len(list(itertools.groupby(route))), (reply, has)
    left_out = [piece["text"] for piece in reply["pieces"] if "helper" not in piece]
    assert [place["text"] for place in reply["unsupported"]] == left_out
    assert ("output" in reply) == (not left_out)
    assert left_out or reply["output"] == "".join(DRAWN.get(word, word) for word in words), reply
    assert reply["unavailable"] == {}, reply


rng = random.Random(1)
for _ in range(12):
    has = {}
    for name in "abc":
        drawn = {kind: [one for one in KINDS[kind] if rng.random() < 0.65] for kind in KINDS}
        announce(name, **drawn)
        has[name] = set(sum(drawn.values(), []))

    passages = [rng.choices(list(WORDS), k=rng.randrange(9)) for _ in range(150)]
    with daemon(*has), ThreadPoolExecutor(16) as clients:
        list(clients.map(lambda words: check(words, has), passages))

announce("body", characters=["20", "3000-30FF", "4E00-9FFF"], features=["ruby", "vertical_forms"])
announce("names", characters=["20BB7"])
with daemon("body", "names"):
    room = MAX_REQUEST - len(encode({"op": "set", "text": ""}))
    assert helpers_for(" " * room) == ["body"]
    assert ask({"op": "check", "text": " " * room})["type"] == "check"
    for op, excess in itertools.product(["set", "check"], [1, 2, 3]):
        assert ask({"op": op, "text": " " * (room + excess)})["code"] == "too_long"

    sentence = "｜吾輩《わがはい》は猫である。名前はまだ無い。𠮷𩸽"
    count = room // len(sentence.encode())
    assert helpers_for(sentence * count) == ["body", "names", None] * count

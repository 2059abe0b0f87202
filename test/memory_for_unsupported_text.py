#!/usr/bin/env python3
"""Replies that are large because they list much unsupported text, under a memory limit."""
from concurrent.futures import ThreadPoolExecutor
from harness import announce, daemon, helpers_for


def helpers(count, name_size=9):
    names = [str(number).rjust(name_size, "m") for number in range(count)]
    for name in names:
        announce(name, characters=["20", "4E00-9FFF"])
    return names


# Clients that would need too much memory together take turns, whatever makes their replies large.
for count, name_size, word, times in [
    (16, 9, "(", 15_000),
    (48, 2, "𩸽", 6_000),
    (8, 200, "(", 12_000),
    (16, 9, "｜𩸽あいうえお《ほっけ》", 5_000),
]:
    names = helpers(count, name_size)
    with daemon(*names, memory="256M"), ThreadPoolExecutor(4) as clients:
        for route in clients.map(helpers_for, [f"{word} " * times] * 4):
            assert route == [None, names[0]] * times

# A passage that fits isn't refused because a worse one of its size wouldn't.
for names in helpers(1), helpers(16):
    with daemon(*names, memory="256M"):
        assert helpers_for("山川" * 170_000) == names[:1]

#!/usr/bin/env python3
"""Large passages under a memory limit, as in a container."""
import os
from concurrent.futures import ThreadPoolExecutor
from harness import announce, daemon, helpers_for

os.environ["STET_MEMORY"] = "256M"


def helpers(count):
    names = [f"mincho-{number}" for number in range(count)]
    for name in names:
        announce(name, characters=["20", "4E00-9FFF"])
    return names


# Clients that would need too much memory together take turns.
with daemon(*helpers(16)), ThreadPoolExecutor(4) as clients:
    for route in clients.map(helpers_for, ["( " * 15_000] * 4):
        assert route == [None, "mincho-0"] * 15_000

# A passage that fits isn't refused because a worse one of its size wouldn't.
with daemon(*helpers(2)):
    assert helpers_for("山川" * 170_000) == ["mincho-0"]

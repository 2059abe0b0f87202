#!/usr/bin/env python3
"""More large requests than the daemon has memory to keep waiting. Each still gets a reply."""
from concurrent.futures import ThreadPoolExecutor
from harness import SET, announce, daemon, run

PASSAGE = "山" * 300_000


def is_set(passage):
    """Whether it was set. If it wasn't, the client has to be told that the daemon is busy."""
    code, output, errors = run(SET, passage)
    if code == 0:
        assert output == passage
    else:
        assert code == 3 and errors.startswith("whocanset: the daemon is too busy"), (code, errors)
    return code == 0


announce("body", characters=["5C71"])
with daemon("body", memory="128M"), ThreadPoolExecutor(200) as clients:
    assert is_set(PASSAGE)
    list(clients.map(is_set, [PASSAGE] * 200))
    assert is_set(PASSAGE)

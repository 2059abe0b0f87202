#!/usr/bin/env python3
"""More large requests than the daemon has memory to keep waiting. Each still gets a reply."""
import os, socket, subprocess
from concurrent.futures import ThreadPoolExecutor
from harness import PROGRAM, announce, daemon, encode

os.environ["STET_MEMORY"] = "128M"
passage = ("山" * 300_000).encode()


def run_set(at):
    done = subprocess.run([PROGRAM, "set", "--socket", at], input=passage, capture_output=True)
    if done.returncode == 0:
        assert done.stdout == passage
    else:
        assert done.stderr.startswith(b"whocanset: the daemon is too busy"), done.stderr.decode()
    return done.returncode


announce("body", characters=["5C71"])
with daemon("body"), ThreadPoolExecutor(200) as clients:
    assert run_set("set.sock") == 0
    assert set(clients.map(run_set, ["set.sock"] * 200)) <= {0, 3}
    assert run_set("set.sock") == 0

# Such a reply may come, and the connection close, while the client is still sending.
with socket.socket(socket.AF_UNIX) as listener, ThreadPoolExecutor(1) as client:
    listener.bind("busy.sock")
    listener.listen()
    exit_code = client.submit(run_set, "busy.sock")
    with listener.accept()[0] as connection:
        reply = {"type": "error", "code": "busy", "message": "the daemon is too busy"}
        connection.sendall(encode(reply) + b"\n")
    assert exit_code.result() == 3

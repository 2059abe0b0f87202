#!/usr/bin/env python3
"""Real processes, signals and sockets."""
import json, os, signal, socket, stat
from harness import MANUSCRIPT, MAX_REQUEST, announce, daemon, encode, helpers_for, run, sent
from harness import status, typeset, wait_until


def pids(name):
    return [int(pid) for pid in open(name + ".pids").read().split()]


def are_gone(pids):
    return not any(os.path.exists(f"/proc/{pid}/cwd") for pid in pids)


os.umask(0o077)
announce("body", characters=["3041-3096", "4E00-9FFF"])
announce("names", characters=["20BB7"])

with daemon("body", "names") as process:
    assert stat.S_IMODE(os.stat("set.sock").st_mode) == 0o700

    # Helpers stay warm between passages.
    first = pids("names")
    assert helpers_for("𠮷田") == helpers_for("𠮷川") == ["names", "body"]
    assert pids("names") == first

    # One that's killed is restarted without being asked for, and its old coverage is forgotten.
    announce("names", characters=["29E3D", "FA11"])
    os.kill(first[0], signal.SIGKILL)
    wait_until(lambda: status()[1].get("coverage", {}).get("characters") == 2)
    assert are_gone(first)
    assert helpers_for("𠮷田𩸽") == [None, "body", "names"]

    # A client that has closed its sending side still gets its reply.
    with sent(encode({"op": "set", "text": "山"})) as connection:
        connection.shutdown(socket.SHUT_WR)
        assert json.loads(connection.makefile("rb").read())["output"] == "山"

    # The connection carries on after a bad request, unless it's too long.
    for excess, answers in (0, ["bad_request", "status"]), (1, ["too_long"]), (2, ["too_long"]):
        with sent(b"x" * (MAX_REQUEST + excess), encode({"op": "status"})) as connection:
            connection.shutdown(socket.SHUT_WR)
            replies = map(json.loads, connection.makefile("rb"))
            assert [reply.get("code", reply["type"]) for reply in replies] == answers

    # Nothing outlives a daemon that's killed.
    process.kill()
    wait_until(lambda: are_gone(pids("body") + pids("names")))

# The next daemon takes over the socket that was left behind.
announce("normalizing", characters=["FA19"])
announce("names", characters=["FA19", "20BB7"])
with daemon("--timeout", "5s", "normalizing", "names") as process:
    # NFC turns this old form of 神 into the usual one.
    reply = typeset("\ufa19")
    assert reply["output"] == "\ufa19" and reply["pieces"][0]["helper"] == "names"
    assert reply["unavailable"] == {"normalizing": "changed the text"}

    # A frozen helper is replaced, even when the piece is too large for its pipe.
    frozen = pids("names")
    os.kill(frozen[0], signal.SIGSTOP)
    assert helpers_for("𠮷" * 100_000) == ["names"]
    assert are_gone(frozen)

    process.terminate()
    assert process.wait(30) == 0
    assert are_gone(pids("normalizing") + pids("names"))

# A helper that ends between a passage's pieces is passed over, and not restarted for ever.
announce("brief", characters=["4E00-9FFF"])
with daemon("brief", "names"):
    assert list(typeset("山" * 300_000 + "𠮷川")["unavailable"]) == ["brief"]

# A reply that's over the limit for a helper's line spoils only its own passage.
announce("flooding", characters=["4E00-9FFF"])
with daemon("flooding"):
    code, output, errors = run(MANUSCRIPT, "毒\n山\n山\n")
    unavailable, problem = errors.splitlines()
    assert (code, output) == (1, "")
    assert unavailable.startswith("flooding was unavailable: failed: "), unavailable
    assert problem == '1:1: can\'t set "毒\\n": no helper is available', problem

#!/usr/bin/env python3
"""What the clients do with `busy`, from a fake daemon that sends it at just the right moment."""
import json, os, socket
from concurrent.futures import ThreadPoolExecutor
from harness import CHECK, MANUSCRIPT, PROOF, SET, encode, run

BUSY = {"type": "error", "code": "busy", "message": "the daemon is too busy"}


def run_against(serve, command, text):
    """Runs a client, whose one connection is served by that function and then closed."""
    with socket.socket(socket.AF_UNIX) as listener, ThreadPoolExecutor(1) as client:
        listener.bind("set.sock")
        listener.listen()
        listener.settimeout(120)
        result = client.submit(run, command, text)
        with listener.accept()[0] as connection:
            serve(connection)
    os.remove("set.sock")
    return result.result()


def be_busy_at_once(connection):
    connection.sendall(encode(BUSY) + b"\n")


def be_busy_at_line_2(connection):
    place = {"at": 0, "text": "𩸽", "missing": ["U+29E3D"], "lacks": {"body": ["U+29E3D"]}}
    for request in map(json.loads, connection.makefile("rb")):
        if request["op"] == "status":
            reply = {"type": "status", "helpers": [{"name": "body", "state": "ready"}]}
        elif request["text"] == "𩸽\n":
            reply = {"type": request["op"], "pieces": [], "unavailable": {}, "unsupported": [place]}
        else:
            reply = BUSY
        connection.sendall(encode(reply) + b"\n")


def a_client_that_is_still_sending_reads_its_refusal():
    refused = 3, "", "whocanset: the daemon is too busy\n"
    assert run_against(be_busy_at_once, SET, "山" * 300_000) == refused


def a_manuscript_ends_at_the_refused_line_with_its_problems_so_far():
    text = "𩸽\n山\n川\n"
    problem = '1:1: can\'t set "𩸽": no helper has U+29E3D\n'
    message = "whocanset: line 2: the daemon is too busy\n"
    assert run_against(be_busy_at_line_2, CHECK, text) == (3, problem, message)
    for command in MANUSCRIPT, PROOF:
        assert run_against(be_busy_at_line_2, command, text) == (3, "", problem + message)


a_client_that_is_still_sending_reads_its_refusal()
a_manuscript_ends_at_the_refused_line_with_its_problems_so_far()

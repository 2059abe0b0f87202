"""What the scripts share: a real daemon, and two ways to ask it, by a command or on its socket."""
import contextlib, json, os, socket, subprocess, sys, time

PROGRAM = os.environ["PROGRAM"]
MAX_REQUEST = 1 << 20
SET, CHECK = ["set"], ["check"]
MANUSCRIPT, PROOF = ["set", "--manuscript"], ["set", "--manuscript", "--proof"]

# A helper that shares no code with the daemon. It announces NAME.json, and leaves a child of its
# own behind, as a wrapper script might. If its name says so, it normalizes text, answers 毒
# with 65 MiB, or ends as soon as it has replied.
HELPER = f"""#!{sys.executable}
import json, os, subprocess, sys, unicodedata
name = sys.argv[1]
child = subprocess.Popen(["sleep", "300"], stdout=subprocess.DEVNULL if name == "brief" else None)
with open(name + ".pids", "w") as pids:
    pids.write("%d %d" % (os.getpid(), child.pid))
print(open(name + ".json").read(), flush=True)
for line in sys.stdin.buffer:
    line = line.decode()
    request = json.loads(unicodedata.normalize("NFC", line) if name == "normalizing" else line)
    request["output"] = "".join(
        "(%(text)s:%(ruby)s)" % span if "ruby" in span else span["text"]
        for span in request["spans"]
    )
    if name == "flooding" and "毒" in request["output"]:
        request["output"] = "x" * (65 << 20)
    print(json.dumps(request), flush=True)
    if name == "brief":
        os.close(1)
        os._exit(0)
"""


def announce(name, **announcement):
    with open(name + ".json", "w") as file:
        json.dump(announcement, file)


def wait_until(condition):
    deadline = time.monotonic() + 30
    while not condition():
        assert time.monotonic() < deadline, "it never happened"
        time.sleep(0.02)


def write_program(name, source):
    with open(name, "w") as file:
        file.write(source)
    os.chmod(name, 0o755)


@contextlib.contextmanager
def daemon(*arguments, helper="./helper", memory=None):
    """Runs a daemon whose helpers are all ready. `memory` is its limit, which no client shares."""
    write_program("helper", HELPER)
    environment = {**os.environ, "STET_MEMORY": memory} if memory else None
    command = [PROGRAM, "serve", "--socket", "set.sock", "--run", helper, *arguments]
    with subprocess.Popen(command, stdout=subprocess.PIPE, env=environment) as process:
        try:
            assert process.stdout.readline().startswith(b"listening")
            wait_until(lambda: all(helper["state"] == "ready" for helper in status()))
            yield process
        finally:
            process.kill()


def run(command, text):
    """Runs a client on the text, and returns its exit code, standard output and standard error."""
    arguments = [PROGRAM, *command, "--socket", "set.sock"]
    done = subprocess.run(arguments, input=text.encode(), capture_output=True, timeout=300)
    return done.returncode, done.stdout.decode(), done.stderr.decode()


def encode(request):
    return json.dumps(request, ensure_ascii=False, separators=(",", ":")).encode()


@contextlib.contextmanager
def sent(*lines):
    """A new connection, on which those lines have been sent."""
    with socket.socket(socket.AF_UNIX) as connection:
        connection.connect("set.sock")
        connection.settimeout(120)
        connection.sendall(b"\n".join(lines) + b"\n")
        yield connection


def reply_on(connection):
    return json.loads(connection.makefile("rb").readline())


def ask(request):
    with sent(encode(request)) as connection:
        return reply_on(connection)


def status():
    return ask({"op": "status"})["helpers"]


def typeset(text):
    reply = ask({"op": "set", "text": text})
    assert reply["type"] == "set", reply
    assert "".join(piece["text"] for piece in reply["pieces"]) == text
    return reply


def helpers_for(text):
    return [piece.get("helper") for piece in typeset(text)["pieces"]]

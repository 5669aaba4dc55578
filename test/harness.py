"""What the scripts share: starting the built server, and asking its support desk."""
import base64
import contextlib
import json
import os
import subprocess
import tempfile
import urllib.request

PROGRAM = os.environ["PROGRAM"]
PORT = int(os.environ["PORT"])
TOKEN = "a-token-for-these-scripts"


def publish(name, contents):
    os.makedirs(os.path.dirname(f"files/{name}"), exist_ok=True)
    with open("draft", "wb") as file:
        file.write(contents)
    os.utime("draft", (0, 0))  # A file that has just changed isn't offered.
    os.rename("draft", f"files/{name}")


@contextlib.contextmanager
def server(files):
    """Serves `files`, a dict of names and contents, and checks that the server stops cleanly."""
    os.makedirs("files", exist_ok=True)
    for name, contents in files.items():
        publish(name, contents)
    address = f"127.0.0.1:{PORT}"
    with open("server.log", "w") as log:
        process = subprocess.Popen(
            [PROGRAM, "serve", "--listen", address, "--root", "files", "--desk", address],
            env={**os.environ, "DESK_TOKENS": f"desk:{TOKEN}"}, stdout=subprocess.PIPE, stderr=log)
    try:
        assert process.stdout.readline().startswith(b"serving files")
        assert process.stdout.readline().startswith(b"ready")
        yield process
        process.terminate()
        assert process.wait(15) == 0
    finally:
        process.kill()


def start_fetch(name, port, out, *options):
    return subprocess.Popen([PROGRAM, "fetch", name, "--from", f"127.0.0.1:{port}", "--out", out, *options],
                            stdout=subprocess.DEVNULL)


def call(*arguments):
    """Runs `fetch` or `sync` to its end, with no line in the way. Returns the finished process."""
    return subprocess.run([PROGRAM, *arguments, "--from", f"127.0.0.1:{PORT}"],
                          capture_output=True, text=True, timeout=60)


def start_sync(folder, port, into):
    """Its output goes to a file, so that it never waits for a reader. `finish` returns it."""
    output = tempfile.TemporaryFile(dir=".")
    run = subprocess.Popen([PROGRAM, "sync", folder, "--from", f"127.0.0.1:{port}", "--into", into],
                           stdout=output, stderr=subprocess.STDOUT)
    run.output = output
    return run


def finish(run):
    """Returns a run's exit code and its last line, but for the indented trace that a development build adds."""
    try:
        code = run.wait(180)
    finally:
        run.kill()
    run.output.seek(0)
    return code, [line for line in run.output.read().decode().splitlines() if not line.startswith("  ")][-1]


def tree(folder):
    """The contents of all the files under a folder, including hidden ones."""
    return {os.path.relpath(f"{at}/{name}", folder): read(f"{at}/{name}")
            for at, _, names in os.walk(folder) for name in names}


def ask_desk(path):
    credentials = base64.b64encode(f"desk:{TOKEN}".encode()).decode()
    request = urllib.request.Request(f"http://127.0.0.1:{PORT}{path}",
                                     headers={"Authorization": f"Basic {credentials}"})
    with urllib.request.build_opener(urllib.request.ProxyHandler({})).open(request, timeout=20) as reply:
        return reply.read()


def groups():
    return json.loads(ask_desk("/groups.json"))["groups"]


def read(path):
    with open(path, "rb") as file:
        return file.read()

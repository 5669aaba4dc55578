"""What the scripts share: starting the built server, and asking its support desk."""
import base64
import contextlib
import json
import os
import subprocess
import urllib.request

PROGRAM = os.environ["PROGRAM"]
PORT = int(os.environ["PORT"])
TOKEN = "a-token-for-these-scripts"


@contextlib.contextmanager
def server(files):
    """Serves `files`, a dict of names and contents, and checks that the server stops cleanly."""
    os.makedirs("files", exist_ok=True)
    for name, contents in files.items():
        with open(f"files/{name}", "wb") as file:
            file.write(contents)
        os.utime(f"files/{name}", (0, 0))  # A file that has just changed isn't offered.
    address = f"127.0.0.1:{PORT}"
    with open("server.log", "w") as log:
        process = subprocess.Popen(
            [PROGRAM, "serve", "--listen", address, "--root", "files", "--desk", address],
            env={**os.environ, "DESK_TOKENS": f"desk:{TOKEN}"}, stdout=subprocess.PIPE, stderr=log)
    try:
        assert process.stdout.readline().startswith(b"serving files")
        assert process.stdout.readline().startswith(b"ready")
        yield process
        process.terminate()
        assert process.wait(15) == 0
    finally:
        process.kill()


def start_fetch(name, port, out):
    return subprocess.Popen([PROGRAM, "fetch", name, "--from", f"127.0.0.1:{port}", "--out", out],
                            stdout=subprocess.DEVNULL)


def ask_desk(path):
    credentials = base64.b64encode(f"desk:{TOKEN}".encode()).decode()
    request = urllib.request.Request(f"http://127.0.0.1:{PORT}{path}",
                                     headers={"Authorization": f"Basic {credentials}"})
    with urllib.request.build_opener(urllib.request.ProxyHandler({})).open(request, timeout=20) as reply:
        return reply.read()


def groups():
    return json.loads(ask_desk("/groups.json"))["groups"]


def read(path):
    with open(path, "rb") as file:
        return file.read()

"""Real callers that are started, timed and checked against one server."""
import contextlib
import os
import shutil
import time

import harness


class Caller:
    """A `fetch` or a `sync`. `ended` is the second when it was seen to end, with the right bytes."""

    def __init__(self, process, has_right_bytes):
        self.process, self.has_right_bytes, self.ended = process, has_right_bytes, None


class Scene:
    """`files` are those that are served. Its times are in seconds, and count from when it was made."""

    def __init__(self, files):
        self.files, self.started, self.callers, self.copies = files, time.monotonic(), [], 0

    def now(self):
        return time.monotonic() - self.started

    def fetch(self, name, line, *options):
        out = self.new_copy()
        process = harness.start_fetch(name, line.port, out, *options)
        self.callers.append(Caller(process, lambda: harness.read(out) == self.files[name]))
        return self.callers[-1]

    def sync(self, folder, line):
        into, prefix = self.new_copy(), f"{folder}/"
        expected = {name[len(prefix):]: each for name, each in self.files.items() if name.startswith(prefix)}
        process = harness.start_sync(folder, line.port, into)
        self.callers.append(Caller(process, lambda: harness.tree(into) == expected))
        return self.callers[-1]

    def new_copy(self):
        self.copies += 1
        return f"copies/{self.copies}"

    def kill(self, caller):
        self.callers.remove(caller)
        caller.process.kill()
        caller.process.wait()

    def pass_time(self, seconds):
        """Each caller that has ended must have succeeded."""
        time.sleep(seconds)
        for caller in self.callers:
            if not caller.ended and caller.process.poll() is not None:
                caller.ended = self.now()
                assert caller.process.returncode == 0 and caller.has_right_bytes()

    def run_until(self, second):
        """Returns early if there are callers, and all of them have ended."""
        while self.now() < second and not (self.callers and all(caller.ended for caller in self.callers)):
            self.pass_time(0.01)

    def wait_for(self, condition):
        """Returns the second when it was found to hold."""
        while not condition():
            assert self.now() < 180
            self.pass_time(0.1)
        return self.now()

    def wait_for_end(self, callers):
        return self.wait_for(lambda: all(caller.ended for caller in callers))


def shop_groups(lines):
    """For each group that the desk shows, the address of each member and the position of its line."""
    line_of = {address: at for at, line in enumerate(lines) for address in list(line.carried)}
    return [{member["who"]["address"]: line_of.get(member["who"]["address"]) for member in group["members"]}
            for group in harness.groups()]


@contextlib.contextmanager
def new_scene(files):
    """Serves `files` for as long as the scene lasts. Callers that are left at its end are killed."""
    os.makedirs("copies")
    with harness.server(files):
        scene = Scene(files)
        try:
            yield scene
        finally:
            for caller in list(scene.callers):
                scene.kill(caller)
            shutil.rmtree("copies")

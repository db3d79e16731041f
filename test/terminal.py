#!/usr/bin/env python3
# Types at the built program, $PROGRAM, through a real terminal, whose limits a fake one lacks.
import json, os, pty, select, time


class Session:
    def __init__(self, name):
        self.file, self.shown = f"{name}.json", b""
        self.pid, self.terminal = pty.fork()
        if self.pid == 0:
            os.execv(os.environ["PROGRAM"], ["kitten", self.file])
        os.set_blocking(self.terminal, False)
        self.type("", until="as Ctrl-D does")

    # Types as fast as the terminal allows, and then waits for some text, or for the session to end.
    def type(self, text, until=None):
        keys, start, deadline = text.encode(), len(self.shown), time.monotonic() + 120
        while keys or not until or until.encode() not in self.shown[start:]:
            assert time.monotonic() < deadline, f"he stopped after {self.shown[-300:]}"
            can_read, can_write, _ = select.select([self.terminal], [self.terminal] * bool(keys), [], 1)
            if can_write:
                keys = keys[os.write(self.terminal, keys):]
            if can_read and not self.read():
                assert not until, f"he left after {self.shown[-300:]}"
                return os.waitstatus_to_exitcode(os.waitpid(self.pid, 0)[1])

    def read(self):
        try:
            more = os.read(self.terminal, 65536)
        except OSError:  # This is how Linux says that the terminal has closed.
            return False
        self.shown += more
        return bool(more)

    def manuscripts(self):
        pages = [work["printings"][0]["page"] for work in json.load(open(self.file))["works"]]
        return ["".join(note["source"] for note in page["footnotes"]) for page in pages]


def expect_published(name, lines):
    session = Session(name)
    assert session.type("".join(line + "\r" for line in lines) + "/quit\r") == 0
    published = session.manuscripts()
    assert published == lines, f"{name}: typed {[*map(len, lines)]}, got {[*map(len, published)]}"


# A kitten lies on a key for three minutes, and then finishes the line.
expect_published("nap", ["the cat sleep" + "s" * 5400 + " on me"])

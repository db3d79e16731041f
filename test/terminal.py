#!/usr/bin/env python3
# Types at the built program, $PROGRAM, through a real terminal, whose limits a fake one lacks.
import fcntl, json, os, random, select, signal, subprocess, termios, time

PROGRAM = os.environ["PROGRAM"]


class Terminal:
    def __init__(self):
        self.shown = b""
        self.terminal, self.device = os.openpty()
        os.set_blocking(self.terminal, False)

    def start(self, command, output=None):
        self.process = subprocess.Popen(
            command, stdin=self.device, stdout=output or self.device, stderr=self.device,
            env={**os.environ, "PS1": "ready> ", "ENV": ""}, start_new_session=True,
            preexec_fn=lambda: fcntl.ioctl(0, termios.TIOCSCTTY, 0))
        os.close(self.device)

    # Types as fast as the terminal allows, and then waits for some text, or for the session to end.
    def type(self, text, until=None):
        keys, start, deadline = text.encode(), len(self.shown), time.monotonic() + 120
        while keys or not until or until.encode() not in self.shown[start:]:
            assert time.monotonic() < deadline, f"he stopped after {self.shown[-300:]}"
            can_read, can_write, _ = select.select([self.terminal], [self.terminal] * bool(keys), [], 1)
            if can_write:
                keys = keys[os.write(self.terminal, keys):]
            if can_read and not self.read():
                assert not until, f"he left after {self.shown[-300:]}"
                return self.process.wait()

    def read(self):
        try:
            more = os.read(self.terminal, 65536)
        except OSError:  # This is how Linux says that the terminal has closed.
            return False
        self.shown += more
        return bool(more)

    def is_in_normal_mode(self):
        return bool(termios.tcgetattr(self.terminal)[3] & termios.ICANON)


# The output goes to the "screen", or through "tee" to both the screen and a log.
class Session(Terminal):
    def __init__(self, name, output="screen"):
        super().__init__()
        self.file, self.log = f"{name}-{output}.json", f"{name}-{output}.log"
        if output == "screen":
            self.start([PROGRAM, self.file])
        else:
            tee = subprocess.Popen(["tee", self.log], stdin=subprocess.PIPE, stdout=self.device)
            with tee.stdin as pipe:
                self.start([PROGRAM, self.file], pipe)
        self.type("", until="as Ctrl-D does")

    def manuscripts(self):
        pages = [work["printings"][0]["page"] for work in json.load(open(self.file))["works"]]
        return ["".join(note["source"] for note in page["footnotes"]) for page in pages]


def expect_published(name, lines, output="screen"):
    session = Session(name, output)
    assert session.type("".join(line + "\r" for line in lines) + "/quit\r") == 0
    published = session.manuscripts()
    assert published == lines, f"{name}: typed {[*map(len, lines)]}, got {[*map(len, published)]}"


# The usual keys edit a line. It's shown as it's typed, and so is its poem, each row at the margin.
session = Session("editing")
session.type("dog\x15hot mice \x17milx\x7fk", until="k")
session.type("\r", until="Liberties")
assert session.type("\x04") == 0 and session.manuscripts() == ["hot milk"]
assert session.shown.count(b"\n") == session.shown.count(b"\r\n") and session.is_in_normal_mode()

# Ctrl-C and other signals end the session, and the unfinished line isn't published.
for kind in [signal.SIGINT, signal.SIGTERM]:
    session = Session(kind.name)
    session.type("milk\rham", until="Liberties")
    if kind == signal.SIGTERM:
        session.process.send_signal(kind)
    assert session.type("\x03" if kind == signal.SIGINT else "") == -kind
    assert session.manuscripts() == ["milk"] and session.is_in_normal_mode()

# Ctrl-Z gives the terminal back to the shell, and after `fg` the line is still there.
shell = Terminal()
shell.start(["/bin/sh", "-i"])
shell.type("", until="ready> ")
shell.type('"$PROGRAM" suspended.json\r', until="as Ctrl-D does")
shell.type("the cat sl\x1a", until="ready> ")
shell.type("echo $((6 * 7))\r", until="42")
shell.type("fg\r", until="the cat sl")
shell.type("eeps\r", until="Liberties")
shell.type("/original 1\r", until="‹the cat sleeps›")
shell.type("/quit\r", until="ready> ")
assert shell.type("exit\r") == 0

# A kitten lies on a key for three minutes, and then finishes the line.
for output in ["screen", "tee"]:
    expect_published("nap", ["the cat sleep" + "s" * 5400 + " on me"], output)

# Whatever their lengths, lines arrive whole, even those that are typed while he's still thinking.
keys = [chr(code) for code in range(32, 127)] + [*"\té£猫🐈"]
for seed in range(3):
    draw = random.Random(seed)
    sizes = [draw.randrange(1, limit) for limit in [100, 2000, 8000, 12000]]
    draw.shuffle(sizes)
    expect_published(f"seed{seed}", ["k" + "".join(draw.choices(keys, k=size)) for size in sizes])

#!/usr/bin/env python3
# Types at the built program, $PROGRAM, through a real terminal, whose limits a fake one lacks.
import fcntl, functools, json, os, pathlib, random, select, signal, subprocess, tempfile, termios, time

PROGRAM = os.environ["PROGRAM"]
END_OF_GREETING = "as Ctrl-D does"

# His output goes to the screen, through tee to both the screen and a log, or just to a log file.
OUTPUTS = ["screen", "tee", "file"]


class Terminal:
    def __init__(self):
        self.shown = b""
        self.terminal, self.device = os.openpty()
        os.set_blocking(self.terminal, False)

        # The user has a setting of their own, which going back to the defaults would lose.
        modes = termios.tcgetattr(self.terminal)
        modes[6][termios.VKILL] = b"\x18"
        termios.tcsetattr(self.terminal, termios.TCSANOW, modes)
        self.first_modes = termios.tcgetattr(self.terminal)

    # If it isn't the controlling terminal, as after `su -c`, the program can't open /dev/tty.
    def start(self, command, output=None, is_controlling=True):
        self.process = subprocess.Popen(
            command, stdin=self.device, stdout=output or self.device, stderr=self.device,
            env={**os.environ, "PS1": "ready> ", "ENV": ""}, start_new_session=True,
            preexec_fn=lambda: is_controlling and fcntl.ioctl(0, termios.TIOCSCTTY, 0))
        os.close(self.device)

    # Types as fast as the terminal allows, and then waits for some text in `watched`, which is the
    # screen unless it's given, or for the session to end.
    def type(self, text, until=None, watched=None):
        watched = watched or (lambda: self.shown)
        keys, start, deadline = text.encode(), len(watched()), time.monotonic() + 120
        start = start if keys else 0
        while keys or not until or until.encode() not in watched()[start:]:
            assert time.monotonic() < deadline, f"he stopped after {self.shown[-300:]}"
            can_read, can_write, _ = select.select([self.terminal], [self.terminal] * bool(keys), [], 0.05)
            if can_write:
                keys = keys[os.write(self.terminal, keys):]
            if can_read and not self.read():
                assert not until, f"he left after {self.shown[-300:]}"
                return self.process.wait()

    def read(self):
        try:
            more = os.read(self.terminal, 65536)
        except OSError:  # This is how Linux says that the terminal has closed.
            return False
        self.shown += more
        return bool(more)

    def expect_tidy(self):
        assert self.shown.count(b"\n") == self.shown.count(b"\r\n"), f"off the margin: {self.shown[-600:]}"
        assert termios.tcgetattr(self.terminal) == self.first_modes, "the terminal's modes have changed"


class Session(Terminal):
    def __init__(self, name, output, is_controlling=True):
        super().__init__()
        self.name, self.output = f"{name}-{output}", output
        self.file, self.log = f"{self.name}.json", pathlib.Path(f"{self.name}.log")
        if output == "screen":
            self.start([PROGRAM, self.file], None, is_controlling)
        else:
            with self.open_log() as log:
                self.start([PROGRAM, self.file], log, is_controlling)
        self.type("", until=END_OF_GREETING, watched=self.printed)

    def open_log(self):
        if self.output == "file":
            return self.log.open("wb")
        return subprocess.Popen(["tee", self.log], stdin=subprocess.PIPE, stdout=self.device).stdin

    def printed(self):
        return self.log.read_bytes() if self.output == "file" else self.shown

    def manuscripts(self):
        pages = [work["printings"][0]["page"] for work in json.load(open(self.file))["works"]]
        return ["".join(note["source"] for note in page["footnotes"]) for page in pages]

    # He published just these lines, and a log has just what he'd say to them with no terminal.
    def expect_published(self, lines):
        published = self.manuscripts()
        assert published == lines, f"{self.name}: typed {[*map(len, lines)]}, got {[*map(len, published)]}"
        self.expect_tidy()
        if self.output != "screen":
            answers = answers_to("\n".join(["/help", *lines]))
            assert self.log.read_bytes() == b"THE KITTEN'S COLLECTED WORKS\n\n" + answers, self.name


@functools.cache
def answers_to(piped):
    return subprocess.check_output([PROGRAM], input=piped.encode(), cwd=tempfile.mkdtemp(dir="."))


def expect_whole(session, lines):
    assert session.type("".join(line + "\r" for line in lines) + "/quit\r") == 0
    session.expect_published(lines)


# Whatever their lengths, lines arrive whole, even those that are typed while he's still thinking.
keys = [chr(code) for code in range(32, 127)] + [*"\té£猫🐈"]
for seed, output in enumerate(["screen", "screen", *OUTPUTS]):
    draw = random.Random(seed)
    sizes = [draw.randrange(1, limit) for limit in [100, 2000, 8000, 12000]]
    draw.shuffle(sizes)
    expect_whole(Session(f"seed{seed}", output), ["k" + "".join(draw.choices(keys, k=size)) for size in sizes])

for output in OUTPUTS:
    # A kitten lies on a key for three minutes, and then finishes the line.
    for is_controlling in [True, False]:
        session = Session(f"nap-{is_controlling}", output, is_controlling)
        expect_whole(session, ["the cat sleep" + "s" * 5400 + " on me"])
        assert b"s" * 5400 + b" on me\r\n" in session.shown

    # The usual keys edit a line, and it's shown as it's typed. Other control keys are part of it.
    session = Session("editing", output)
    session.type("dog\x15hot mice \x17milx\x7fk\x13\x16", until="k^S^V")
    assert session.shown.replace(b"\b \b", b"<").endswith(b"dog<<<hot mice <<<<<milx<k^S^V")
    session.type("\r", until="Liberties", watched=session.printed)
    assert session.type("\x04") == 0
    session.expect_published(["hot milk\x13\x16"])

    # Ctrl-C and other signals end the session, and the unfinished line isn't published.
    for kind in [signal.SIGINT, signal.SIGTERM]:
        session = Session(kind.name, output)
        session.type("milk\rham", until="Liberties", watched=session.printed)
        if kind == signal.SIGTERM:
            session.process.send_signal(kind)
        assert session.type("\x03" if kind == signal.SIGINT else "") == -kind
        session.expect_published(["milk"])

# Ctrl-Z gives the terminal back to the shell, and after `fg` the line is still there.
for number, pipeline in enumerate(["", "| tee suspended.log", "</dev/tty | cat"]):
    shell = Terminal()
    shell.start(["/bin/sh", "-i"])
    shell.type("", until="ready> ")
    shell.type(f'"$PROGRAM" suspended{number}.json {pipeline}\r', until=END_OF_GREETING)
    shell.type("the cat sl\x1a", until="ready> ")
    shell.type("echo $((6 * 7))\r", until="42")
    shell.type("fg\r", until="the cat sl")
    shell.type("eeps\r", until="Liberties")
    shell.type("/original 1\r", until="‹the cat sleeps›")
    shell.type("/original" + " " * 5400 + "1\r", until="‹the cat sleeps›")
    shell.type("/quit\r", until="ready> ")

    # A suspended session can be killed, without being brought back first.
    shell.type(f'"$PROGRAM" suspended{number}.json {pipeline}\r', until=END_OF_GREETING)
    shell.type("\x1a", until="ready> ")
    shell.type('kill %1; bg; wait %1; echo "status $?"\r', until=f"status {128 + signal.SIGTERM}")
    assert shell.type("exit\r") == 0
    shell.expect_tidy()

# He leaves quietly once nobody is reading.
terminal = Terminal()
reader = subprocess.Popen(["head", "-1"], stdin=subprocess.PIPE, stdout=subprocess.DEVNULL)
with reader.stdin as pipe:
    terminal.start([PROGRAM, "unread.json"], pipe)
reader.wait()
assert terminal.type("/works\rmilk\r") == -signal.SIGPIPE and b"kitten:" not in terminal.shown
terminal.expect_tidy()

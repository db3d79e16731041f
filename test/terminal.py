#!/usr/bin/env python3
# Types at the built program, $PROGRAM, through a real terminal, whose limits a fake one lacks.
import functools, pathlib, random, signal, subprocess, tempfile
from typist import END_OF_GREETING, PIPELINES, PROGRAM, Job, Terminal, manuscripts

# His output goes to the screen, through tee to both the screen and a log, or just to a log file.
OUTPUTS = ["screen", "tee", "file"]


class Session(Terminal):
    def __init__(self, name, output, is_controlling=True):
        super().__init__()
        self.name, self.output = f"{name}-{output}", output
        self.file, self.log = f"{self.name}.json", pathlib.Path(f"{self.name}.log")
        if output == "screen":
            self.start([PROGRAM, self.file], None, is_controlling)
        else:
            with self.open_log() as log:
                self.start([PROGRAM, self.file], log, is_controlling)
        self.type("", until=END_OF_GREETING, watched=self.printed)

    def open_log(self):
        if self.output == "file":
            return self.log.open("wb")
        return subprocess.Popen(["tee", self.log], stdin=subprocess.PIPE, stdout=self.device).stdin

    def printed(self):
        return self.log.read_bytes() if self.output == "file" else self.shown

    # He published just these lines, and a log has just what he'd say to them with no terminal.
    def expect_published(self, lines):
        published = manuscripts(self.file)
        assert published == lines, f"{self.name}: typed {[*map(len, lines)]}, got {[*map(len, published)]}"
        self.expect_tidy()
        if self.output != "screen":
            answers = answers_to("\n".join(["/help", *lines]))
            assert self.log.read_bytes() == b"THE KITTEN'S COLLECTED WORKS\n\n" + answers, self.name


@functools.cache
def answers_to(piped):
    return subprocess.check_output([PROGRAM], input=piped.encode(), cwd=tempfile.mkdtemp(dir="."))


def expect_whole(session, lines):
    assert session.type("".join(line + "\r" for line in lines) + "/quit\r") == 0
    session.expect_published(lines)


# Whatever their lengths, lines arrive whole, even those that are typed while he's still thinking.
keys = [chr(code) for code in range(32, 127)] + [*"\té£猫🐈"]
for seed, output in enumerate(["screen", "screen", *OUTPUTS]):
    draw = random.Random(seed)
    sizes = [draw.randrange(1, limit) for limit in [100, 2000, 8000, 12000]]
    draw.shuffle(sizes)
    expect_whole(Session(f"seed{seed}", output), ["k" + "".join(draw.choices(keys, k=size)) for size in sizes])

for output in OUTPUTS:
    # A kitten lies on a key for three minutes, and then finishes the line.
    for is_controlling in [True, False]:
        session = Session(f"nap-{is_controlling}", output, is_controlling)
        expect_whole(session, ["the cat sleep" + "s" * 5400 + " on me"])
        assert b"s" * 5400 + b" on me\r\n" in session.shown

    # The usual keys edit a line, and it's shown as it's typed. Other control keys are part of it.
    session = Session("editing", output)
    session.type("dog\x15hot mice \x17milx\x7fk\x13\x16", until="k^S^V")
    assert session.shown.replace(b"\b \b", b"<").endswith(b"dog<<<hot mice <<<<<milx<k^S^V")
    session.type("\r", until="Liberties", watched=session.printed)
    assert session.type("\x04") == 0
    session.expect_published(["hot milk\x13\x16"])

    # Ctrl-C and other signals end the session, and the unfinished line isn't published.
    for kind in [signal.SIGINT, signal.SIGTERM]:
        session = Session(kind.name, output)
        session.type("milk\rham", until="Liberties", watched=session.printed)
        if kind == signal.SIGTERM:
            session.process.send_signal(kind)
        assert session.type("\x03" if kind == signal.SIGINT else "") == -kind
        session.expect_published(["milk"])

# Ctrl-Z gives the terminal back to the shell, and after `fg` the line is still there.
for number, pipeline in enumerate(["", "| tee suspended.log", "</dev/tty | cat"]):
    shell = Terminal()
    shell.start(["/bin/sh", "-i"])
    shell.type("", until="ready> ")
    shell.type(f'"$PROGRAM" suspended{number}.json {pipeline}\r', until=END_OF_GREETING)
    shell.type("the cat sl\x1a", until="ready> ")
    shell.type("echo $((6 * 7))\r", until="42")
    shell.type("fg\r", until="the cat sl")
    shell.type("eeps\r", until="Liberties")
    shell.type("/original 1\r", until="‹the cat sleeps›")
    shell.type("/original" + " " * 5400 + "1\r", until="‹the cat sleeps›")
    shell.type("/quit\r", until="ready> ")

    # A suspended session can be killed, without being brought back first.
    shell.type(f'"$PROGRAM" suspended{number}.json {pipeline}\r', until=END_OF_GREETING)
    shell.type("\x1a", until="ready> ")
    shell.type('kill %1; bg; wait %1; echo "status $?"\r', until=f"status {128 + signal.SIGTERM}")
    assert shell.type("exit\r") == 0
    shell.expect_tidy()

# Backspace takes back a byte that isn't UTF-8, such as Latin-1's £, and leaves the key before it.
for pipeline in PIPELINES:
    job = Job("latin1", pipeline)
    job.begin()
    job.type(b"milk\xa3\xa3\x7f\x7f\r" + "milké".encode() + b"\xa3\x7f\x7f\r/quit\r", until="ready> ")
    job.finish(["milk", "milk"])

# He leaves quietly once nobody is reading.
terminal = Terminal()
reader = subprocess.Popen(["head", "-1"], stdin=subprocess.PIPE, stdout=subprocess.DEVNULL)
with reader.stdin as pipe:
    terminal.start([PROGRAM, "unread.json"], pipe)
reader.wait()
assert terminal.type("/works\rmilk\r") == -signal.SIGPIPE and b"kitten:" not in terminal.shown
terminal.expect_tidy()

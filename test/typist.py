# Helpers for the scripts that type at the built program, $PROGRAM, through a real terminal.
import fcntl, functools, json, os, pathlib, select, signal, subprocess, tempfile, termios, time

PROGRAM = os.path.abspath(os.environ["PROGRAM"])
END_OF_GREETING = "as Ctrl-D does"

# Each case of a scenario has a folder to itself, so these names do for all of them.
WORKS, LOG = "works.json", pathlib.Path("session.log")

# Where his output goes, as it's written in a shell. A job is only watched on the screen.
SCREEN, TEE, FILE = "", f"| tee {LOG}", f"> {LOG}"
ON_SCREEN = [SCREEN, TEE]
OUTPUTS = [*ON_SCREEN, FILE]

# A kitten lies on a key for three minutes, and then finishes the line. It's too long for a terminal to edit.
LONG_LINE = "the cat sleep" + "s" * 5400 + " on me"


class Terminal:
    def __init__(self):
        self.shown = b""
        self.terminal, self.device = os.openpty()
        self.device_name = os.ttyname(self.device)
        os.set_blocking(self.terminal, False)

        # The user has a setting of their own, which going back to the defaults would lose.
        modes = termios.tcgetattr(self.terminal)
        modes[6][termios.VKILL] = b"\x18"
        termios.tcsetattr(self.terminal, termios.TCSANOW, modes)
        self.first_modes = termios.tcgetattr(self.terminal)

    # If it isn't the controlling terminal, as after `su -c`, the program can't open /dev/tty.
    def start(self, command, output=None, is_controlling=True):
        self.process = subprocess.Popen(
            command, stdin=self.device, stdout=output or self.device, stderr=self.device,
            env={**os.environ, "PROGRAM": PROGRAM, "PS1": "ready> ", "ENV": ""}, start_new_session=True,
            preexec_fn=lambda: is_controlling and fcntl.ioctl(0, termios.TIOCSCTTY, 0))
        os.close(self.device)

    # Types as fast as the terminal allows, and then waits for some text in `watched`, which is the
    # screen unless it's given, or for the session to end.
    def type(self, text, until=None, watched=None):
        watched = watched or (lambda: self.shown)
        keys = text if isinstance(text, bytes) else text.encode()
        start, deadline = len(watched()), time.monotonic() + 120
        start = start if keys else 0
        while keys or not until or until.encode() not in watched()[start:]:
            assert time.monotonic() < deadline, f"he stopped after {self.shown[-300:]}"
            can_read, can_write, _ = select.select([self.terminal], [self.terminal] * bool(keys), [], 0.05)
            if can_write:
                keys = keys[os.write(self.terminal, keys):]
            if can_read and not self.read():
                assert not until, f"he left after {self.shown[-300:]}"
                return self.process.wait()

    def read(self):
        try:
            more = os.read(self.terminal, 65536)
        except OSError:  # This is how Linux says that the terminal has closed.
            return False
        self.shown += more
        return bool(more)

    def type_nothing_until(self, text):
        start = len(self.shown)
        self.type("", until=text, watched=lambda: self.shown[start:])

    # Types keys that he won't show yet. Any that he left in the terminal would go to the shell.
    def type_ahead(self, text):
        os.write(self.terminal, text.encode())
        device = os.open(self.device_name, os.O_RDONLY | os.O_NOCTTY)
        wait_for("he didn't read my keys", lambda: not select.select([device], [], [], 0)[0])
        os.close(device)

    def expect_tidy(self):
        assert self.shown.count(b"\n") == self.shown.count(b"\r\n"), f"off the margin: {self.shown[-600:]}"
        assert termios.tcgetattr(self.terminal) == self.first_modes, "the terminal's modes have changed"

    def expect_published(self, lines):
        pages = [work["printings"][0]["page"] for work in json.load(open(WORKS))["works"]]
        published = ["".join(note["source"] for note in page["footnotes"]) for page in pages]
        assert published == lines, f"typed {[*map(len, lines)]}, got {[*map(len, published)]}"
        self.expect_tidy()


def wait_for(complaint, condition):
    deadline = time.monotonic() + 30
    while not condition():
        assert time.monotonic() < deadline, complaint
        time.sleep(0.01)


# A session that has the terminal to itself, with no shell to tidy up after it.
class Session(Terminal):
    def __init__(self, output, is_controlling=True):
        super().__init__()
        self.output = output
        if output == SCREEN:
            self.start([PROGRAM, WORKS], None, is_controlling)
        else:
            with self.open_log() as log:
                self.start([PROGRAM, WORKS], log, is_controlling)
        self.type("", until=END_OF_GREETING, watched=self.printed)

    def open_log(self):
        if self.output == FILE:
            return LOG.open("wb")
        return subprocess.Popen(["tee", LOG], stdin=subprocess.PIPE, stdout=self.device).stdin

    def printed(self):
        return LOG.read_bytes() if self.output == FILE else self.shown

    # A log also has to have just what he'd say to these lines with no terminal.
    def expect_published(self, lines):
        super().expect_published(lines)
        if self.output != SCREEN:
            answers = answers_to("\n".join(["/help", *lines]))
            assert LOG.read_bytes() == b"THE KITTEN'S COLLECTED WORKS\n\n" + answers


@functools.cache
def answers_to(piped):
    return subprocess.check_output([PROGRAM], input=piped.encode(), cwd=tempfile.mkdtemp(dir="."))


# Runs sessions as jobs of /bin/sh, which may leave the terminal as it is when a job stops.
class Shell(Terminal):
    command = ["/bin/sh", "-i"]

    def __init__(self, output):
        super().__init__()
        self.output = output
        self.start(self.command)
        self.type("", until="ready> ")

    def begin(self):
        self.type(f'"$PROGRAM" {WORKS} {self.output}\r', until=END_OF_GREETING)
        self.group, self.his_modes = os.tcgetpgrp(self.terminal), termios.tcgetattr(self.terminal)

    def stop(self, kind):
        os.killpg(self.group, kind)
        self.type_nothing_until("ready> ")

    # Kills the stopped job without bringing it back, and leaves. Each command ends with the key `enter`.
    def kill_and_leave(self, enter):
        self.type(f'kill %1; bg; wait %1; echo "status $?"{enter}', until=f"status {128 + signal.SIGTERM}")
        assert self.type(f"exit{enter}") == 0


# Runs them as jobs of bash, which takes the terminal back whenever a job stops.
class Bash(Shell):
    command = ["env", "TERM=dumb", "HISTFILE=", "bash", "--norc", "-i"]

    def resume(self):
        self.type("fg\r", until=WORKS)
        wait_for("he didn't take the terminal back", lambda: termios.tcgetattr(self.terminal) == self.his_modes)

    # Lets a stopped job go on in the background, until it stops again for want of the terminal.
    def run_in_background(self):
        self.type('bg; wait %+; echo "status $?"\r', until=f"status {128 + signal.SIGTTOU}")

    # Leaves bash, and expects that just these lines were published.
    def finish(self, lines):
        assert self.type("exit 0\r") == 0
        self.expect_published(lines)

# Helpers for the scripts that type at the built program, $PROGRAM, through a real terminal.
import fcntl, json, os, select, signal, subprocess, termios, time

PROGRAM = os.environ["PROGRAM"]
END_OF_GREETING = "as Ctrl-D does"


class Terminal:
    def __init__(self):
        self.shown = b""
        self.terminal, self.device = os.openpty()
        self.device_name = os.ttyname(self.device)
        os.set_blocking(self.terminal, False)

        # The user has a setting of their own, which going back to the defaults would lose.
        modes = termios.tcgetattr(self.terminal)
        modes[6][termios.VKILL] = b"\x18"
        termios.tcsetattr(self.terminal, termios.TCSANOW, modes)
        self.first_modes = termios.tcgetattr(self.terminal)

    # If it isn't the controlling terminal, as after `su -c`, the program can't open /dev/tty.
    def start(self, command, output=None, is_controlling=True):
        self.process = subprocess.Popen(
            command, stdin=self.device, stdout=output or self.device, stderr=self.device,
            env={**os.environ, "PS1": "ready> ", "ENV": ""}, start_new_session=True,
            preexec_fn=lambda: is_controlling and fcntl.ioctl(0, termios.TIOCSCTTY, 0))
        os.close(self.device)

    # Types as fast as the terminal allows, and then waits for some text in `watched`, which is the
    # screen unless it's given, or for the session to end.
    def type(self, text, until=None, watched=None):
        watched = watched or (lambda: self.shown)
        keys = text if isinstance(text, bytes) else text.encode()
        start, deadline = len(watched()), time.monotonic() + 120
        start = start if keys else 0
        while keys or not until or until.encode() not in watched()[start:]:
            assert time.monotonic() < deadline, f"he stopped after {self.shown[-300:]}"
            can_read, can_write, _ = select.select([self.terminal], [self.terminal] * bool(keys), [], 0.05)
            if can_write:
                keys = keys[os.write(self.terminal, keys):]
            if can_read and not self.read():
                assert not until, f"he left after {self.shown[-300:]}"
                return self.process.wait()

    def read(self):
        try:
            more = os.read(self.terminal, 65536)
        except OSError:  # This is how Linux says that the terminal has closed.
            return False
        self.shown += more
        return bool(more)

    def type_nothing_until(self, text):
        start = len(self.shown)
        self.type("", until=text, watched=lambda: self.shown[start:])

    # Types keys that he won't show yet. Any that he left in the terminal would go to the shell.
    def type_ahead(self, text):
        os.write(self.terminal, text.encode())
        device = os.open(self.device_name, os.O_RDONLY | os.O_NOCTTY)
        wait_for("he didn't read my keys", lambda: not select.select([device], [], [], 0)[0])
        os.close(device)

    def expect_tidy(self):
        assert self.shown.count(b"\n") == self.shown.count(b"\r\n"), f"off the margin: {self.shown[-600:]}"
        assert termios.tcgetattr(self.terminal) == self.first_modes, "the terminal's modes have changed"


def wait_for(complaint, condition):
    deadline = time.monotonic() + 30
    while not condition():
        assert time.monotonic() < deadline, complaint
        time.sleep(0.01)


def manuscripts(file):
    pages = [work["printings"][0]["page"] for work in json.load(open(file))["works"]]
    return ["".join(note["source"] for note in page["footnotes"]) for page in pages]


# A session that's run as a job of bash, which takes the terminal back whenever the job stops.
class Job(Terminal):
    def __init__(self, name, pipeline):
        super().__init__()
        self.name = name + ("-tee" if pipeline else "")
        self.file, self.log = f"{self.name}.json", f"{self.name}.log"
        self.command = f'"$PROGRAM" {self.file} {pipeline.format(log=self.log)}'
        self.start(["env", "TERM=dumb", "HISTFILE=", "bash", "--norc", "-i"])
        self.type("", until="ready> ")

    def begin(self):
        self.type(self.command + "\r", until=END_OF_GREETING)
        self.group, self.his_modes = os.tcgetpgrp(self.terminal), termios.tcgetattr(self.terminal)

    def stop(self, kind):
        os.killpg(self.group, kind)
        self.type_nothing_until("ready> ")

    def resume(self):
        self.type("fg\r", until=self.file)
        wait_for("he didn't take the terminal back", lambda: termios.tcgetattr(self.terminal) == self.his_modes)

    # Lets a stopped job go on in the background, until it stops again for want of the terminal.
    def run_in_background(self):
        self.type('bg; wait %+; echo "status $?"\r', until=f"status {128 + signal.SIGTTOU}")

    # Leaves bash, and expects that just these lines were published.
    def finish(self, lines):
        assert self.type("exit 0\r") == 0
        published = manuscripts(self.file)
        assert published == lines, f"{self.name}: typed {[*map(len, lines)]}, got {[*map(len, published)]}"
        self.expect_tidy()


PIPELINES = ["", "| tee {log}"]

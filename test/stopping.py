#!/usr/bin/env python3
# Stops a session of the built program in each way that a job can be stopped, and resumes it.
import os, pathlib, random, signal
from itertools import product
from scenarios import run_scenarios, scenario
from typist import LONG_LINE, ON_SCREEN, SCREEN, WORKS, Bash, Shell, wait_for

STOPS = [signal.SIGTSTP, signal.SIGSTOP]
NAP = "k" + "asdfjkl;" * 2500 + "<end>"


def interrupt(bash, way, has_background):
    if way == "Ctrl-Z":
        bash.type("\x1a", until="ready> ")
    else:
        bash.stop(way)
    if has_background:
        bash.run_in_background()
    bash.resume()


# After a stop from outside, the line is still there, and a long one arrives whole and is shown once.
@scenario(product(ON_SCREEN, STOPS))
def long_line_after_stop(output, kind):
    bash = Bash(output)
    bash.begin()
    for _ in range(2):
        start = len(bash.shown)
        bash.type("mi", until="mi")
        bash.stop(kind)
        bash.resume()
        bash.type("lk\r", until="Liberties")
        bash.type(LONG_LINE + "\r", until="Liberties")
        assert b"\nmilk\r\n" in bash.shown[start:], bash.shown[start:][:300]
        assert bash.shown[start:].count(b"the cat sleepsss") == 1
    bash.type("/quit\r", until="ready> ")
    bash.finish(["milk", LONG_LINE] * 2)


# Wherever a stop falls and however he's resumed, the manuscript has every key that I left in it.
@scenario(enumerate(ON_SCREEN * 2))
def drawn_stops(seed, output):
    draw, bash, lines = random.Random(seed), Bash(output), []
    bash.begin()
    for _ in range(3):
        line = ""
        for part in range(3):
            interrupt(bash, draw.choice([*STOPS, "Ctrl-Z"]), draw.random() < 0.4)
            keys = "k" + "".join(draw.choices("asdf jkl;é\x13\x16", k=draw.choice([0, 5, 50, 4200]))) + f"<{part}>"
            bash.type(keys + "x\x7f", until=f"<{part}>x\b \b")
            line += keys
        bash.type("\r", until="Liberties")
        lines.append(line)
    bash.type("/quit\r", until="ready> ")
    bash.finish(lines)


# He keeps the keys that I type straight after `fg`, and shows them after the rest of the line.
@scenario(ON_SCREEN)
def keys_straight_after_fg(output):
    bash = Bash(output)
    bash.begin()
    bash.type("mi", until="mi")
    bash.stop(signal.SIGTSTP)
    bash.type("fg\rlk\r/quit\r", until="ready> ")
    assert b"milk\r\n" in bash.shown
    bash.finish(["milk"])


# He keeps the keys that I type while he's thinking, before the stop and after it.
@scenario(zip(ON_SCREEN, STOPS))
def keys_while_thinking(output, kind):
    bash = Bash(output)
    bash.begin()
    bash.type(NAP + "\r", until="<end>\r\n")
    bash.type_ahead("i say ")
    interrupt(bash, kind, has_background=False)
    assert not os.path.exists(WORKS), "he left the terminal alone until he had finished"
    bash.type(LONG_LINE + "\r/quit\r", until="ready> ")
    bash.finish([NAP, "i say " + LONG_LINE])


# He keeps the keys that I type while nobody is reading his answer.
@scenario()
def keys_while_reader_is_behind():
    os.mkfifo("gate")
    bash = Bash("| (sed '/Ctrl-D/q'; cat gate -)")
    bash.begin()
    bash.type(NAP[-5000:] + "\r", until="<end>\r\n")
    wait_for("he published nothing", lambda: os.path.exists(WORKS))
    interrupt(bash, signal.SIGSTOP, has_background=False)
    bash.type_ahead("milk\r")
    pathlib.Path("gate").write_text("")
    bash.type("/quit\r", until="ready> ")
    bash.finish([NAP[-5000:], "milk"])


# A session that's been stopped from outside can be killed, without being brought back first.
@scenario(product(ON_SCREEN, [False, True]))
def killed_under_bash(output, has_background):
    bash = Bash(output)
    bash.begin()
    bash.type("milk\r", until="Liberties")
    bash.stop(signal.SIGSTOP)
    if has_background:
        bash.run_in_background()
    bash.type("kill %1\r", until="ready> ")
    bash.type("while kill -0 %1; do sleep 0.1; done\r", until="Terminated")
    bash.finish(["milk"])


# It can also be killed under a shell that leaves the terminal raw, where only a line feed ends a command.
@scenario()
def killed_under_sh():
    shell = Shell(SCREEN)
    shell.begin()
    shell.stop(signal.SIGSTOP)
    shell.kill_and_leave(enter="\n")


run_scenarios()

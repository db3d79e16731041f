#!/usr/bin/env python3
# Types at the built program, $PROGRAM, through a real terminal, whose limits a fake one lacks.
import random, signal, subprocess
from itertools import product
from scenarios import run_scenarios, scenario
from typist import LONG_LINE, ON_SCREEN, OUTPUTS, PROGRAM, SCREEN, WORKS, Bash, Session, Shell, Terminal


def expect_whole(session, lines):
    assert session.type("".join(line + "\r" for line in lines) + "/quit\r") == 0
    session.expect_published(lines)


# Whatever their lengths, lines arrive whole, even those that are typed while he's still thinking.
@scenario(enumerate([SCREEN, SCREEN, *OUTPUTS]))
def drawn_lines(seed, output):
    keys = [chr(code) for code in range(32, 127)] + [*"\té£猫🐈"]
    draw = random.Random(seed)
    sizes = [draw.randrange(1, limit) for limit in [100, 2000, 8000, 12000]]
    draw.shuffle(sizes)
    expect_whole(Session(output), ["k" + "".join(draw.choices(keys, k=size)) for size in sizes])


# A long line arrives whole and is shown whole, whether or not it's his controlling terminal.
@scenario(product(OUTPUTS, [True, False]))
def long_line(output, is_controlling):
    session = Session(output, is_controlling)
    expect_whole(session, [LONG_LINE])
    assert f"{LONG_LINE}\r\n".encode() in session.shown


# The usual keys edit a line, and it's shown as it's typed. Other control keys are part of it.
@scenario(OUTPUTS)
def editing_keys(output):
    session = Session(output)
    session.type("dog\x15hot mice \x17milx\x7fk\x13\x16", until="k^S^V")
    assert session.shown.replace(b"\b \b", b"<").endswith(b"dog<<<hot mice <<<<<milx<k^S^V")
    session.type("\r", until="Liberties", watched=session.printed)
    assert session.type("\x04") == 0
    session.expect_published(["hot milk\x13\x16"])


# Backspace takes back a byte that isn't UTF-8, such as Latin-1's £, and leaves the key before it.
@scenario(ON_SCREEN)
def backspace_over_stray_byte(output):
    bash = Bash(output)
    bash.begin()
    bash.type(b"milk\xa3\xa3\x7f\x7f\r" + "milké".encode() + b"\xa3\x7f\x7f\r/quit\r", until="ready> ")
    bash.finish(["milk", "milk"])


# Ctrl-C and other signals end the session, and the unfinished line isn't published.
@scenario(product(OUTPUTS, [signal.SIGINT, signal.SIGTERM]))
def ended_by_signal(output, kind):
    session = Session(output)
    session.type("milk\rham", until="Liberties", watched=session.printed)
    if kind == signal.SIGTERM:
        session.process.send_signal(kind)
    assert session.type("\x03" if kind == signal.SIGINT else "") == -kind
    session.expect_published(["milk"])


# Ctrl-Z gives the terminal back to the shell, and after `fg` the line is still there.
@scenario([*ON_SCREEN, "</dev/tty | cat"])
def suspended_by_ctrl_z(output):
    shell = Shell(output)
    shell.begin()
    shell.type("the cat sl\x1a", until="ready> ")
    shell.type("echo $((6 * 7))\r", until="42")
    shell.type("fg\r", until="the cat sl")
    shell.type("eeps\r", until="Liberties")
    shell.type("/original 1\r", until="‹the cat sleeps›")
    shell.type("/original" + " " * 5400 + "1\r", until="‹the cat sleeps›")
    shell.type("/quit\r", until="ready> ")

    # A suspended session can be killed, without being brought back first.
    shell.begin()
    shell.type("\x1a", until="ready> ")
    shell.kill_and_leave(enter="\r")
    shell.expect_tidy()


# He leaves quietly once nobody is reading.
@scenario()
def closed_pipe():
    terminal = Terminal()
    reader = subprocess.Popen(["head", "-1"], stdin=subprocess.PIPE, stdout=subprocess.DEVNULL)
    with reader.stdin as pipe:
        terminal.start([PROGRAM, WORKS], pipe)
    reader.wait()
    assert terminal.type("/works\rmilk\r") == -signal.SIGPIPE and b"kitten:" not in terminal.shown
    terminal.expect_tidy()


run_scenarios()

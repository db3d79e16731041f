#!/usr/bin/env python3
# Keeps a session of the built program waiting, behind a batch that's been suspended.
import glob, pathlib, signal, time
from scenarios import run_scenarios, scenario
from typist import LOG, ON_SCREEN, SCREEN, TEE, WORKS, Bash, Session, wait_for

WAITING = "Another session has the collection. I am waiting.\r\n"
NOT_TAKEN = "That line was not taken.\r\n"
BATCH = ["asdfjkl;" * 2000, "jam"]


# Suspends the batch while it has the collection, and enters "milk" in a new session.
def begin_waiting(output):
    pathlib.Path("batch.txt").write_text("\n".join(BATCH))
    bash = Bash(output)
    bash.type(f'"$PROGRAM" {WORKS} < batch.txt > batch.log\r', until="batch.log\r\n")
    wait_for("the batch didn't take its turn", lambda: glob.glob(f".{WORKS}*"))
    bash.type("\x1a", until="ready> ")
    bash.begin()
    began = time.monotonic()
    bash.type("milk\r", until=WAITING)
    assert time.monotonic() - began >= 2
    return bash


def finish_batch(bash):
    bash.type('fg %1; echo "status $?"\r', until="status 0\r\nready> ")


def expect_quiet_log(output):
    log = LOG.read_text() if output == TEE else ""
    assert WAITING.strip() not in log and NOT_TAKEN.strip() not in log


# Ctrl-C or Ctrl-\ gets me back to the shell, and my line isn't published.
@scenario(zip(ON_SCREEN, ["\x03", "\x1c"]))
def ended_while_waiting(output, key):
    bash = begin_waiting(output)
    bash.type(key, until="ready> ")
    assert bash.shown.count((WAITING + NOT_TAKEN).encode()) == 1

    # Bash would tidy the terminal after him, so here he has one to himself.
    alone = Session(SCREEN)
    alone.type("milk\r", until=WAITING)
    assert alone.type(key) == -signal.SIGINT
    alone.expect_tidy()

    finish_batch(bash)
    bash.finish(BATCH)
    expect_quiet_log(output)


# Ctrl-Z gets me back to the shell, even after a stop from outside, and after `fg` he answers all that I typed.
@scenario(ON_SCREEN)
def suspended_while_waiting(output):
    bash = begin_waiting(output)
    bash.stop(signal.SIGSTOP)
    bash.resume()
    bash.type("ham\r\x1a", until="ready> ")
    finish_batch(bash)
    bash.type("fg %2\r", until="No. 4. Ode to Ham")
    bash.type("/quit\r", until="ready> ")
    bash.finish([*BATCH, "milk", "ham"])
    expect_quiet_log(output)


run_scenarios()

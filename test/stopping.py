#!/usr/bin/env python3
# Stops a session of the built program in each way that a job can be stopped, and resumes it.
import os, pathlib, random, signal
from typist import END_OF_GREETING, PIPELINES, Job, Terminal, wait_for

LONG_LINE = "the cat sleep" + "s" * 5400 + " on me"

# After a stop from outside, the line is still there, and a long one arrives whole and is shown once.
for pipeline in PIPELINES:
    for kind in [signal.SIGTSTP, signal.SIGSTOP]:
        job = Job(kind.name, pipeline)
        job.begin()
        for _ in range(2):
            start = len(job.shown)
            job.type("mi", until="mi")
            job.stop(kind)
            job.resume()
            job.type("lk\r", until="Liberties")
            job.type(LONG_LINE + "\r", until="Liberties")
            assert b"\nmilk\r\n" in job.shown[start:], job.shown[start:][:300]
            assert job.shown[start:].count(b"the cat sleepsss") == 1
        job.type("/quit\r", until="ready> ")
        job.finish(["milk", LONG_LINE] * 2)


def interrupt(job, way, has_background):
    if way == "Ctrl-Z":
        job.type("\x1a", until="ready> ")
    else:
        job.stop(way)
    if has_background:
        job.run_in_background()
    job.resume()


# Wherever a stop falls and however he's resumed, the manuscript has every key that I left in it.
for seed, pipeline in enumerate(PIPELINES * 2):
    draw, job, lines = random.Random(seed), Job(f"seed{seed}", pipeline), []
    job.begin()
    for _ in range(3):
        line = ""
        for part in range(3):
            interrupt(job, draw.choice([signal.SIGTSTP, signal.SIGSTOP, "Ctrl-Z"]), draw.random() < 0.4)
            keys = "k" + "".join(draw.choices("asdf jkl;é\x13\x16", k=draw.choice([0, 5, 50, 4200]))) + f"<{part}>"
            job.type(keys + "x\x7f", until=f"<{part}>x\b \b")
            line += keys
        job.type("\r", until="Liberties")
        lines.append(line)
    job.type("/quit\r", until="ready> ")
    job.finish(lines)

# That goes for the keys that I type straight after `fg`, which are shown after the rest of the line.
for pipeline in PIPELINES:
    job = Job("hasty", pipeline)
    job.begin()
    job.type("mi", until="mi")
    job.stop(signal.SIGTSTP)
    job.type("fg\rlk\r/quit\r", until="ready> ")
    assert b"milk\r\n" in job.shown
    job.finish(["milk"])

# It goes for those that I type while he's thinking, before the stop and after it.
NAP = "k" + "asdfjkl;" * 2500 + "<end>"
for pipeline, kind in zip(PIPELINES, [signal.SIGTSTP, signal.SIGSTOP]):
    job = Job("thinking", pipeline)
    job.begin()
    job.type(NAP + "\r", until="<end>\r\n")
    job.type_ahead("i say ")
    interrupt(job, kind, has_background=False)
    assert not os.path.exists(job.file), "he left the terminal alone until he had finished"
    job.type(LONG_LINE + "\r/quit\r", until="ready> ")
    job.finish([NAP, "i say " + LONG_LINE])

# It also goes for those that I type while nobody is reading his answer.
os.mkfifo("gate")
job = Job("unread", "| (sed '/Ctrl-D/q'; cat gate -)")
job.begin()
job.type(NAP[-5000:] + "\r", until="<end>\r\n")
wait_for("he published nothing", lambda: os.path.exists(job.file))
interrupt(job, signal.SIGSTOP, has_background=False)
job.type_ahead("milk\r")
pathlib.Path("gate").write_text("")
job.type("/quit\r", until="ready> ")
job.finish([NAP[-5000:], "milk"])

# A session that's been stopped from outside can be killed, without being brought back first.
for pipeline in PIPELINES:
    for has_background in [False, True]:
        job = Job(f"killed-{has_background}", pipeline)
        job.begin()
        job.type("milk\r", until="Liberties")
        job.stop(signal.SIGSTOP)
        if has_background:
            job.run_in_background()
        job.type("kill %1\r", until="ready> ")
        job.type("while kill -0 %1; do sleep 0.1; done\r", until="Terminated")
        job.finish(["milk"])

# So can one under a shell that leaves the terminal raw, where only a line feed ends a command.
shell = Terminal()
shell.start(["/bin/sh", "-i"])
shell.type('"$PROGRAM" raw.json\r', until=END_OF_GREETING)
os.killpg(os.tcgetpgrp(shell.terminal), signal.SIGSTOP)
shell.type_nothing_until("ready> ")
shell.type('kill %1; bg; wait %1; echo "status $?"\n', until=f"status {128 + signal.SIGTERM}")
assert shell.type("exit\n") == 0

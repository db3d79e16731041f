#!/usr/bin/env python3
# Keeps a session of the built program waiting, behind a batch that's been suspended.
import glob, pathlib, signal, time
from typist import END_OF_GREETING, PIPELINES, PROGRAM, Job, Terminal, wait_for

WAITING = "Another session has the collection. I am waiting.\r\n"
NOT_TAKEN = "That line was not taken.\r\n"
BATCH = ["asdfjkl;" * 2000, "jam"]
pathlib.Path("batch.txt").write_text("\n".join(BATCH))


# Suspends the batch while it has the collection, and enters "milk" in a new session.
def begin_waiting(name, pipeline):
    job = Job(name, pipeline)
    job.type(f'"$PROGRAM" {job.file} < batch.txt > batch.log\r', until="batch.log\r\n")
    wait_for("the batch didn't take its turn", lambda: glob.glob(f".{job.file}*"))
    job.type("\x1a", until="ready> ")
    job.begin()
    began = time.monotonic()
    job.type("milk\r", until=WAITING)
    assert time.monotonic() - began >= 2
    return job


def finish_batch(job):
    job.type('fg %1; echo "status $?"\r', until="status 0\r\nready> ")


def expect_quiet_log(job, pipeline):
    log = pathlib.Path(job.log).read_text() if pipeline else ""
    assert WAITING.strip() not in log and NOT_TAKEN.strip() not in log


for pipeline, key in zip(PIPELINES, ["\x03", "\x1c"]):
    # Ctrl-C or Ctrl-\ gets me back to the shell, and my line isn't published.
    job = begin_waiting("ended", pipeline)
    job.type(key, until="ready> ")
    assert job.shown.count((WAITING + NOT_TAKEN).encode()) == 1

    # Bash would tidy the terminal after him, so here he has one to himself.
    alone = Terminal()
    alone.start([PROGRAM, job.file])
    alone.type("", until=END_OF_GREETING)
    alone.type("milk\r", until=WAITING)
    assert alone.type(key) == -signal.SIGINT
    alone.expect_tidy()

    finish_batch(job)
    job.finish(BATCH)
    expect_quiet_log(job, pipeline)

    # Ctrl-Z does too, even after a stop from outside, and after `fg` he answers all that I typed.
    job = begin_waiting("suspended", pipeline)
    job.stop(signal.SIGSTOP)
    job.resume()
    job.type("ham\r\x1a", until="ready> ")
    finish_batch(job)
    job.type("fg %2\r", until="No. 4. Ode to Ham")
    job.type("/quit\r", until="ready> ")
    job.finish([*BATCH, "milk", "ham"])
    expect_quiet_log(job, pipeline)

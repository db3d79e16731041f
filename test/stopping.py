#!/usr/bin/env python3
# Stops a session of the built program in each way that a job can be stopped, and resumes it.
import signal
from typist import PIPELINES, Job

LONG_LINE = "the cat sleep" + "s" * 5400 + " on me"

# After a stop from outside, the line is still there, and a long one arrives whole and is shown once.
for pipeline in PIPELINES:
    for kind in [signal.SIGTSTP, signal.SIGSTOP]:
        job = Job(kind.name, pipeline)
        job.begin()
        for _ in range(2):
            start = len(job.shown)
            job.type("mi", until="mi")
            job.stop(kind)
            job.resume()
            job.type("lk\r", until="Liberties")
            job.type(LONG_LINE + "\r", until="Liberties")
            assert b"\nmilk\r\n" in job.shown[start:], job.shown[start:][:300]
            assert job.shown[start:].count(b"the cat sleepsss") == 1
        job.type("/quit\r", until="ready> ")
        job.finish(["milk", LONG_LINE] * 2)

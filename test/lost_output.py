#!/usr/bin/env python3
"""However help is asked for, and however it's lost, the program ends as it does when it loses an answer."""
import os
import re

from program import run

commands = re.findall(r"^  ([a-z]+) ", run("--help").stdout, re.M)
assert "solve" in commands
requests = [["--help"], ["-h"], ["help"], ["help", "help"], ["solve", "1,0,1", "5", "--help"]]
for command in commands:
    requests += [[command, "--help"], [command, "-h"], ["help", command], ["--help", command]]

for words in requests:
    done = run(*words)
    assert (done.returncode, done.stderr) == (0, "") and done.stdout.startswith("usage: qform "), words

reader, unread_pipe = os.pipe()
os.close(reader)
losses = [{"stdout": unread_pipe}, {"stdout": None, "preexec_fn": lambda: os.close(1)}]
if os.access("/dev/full", os.W_OK):
    losses.append({"stdout": os.open("/dev/full", os.O_WRONLY)})

for loss in losses:
    answer = run("reduce", "2,1,3", **loss)
    assert answer.returncode == 3 and "the output is incomplete" in answer.stderr
    for words in requests:
        done = run(*words, **loss)
        assert (done.returncode, done.stderr) == (3, answer.stderr), (words, done.returncode)

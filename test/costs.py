#!/usr/bin/env python3
"""Checks that very long numbers don't tie up the machine. Time is the processor's, so other load doesn't count."""
import os
import resource
import subprocess
import sys

sys.set_int_max_str_digits(0)

# x² + y² takes this value at 524,288 points.
SEVENTEEN_PRIMES = "5*13*17*29*37*41*53*61*73*89*97*101*109*113*137*149*157"


def run(*words, seconds=5):
    words = [",".join(map(str, word)) if isinstance(word, tuple) else str(word) for word in words]
    done = subprocess.run(
        [os.environ["PROGRAM"], *words],
        capture_output=True,
        text=True,
        preexec_fn=lambda: resource.setrlimit(resource.RLIMIT_CPU, (seconds, seconds)),
    )
    assert done.returncode >= 0, f"{[word[:40] for word in words]} was stopped, at a limit of {seconds} s"
    return done


def fibonacci_form(n):
    """F(n + 2), 2F(n + 1), F(n), which reduces to (1, 0, 1) for an odd n."""
    low, high = 0, 1
    for _ in range(n):
        low, high = high, low + high
    return (low + high, 2 * high, low)


def check_summary_of_fibonacci_form():
    form = fibonacci_form(14401)
    done = run("solve", form, SEVENTEEN_PRIMES, "--summary", seconds=10)
    counts = "394883480165686450553660820385: 524288 solutions, 524288 proper"
    assert (done.returncode, done.stdout) == (0, f"discriminant: -4\n{form} represents {counts}\n")


check_summary_of_fibonacci_form()

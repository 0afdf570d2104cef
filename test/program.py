"""Runs the built program, for every script."""
import os
import resource
import subprocess
import sys

sys.set_int_max_str_digits(0)


def spelled(word):
    """A tuple is a form or a change, and a dict is a product of primes, with their exponents."""
    if isinstance(word, tuple):
        return ",".join(map(str, word))
    if isinstance(word, dict):
        return "*".join(f"{p}^{e}" for p, e in word.items())
    return str(word)


def run(*words, cpu_seconds=None, **options):
    """The other options are those of subprocess.run. A run that's stopped by a signal fails the test."""
    words = list(map(spelled, words))
    if cpu_seconds is not None:
        options["preexec_fn"] = lambda: resource.setrlimit(resource.RLIMIT_CPU, (cpu_seconds, cpu_seconds))
    options.setdefault("stdout", subprocess.PIPE)
    done = subprocess.run([os.environ["PROGRAM"], *words], stderr=subprocess.PIPE, text=True, **options)
    assert done.returncode >= 0, f"{[word[:40] for word in words]} was stopped by signal {-done.returncode}"
    return done

#!/usr/bin/env python3
"""Runs `solve` on large inputs. Python checks each solution, and Dirichlet's formula says how many there are."""
import math
import random
import re

from dirichlet import MOST_DIVISORS, product, total_by_formula
from forms import discriminant, is_reduced, random_change, substituted, value
from program import run

random.seed(1)


def solve(*words):
    return run("solve", *words, timeout=60)


def checked_answer(done, n):
    """Reads an answer as a person would, checks every line, and returns each form's solutions."""
    assert done.returncode == 0, done.stderr
    opening, *blocks = re.split(r"^(?=\()", done.stdout, flags=re.M)
    d, answer = int(opening.split("discriminant: ")[1]), {}
    for block in blocks:
        heading, *lines = block.splitlines()
        form = tuple(map(int, heading[1 : heading.index(")")].split(", ")))
        points = [tuple(map(int, line[3 : line.index(")")].split(", "))) for line in lines]
        proper = [math.gcd(*point) == 1 for point in points]
        assert heading.endswith(f") represents {n}: {len(points)} solutions, {sum(proper)} proper")
        assert [line.endswith(") proper") for line in lines] == proper
        assert points and points == sorted(set(points), reverse=True)
        assert all(value(form, *point) == n for point in points)
        assert discriminant(form) == d and form not in answer
        answer[form] = points
    return answer


def check_proper(operand, n, plain):
    """With --proper, the answer is what a student would pick out of the plain one."""
    expected = []
    for line in plain.stdout.splitlines():
        if line.startswith("  "):
            if line.endswith(" proper"):
                expected.append(line.removesuffix(" proper"))
        else:
            expected.append(re.sub(r": \d+ solutions, (\d+) proper$", r": \1 proper solutions", line))
    done = solve(operand, n, "--proper")
    assert done.stdout.splitlines() == expected
    assert done.returncode == (0 if any(line.startswith("  ") for line in expected) else 1)


def check_discriminant(d, factors):
    done = solve(d, factors)
    answer = checked_answer(done, product(factors))
    check_proper(d, factors, done)
    assert all(is_reduced(form) and math.gcd(*form) == 1 for form in answer)
    assert list(answer) == sorted(answer, key=lambda form: (form[0], abs(form[1]), -form[1]))
    assert sum(map(len, answer.values())) == total_by_formula(d, factors)
    for form in random.sample(list(answer), min(len(answer), 2)):
        check_disguised(form, factors, answer[form])


def check_disguised(form, factors, points):
    """Twice an equivalent form takes twice the value, at the same points in its own variables."""
    p, q, r, s = change = random_change(96)
    other = tuple(2 * k for k in substituted(form, *change))
    doubled = {**factors, 2: factors.get(2, 0) + 1}
    if math.prod(e + 1 for e in doubled.values()) > 200_000 or product(doubled) >= 10**1000:
        other, doubled = tuple(k // 2 for k in other), factors
    done = solve(other, doubled)
    found = checked_answer(done, product(doubled))[other]
    check_proper(other, doubled, done)
    assert sorted(((p * x + q * y, r * x + s * y) for x, y in found), reverse=True) == points


def check_refused(done, limit):
    assert (done.returncode, done.stdout) == (2, "") and limit in done.stderr


def check_words():
    """N is below 2^64. Each of its primes splits, or else it shares a large square with D."""
    splitting = 8 * math.prod(MOST_DIVISORS)
    check_discriminant(1 - splitting, MOST_DIVISORS)
    check_discriminant(1 - splitting * 10**84, MOST_DIVISORS)
    check_discriminant(-(10**87 + 3) * 6**12, {2: 14, 3: 12})
    check_refused(solve(-(10**80 + 3) * 4_294_967_291**2, 4_294_967_291**2), "1,000,000")

    p = 4_294_967_291
    assert checked_answer(solve((1, 0, p * p), p * p), p * p) == {(1, 0, p * p): [(p, 0), (0, 1), (0, -1), (-p, 0)]}
    assert solve(-3 * 4**30, 2**61).returncode == 1  # There are 2^30 ways to take half of this value.


def check_limit_on_solutions():
    exactly = {3: 1, 5: 12, 7: 1, 23: 1, 29: 1, 41: 1}
    assert total_by_formula(-20 * 5**12, exactly) == 1_000_000
    check_discriminant(-20 * 5**12, exactly)

    # These have 2 * 500,001 and 6 * 166,668 solutions.
    check_refused(solve(-7 * 166_667**2 * 166_667 * 3, {2: 2, 166_667: 2}, "--summary"), "1,000,000")
    check_refused(solve((1, 1, 1), {7: 42, 13: 18, 19: 16, 31: 2, 37: 1, 43: 1}, "--summary"), "1,000,000")

    # Only 6 * 2^6 of those are proper, but the limit counts the rest too.
    check_refused(solve((1, 1, 1), {7: 42, 13: 18, 19: 16, 31: 2, 37: 1, 43: 1}, "--proper"), "1,000,000")


def check_long_numbers():
    check_discriminant(-7, {2: 3321})
    check_discriminant(-4, {5: 1430})
    check_discriminant(-3, {2**3217 - 1: 1, 7: 3, 2: 40})
    check_discriminant(1 - 24 * 10**5000, {2: 30, 3: 20})
    assert len(checked_answer(solve((1, 0, 4**1600), {2: 3300, 5: 1}), 2**3300 * 5)[1, 0, 4**1600]) == 8

    # This nearly fills the 128 KB that Linux allows an argument.
    longest = (1, 1, 2 * math.prod(MOST_DIVISORS) * 10**130_000)
    assert solve(longest, MOST_DIVISORS).returncode == 1

    # Each base needs the rho method. Its primes are 3 modulo 4, and their exponents are even.
    done = solve((1, 0, 1), "*".join([str(4_294_967_279 * 4_294_967_291)] * 50))
    assert len(checked_answer(done, (4_294_967_279 * 4_294_967_291) ** 50)[1, 0, 1]) == 4


check_words()
check_limit_on_solutions()
check_long_numbers()

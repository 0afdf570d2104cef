#!/usr/bin/env python3
"""Checks that very long numbers don't tie up the machine. Time is the processor's, so other load doesn't count."""
import math
import random
import re
import resource
from functools import partial

from dirichlet import MOST_DIVISORS, kronecker, product, total_by_formula
from forms import disguised, value
from program import run

random.seed(1)

# x² + y² takes this value at 524,288 points.
SEVENTEEN_PRIMES = "5*13*17*29*37*41*53*61*73*89*97*101*109*113*137*149*157"

run_quickly = partial(run, cpu_seconds=5)


def fibonacci_form(n):
    """F(n + 2), 2F(n + 1), F(n), which reduces to (1, 0, 1) for an odd n."""
    low, high = 0, 1
    for _ in range(n):
        low, high = high, low + high
    return (low + high, 2 * high, low)


def seconds_so_far():
    return sum(resource.getrusage(resource.RUSAGE_CHILDREN)[:2])


def rich_value(form):
    """A value that a form takes thousands of times: its a, times 13 primes that the principal form takes."""
    a, b, c = form
    if (k := math.gcd(a, b, c)) > 1:
        return f"{k}*" + rich_value((a // k, b // k, c // k))
    values = {x * x + b * x * y + a * c * y * y for x in range(40) for y in range(1, 8)}
    primes = [p for p in sorted(values) if p > 23 and all(p % d for d in range(2, p))]
    return "*".join(map(str, [a, *random.sample(primes, 13)]))


def check_summary_of_fibonacci_form():
    form = fibonacci_form(14401)
    done = run("solve", form, SEVENTEEN_PRIMES, "--summary", cpu_seconds=10)
    counts = "394883480165686450553660820385: 524288 solutions, 524288 proper"
    assert (done.returncode, done.stdout) == (0, f"discriminant: -4\n{form} represents {counts}\n")


def check_summaries():
    """A form's summary is its reduced form's, and costs about as much as that and the reduction."""
    for digits in [1000, 10_000, 43_000]:
        for options in [["--summary"], ["--summary", "--proper"]]:
            reduced = random.choice([(1, 0, 1), (1, 1, 1), (1, 1, 2), (2, 2, 3), (2, -1, 3), (6, 0, 6), (1, 0, 9)])
            n = rich_value(reduced)
            form, start = disguised(reduced, digits), seconds_so_far()
            run_quickly("reduce", form)
            short = run_quickly("solve", reduced, n, *options)
            assert f"{reduced} represents" in short.stdout
            long = run("solve", form, n, *options, cpu_seconds=1 + math.ceil(2 * (seconds_so_far() - start)))
            assert (long.returncode, long.stdout) == (short.returncode, short.stdout.replace(str(reduced), str(form)))


def check_too_long(operand, n, *options):
    done = run_quickly("solve", operand, n, *options)
    assert (done.returncode, done.stdout) == (2, "") and "1,000,000,000" in done.stderr
    assert ("--summary" in done.stderr) == isinstance(operand, tuple)


def check_no(d, n, *options):
    done = run_quickly("solve", d, n, *options)
    assert (done.returncode, done.stdout) == (1, f"discriminant: {d}\nno primitive form represents {n}\n")


def check_long_operands():
    check_too_long(-4 * 499_979**2 * 10**9988, "499979^2", "--summary")
    check_too_long(1 - 73_604_223_752_502_643_200 * 10**2700, 18_401_055_938_125_660_800, "--proper")
    check_too_long(fibonacci_form(14401), SEVENTEEN_PRIMES)
    check_no(1 - 575_032_998_066_426_900 * (10**130_000 + 1), 18_401_055_938_125_660_800)

    # A long form is still answered if it has few solutions.
    form = fibonacci_form(5001)
    done = run_quickly("solve", form, 2)
    points = sorted(((int(x), int(y)) for x, y in re.findall(r"^  \((.*), (.*)\) proper$", done.stdout, re.M)), reverse=True)
    assert len(set(points)) == 4 and all(value(form, *point) == 2 for point in points)
    lines = ["discriminant: -4", f"{form} represents 2: 4 solutions, 4 proper", *(f"  {point} proper" for point in points)]
    assert (done.returncode, done.stdout.splitlines()) == (0, lines)


def long_discriminant(digits, symbols):
    """Draws one of about that length, whose Kronecker symbol at each of some primes is as given."""
    d, step = -4 * random.randrange(10 ** (digits - 1), 10**digits) + symbols.get(2, 0) ** 2, 4
    for p, symbol in sorted(symbols.items()):
        while kronecker(d, p) != symbol:
            d -= step
        step *= p
    return d


def check_any_discriminant():
    """With N below 2^64, a no or a refusal is quick, whichever of N's primes decides it."""
    for odd_one in MOST_DIVISORS:
        for symbol, conductor in [(-1, 1), (0, 1), (1, 1), (1, odd_one), (-1, 6)]:
            symbols = {**dict.fromkeys(MOST_DIVISORS, 1), odd_one: symbol}
            d = long_discriminant(random.randrange(60_000, 131_000), symbols) * conductor**2
            options = random.sample(["--summary", "--proper"], random.randrange(3))
            total = total_by_formula(d, MOST_DIVISORS)
            if total == 0:
                check_no(d, product(MOST_DIVISORS), *options)
            else:
                assert total * 60_000 > 10**9
                check_too_long(d, product(MOST_DIVISORS), *options)


def check_any_form():
    """So it is for the longest forms, even if the no is only that none of many solutions is proper."""
    # This discriminant has one class. 3 is inert in it, and the other primes split.
    many = {2: 9, 11: 2, 23: 1, 29: 1, 37: 1, 43: 1, 53: 1, 67: 1, 71: 1}
    form, n = disguised((1, 1, 2), 43_000), product(many)
    for times, verdict in [(3, f"doesn't represent {3 * n}"), (9, f"represents {9 * n}: 0 proper solutions")]:
        done = run_quickly("solve", form, times * n, "--proper")
        assert (done.returncode, done.stdout) == (1, f"discriminant: -7\n{form} {verdict}\n")

    k = 10**43_000
    assert 79 * n < 2**64 and total_by_formula(-7, {**many, 79: 1}) * 86_000 > 10**9
    check_too_long((1, 2 * k + 1, k * k + k + 2), 79 * n)


def check_exact_limit():
    """Solutions times digits may come to 10^9 and no more, however the operand is written."""
    n = 3**2 * 5**99 * 13**124  # x² + y² takes this 50,000 times, and never properly.
    for k, is_within in [(10**10_000 - 1, True), (10**10_000, False)]:
        # The longest coefficient has 20,000 digits, or one more.
        for a, b, c in [(1, 2 * k, k * k + 1), (k * k + 1, -2 * k, 1)]:
            if is_within:
                done = run_quickly("solve", f"(+00{a}, {b}, +00{c})", n, "--proper")
                assert done.returncode == 1 and done.stdout.endswith(f"represents {n}: 0 proper solutions\n")
            else:
                check_too_long((a, b, c), n, "--proper")
            assert run_quickly("solve", (a, b, c), n, "--summary").stdout.endswith(": 50000 solutions, 0 proper\n")

    factors = {2: 9, 3: 9, 5: 9, 7: 9, 11: 4, 13: 1}
    within, past = (1 - 4 * product(factors) * 10 ** (digits - len(str(4 * product(factors)))) for digits in [5000, 5001])
    assert len(str(-within)) == 5000 and total_by_formula(within, factors) == total_by_formula(past, factors) == 200_000
    check_too_long(past, product(factors), "--summary")
    done = run("solve", f"-00{-within}", product(factors), "--summary", cpu_seconds=60)
    assert done.returncode == 0 and done.stdout.count(": 2 solutions, ") == 100_000


def check_not_a_prime(n):
    done = run_quickly("prime", -4, n)
    assert (done.returncode, done.stdout, done.stderr) == (2, "", run_quickly("prime", -4, 91).stderr)


def check_long_composites():
    check_not_a_prime(10**40_002 + 1)
    check_not_a_prime(999_983 * (2**44_497 - 1))


def check_any_small_factor():
    """One prime below a million gets a number of any length refused, though it has no other."""
    for digits in [20, 300, 1200, 2400, 2500, 5000, 20_000, 60_000, 131_000]:
        for low, high in [(2, 1000), (1000, 999_983), (999_900, 999_983)]:
            p = random.randrange(low, high)
            while any(p % d == 0 for d in range(2, math.isqrt(p) + 1)):
                p += 1
            check_not_a_prime(p * 1_000_003 ** (digits // 6))


check_summary_of_fibonacci_form()
check_summaries()
check_long_operands()
check_any_discriminant()
check_any_form()
check_exact_limit()
check_long_composites()
check_any_small_factor()

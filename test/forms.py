"""Forms as tuples of Python's own integers, for the scripts to check the program against."""
import math
import random


def value(form, x, y):
    return form[0] * x * x + form[1] * x * y + form[2] * y * y


def discriminant(form):
    return form[1] ** 2 - 4 * form[0] * form[2]


def is_reduced(form):
    a, b, c = form
    return -a < b <= a <= c and (a < c or b >= 0)


def substituted(form, p, q, r, s):
    assert p * s - q * r == 1
    a, c = value(form, p, r), value(form, q, s)
    return (a, value(form, p + q, r + s) - a - c, c)


def random_change(digits):
    """A change of determinant 1, which makes a form's coefficients about that many digits longer."""
    p = r = 0
    while math.gcd(p, r) != 1:
        p, r = (random.randrange(1, 10 ** (digits // 2)) for _ in range(2))
    s = pow(p, -1, r)
    return (p, (p * s - 1) // r, r, s)


def disguised(form, digits):
    """An equivalent form, whose coefficients are about that many digits longer."""
    return substituted(form, *random_change(digits))

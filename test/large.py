#!/usr/bin/env python3
"""Runs the built program on large inputs, and checks what it prints with Python's own integers."""
import math
import random
import re

from forms import discriminant, disguised, is_reduced, substituted, value
from program import run

random.seed(1)


def answer_to(*words):
    return run(*words, check=True).stdout


def form_after(label, text):
    return tuple(map(int, re.search(label + r"\((\d+), (-?\d+), (\d+)\)", text).groups()))


def expression(name, text, **values):
    """Evaluates a printed line such as `X = 2xz - yw`."""
    line = re.search(rf"^  {name} = (.*)$", text, re.M)[1].replace(" ", "")
    terms = re.findall(r"([+-]?)(\d*)([a-zA-Z]+)", line)
    assert "".join(map("".join, terms)) == line
    return sum(
        int(sign + (digits or "1")) * math.prod(values[letter] for letter in letters)
        for sign, digits, letters in terms
    )


def printed_change(text):
    return [expression(name, text, X=x, Y=1 - x) for name in "xy" for x in (1, 0)]


def checked_product(first, second):
    text = answer_to("compose", first, second)
    product = form_after("product: ", text)
    at = {letter: random.getrandbits(64) for letter in "xyzw"}
    assert value(first, at["x"], at["y"]) * value(second, at["z"], at["w"]) == value(
        product, expression("X", text, **at), expression("Y", text, **at)
    )
    assert is_reduced(product) and discriminant(product) == discriminant(first)
    return product


def power(form, exponent):
    return form_after("power: ", answer_to("power", form, exponent))


def check_longest_forms():
    """Each of these nearly fills the 128 KB that Linux allows an argument."""
    first, second = disguised((2, 1, 3), 43_350), disguised((2, 1, 3), 43_350)
    text = answer_to("reduce", first)
    assert substituted(first, *printed_change(text)) == form_after("reduced: ", text) == (2, 1, 3)
    assert substituted(first, *printed_change(answer_to("equivalent", first, second))) == second
    assert checked_product(first, second) == (2, -1, 3)
    assert form_after("transformed: ", answer_to("transform", first, (0, -1, 1, 0))) == substituted(first, 0, -1, 1, 0)


def check_powers():
    for discriminant_bits, exponent_bits in [(2048, 4096), (100_000, 40)]:
        base = (2, 1, random.getrandbits(discriminant_bits))
        m, n = random.getrandbits(exponent_bits), -random.getrandbits(exponent_bits)
        assert checked_product(power(base, m), power(base, n)) == power(base, m + n)

    assert power((2, 1, 3), 10**130_000) == (2, 1, 3)  # The form has order 3.


def check_long_primes():
    for d, prime in [(-3, 2**4423 - 1), (-3, 2**9689 - 1), (-4, 2**255 - 19), (1 - 4 * (2**521 - 1) * 3**300, 2**521 - 1)]:
        found = re.findall(r"(\(.*\)) represents \d+ at \((-?\d+), (-?\d+)\)", answer_to("prime", d, prime))
        assert len(found) == (1 if d in (-3, -4) else 2)
        for text, x, y in found:
            form = form_after("", text)
            assert is_reduced(form) and discriminant(form) == d and value(form, int(x), int(y)) == prime


def analytic_class_number(prime):
    """Dirichlet's formula for D = -prime, as the series in Cohen's proposition 5.3.14."""
    total, root = 0, math.sqrt(prime)
    for n in range(1, 3 * math.isqrt(prime)):
        t = n * math.sqrt(math.pi) / root
        term = math.erfc(t) + root / (math.pi * n) * math.exp(-t * t)
        total += term if pow(n, prime // 2, prime) == 1 else -term
    return round(total)


def plain_product(f, g):
    """Dirichlet's product, reduced, once a shift and a turn have made the two a's coprime."""
    while math.gcd(f[0], g[0]) != 1:
        g = substituted(g, random.randrange(9), -1, 1, 0)
    a = f[0] * g[0]
    b = f[1] + f[0] * (g[1] - f[1]) * pow(f[0], -1, g[0])
    form = (a, b, (b * b - discriminant(f)) // (4 * a))
    while not is_reduced(form := substituted(form, 1, (form[0] - form[1]) // (2 * form[0]), 0, 1)):
        form = substituted(form, 0, -1, 1, 0)
    return form


def principal(d):
    return (1, d % 2, (d % 2 - d) // 4)


def plain_power(form, n):
    so_far = principal(discriminant(form))
    for bit in f"{n:b}":
        so_far = plain_product(so_far, so_far)
        if bit == "1":
            so_far = plain_product(so_far, form)
    return so_far


def printed_generators(text):
    return [(form_after("", line), int(order)) for line, order in re.findall(r"^generator (.*), order (\d+)$", text, re.M)]


def check_some_lines(d, text):
    """Multiplies out lines from all through a list that's too long to check whole."""
    generators = printed_generators(text)
    for line in random.sample(text.split("forms:\n")[1].splitlines()[:-1], 1000):
        form, order = principal(d), 1
        for number, exponent in re.findall(r" g(\d+)(?:\^(\d+))?", line):
            (generator, period), n = generators[int(number) - 1], int(exponent or 1)
            form = plain_product(form, plain_power(generator, n))
            order = math.lcm(order, period // math.gcd(period, n))
        assert line.startswith(f"  {form} = ") and line.endswith(f", order {order}")


def check_wording_of_group(d):
    """Reads every line as a person would, since the claims on a group stop before its wording."""
    text = answer_to("group", d)
    generators = printed_generators(text)
    assert f"structure: {' x '.join(f'C{order}' for _, order in generators)}\n" in text

    products = {"": (principal(d), 1)}
    for number, (generator, order) in enumerate(generators, 1):
        for words, (form, earlier_order) in list(products.items()):
            for n in range(1, order):
                form = plain_product(form, generator)
                power_words = f" g{number}" + (f"^{n}" if n > 1 else "")
                products[words + power_words] = (form, math.lcm(earlier_order, order // math.gcd(order, n)))

    in_order = sorted(products.items(), key=lambda item: (item[1][0][0], abs(item[1][0][1]), -item[1][0][1]))
    lines = [f"  {form} ={words or ' 1'}, order {order}" for words, (form, order) in in_order]
    assert text.split("forms:\n")[1].splitlines()[:-1] == lines
    assert f"discriminant: {d}\nclass number: {len(lines)}\n" in text


def check_chain():
    """Follows the steps from one to the next, by a product that shares nothing with the claims."""
    forms = [disguised((2, 1, 3**50), 12), (3, 1, 2 * 3**49), disguised((6, -1, 3**49), 12), (9, 1, 2 * 3**48)]
    text = answer_to("compose", *forms)
    so_far, lines = forms[0], []
    for form in forms[1:]:
        product = plain_product(so_far, form)
        lines.append(f"{so_far} at (x, y) * {form} at (z, w) = {product} at (X, Y)")
        so_far = product
    expected = [f"discriminant: {discriminant(so_far)}", *lines, f"product: {so_far}"]
    assert [line for line in text.splitlines() if not line.startswith("  ")] == expected


def check_groups():
    for d in [-3299, -5460, -3_321_607, -4 * 3 * 5 * 7 * 11 * 13 * 1_000_003]:
        check_wording_of_group(d)

    prime = 10_000_000_019
    text = answer_to("group", -prime)
    listed = [form_after("", line) for line in text.splitlines() if line.startswith("  (")]
    assert len(set(listed)) == len(listed) == analytic_class_number(prime)
    assert all(is_reduced(form) and discriminant(form) == -prime for form in listed)

    # This list is printed in several batches.
    text = answer_to("group", -1_000_000_000_039)
    listed = re.findall(r"^  (.*) = (.*),", text, re.M)
    assert len(listed) == len(dict(listed)) == len({product for _, product in listed}) > 10**6
    assert f"class number: {len(listed)}\n" in text
    check_some_lines(-1_000_000_000_039, text)

    # The limit. It's -40 f² for f = 2^6 5^7, and both primes divide 40, so h is f h(-40).
    assert "class number: 10000000\n" in answer_to("group", -(10**15), "--summary")

    # By genus theory, twelve odd primes give eleven factors of even order.
    text = answer_to("group", -math.prod([3, 5, 7, 11, 13, 17, 19, 23, 29, 31, 37, 43]), "--summary")
    assert sum(int(order) % 2 == 0 for order in re.findall(r"C(\d+)", text)) == 11


check_longest_forms()
check_chain()
check_powers()
check_long_primes()
check_groups()

"""How many solutions there are, by Dirichlet's formula, for the scripts that test `solve`."""
import math

# No number below 2^64 has more divisors.
MOST_DIVISORS = {2: 7, 3: 4, 5: 2, 7: 2, 11: 1, 13: 1, 17: 1, 19: 1, 23: 1, 29: 1, 31: 1, 37: 1, 41: 1}


def product(factors):
    return math.prod(p**e for p, e in factors.items())


def kronecker(d, p):
    if d % p == 0:
        return 0
    return 1 if (d % 8 == 1 if p == 2 else pow(d, p // 2, p) == 1) else -1


def total_by_formula(d, factors):
    """How many solutions the reduced primitive forms of a discriminant have between them."""
    total = {-3: 6, -4: 4}.get(d, 2)
    for p, e in factors.items():
        while e > 0 and d % p**2 == 0 and d // p**2 % 4 < 2:
            if e == 1:
                return 0
            d, e = d // p**2, e - 2
            total *= p - kronecker(d, p)
        total *= sum(kronecker(d, p) ** i for i in range(e + 1))
    return total

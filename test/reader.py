"""What the scripts share: Python's reading of an expression, and terms drawn at random."""
import math
import re
import sys
from fractions import Fraction

sys.set_int_max_str_digits(0)


class Exact(Fraction):
    """A number that `x[FACTORIAL]` takes the factorial of, since that binds as tightly as x! does."""

    def __getitem__(self, _):
        assert self.denominator == 1
        return Exact(math.factorial(self.numerator))


def value(text, **variables):
    code = re.sub(r"\d+", r"Exact('\g<0>')", text).replace("^", "**").replace("!", "[FACTORIAL]")
    code = re.sub(r"(?<!Exact)\(", "Exact(", code)
    names = {name: Exact(number) for name, number in variables.items()}
    return eval(code, {"Exact": Exact, "FACTORIAL": None}, names)


def check_ratio(part, ratio, first, n):
    for k in range(first, first + 4):
        current = value(part, k=k, n=n)
        if current != 0:
            assert value(ratio, k=k) == value(part, k=k + 1, n=n) / current, (part, ratio, k)


def draw_term(rng, depth):
    """Returns a term that the README allows, with K in place of the index."""
    if depth == 0:
        return rng.choice(["n"] + [draw_divisor(rng, 0)] * 7)
    a, b, divisor = draw_term(rng, depth - 1), draw_term(rng, depth - 1), draw_divisor(rng, depth)
    return rng.choice([f"({a} + {b})", f"(-{a} - {b})", f"{a}*{b}", f"{a}/({divisor})", divisor])


def draw_divisor(rng, depth):
    linear = f"{rng.choice(['K', 'K', '2*K'])} + {rng.randint(-2, 4)}"
    if depth == 0:
        base = rng.choice(["2", "3", "(-1)", "(2/3)"])
        power = f"{base}^({rng.choice(['', '', '-', 'n - '])}{linear})"
        return rng.choice([f"({linear})", f"({linear})", f"(K^2 + {linear})", f"({linear})!", power])
    a, b = draw_divisor(rng, depth - 1), draw_divisor(rng, depth - 1)
    hidden = f"{linear} + 0*{draw_term(rng, depth - 1)}"
    return rng.choice([f"{a}*{b}", f"{a}/({b})", f"({a})^-1", f"({hidden})!", f"2^({hidden})"])


def check_undefined(term, first, complaint):
    at = int(re.search(r"undefined at k = (-?\d+)", complaint).group(1))
    assert [k for k in range(first, at + 1) if not is_defined(term, k)] == [at], (term, at)


def is_defined(term, k):
    try:
        value(term, k=k, n=2)
    except (ZeroDivisionError, ValueError):
        return False
    return True


assert value("2*3!^2 - (1 + 2)!/4 - 2^2") == Fraction(133, 2)

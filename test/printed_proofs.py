#!/usr/bin/env python3
"""Checks what the built program prints as a reader would, with Python's parser and arithmetic.

The formula has to match the terms added up one by one, and the ratio and each line of the proof
have to hold at several points. The last few sums are there for their size.
"""
import math
import os
import re
import subprocess
import sys
from fractions import Fraction

sys.set_int_max_str_digits(0)

# The term, the first index and the last.
SUMS = [
    ("k^2", 1, "n"),
    ("k*2^k", 0, "n - 1"),
    ("(-1)^k*k^2", -3, "2*n + 1"),
    ("(2*k + 1)*(-2/3)^k", 1, "n"),
    ("(k^2 + 1)*k!", 0, "n"),
    ("(k - 1)/k!", 0, "n"),
    ("(2*k)!/(4^k*(k!)^2)", 0, "3*n"),
    ("(4*k + 1)*k!/(2*k + 1)!", 0, "n"),
    ("k^2*4^k/((k + 1)*(k + 2))", 0, "n"),
    ("k^4*4^k*(k!)^2/(2*k)!", 1, "n"),
    ("1/((3*k - 2)*(3*k + 4))", -2, "n"),
    ("(k^2 - 25)/(k - 5)", 6, "n"),
    ("k*2^(n - k) + (n - k)^2 + k*k!", 1, "n + 2"),
    ("k^200", 1, "n"),
    ("k^100*(2/3)^k", 1, "n"),
    ("1/(k*(k + 100))", 1, "n"),
    ("k*k!", 3000, "1000*n"),
]


class Exact(Fraction):
    """A number that `x[FACTORIAL]` takes the factorial of, since that binds as tightly as x! does."""

    def __getitem__(self, _):
        assert self.denominator == 1
        return Exact(math.factorial(self.numerator))


def value(text, **variables):
    code = re.sub(r"\d+", r"Exact('\g<0>')", text).replace("^", "**").replace("!", "[FACTORIAL]")
    code = re.sub(r"(?<!Exact)\(", "Exact(", code)
    names = {name: Exact(number) for name, number in variables.items()}
    return eval(code, {"Exact": Exact, "FACTORIAL": None}, names)


def chain(report, left):
    """Returns the expressions that the report says are equal to `left`."""
    lines = re.search(rf"^    {re.escape(left)}((?: += .*\n)+)", report, re.M).group(1)
    return re.findall(r"= (.*)", lines)


def check(term, first, last):
    command = [os.environ["PROGRAM"], term, "--from", str(first), "--to", last]
    report = subprocess.run(command, check=True, capture_output=True, text=True).stdout
    formula = report.splitlines()[2]
    least = int(re.search(r"for every integer n >= (-?\d+)", report).group(1))
    [partial_sum] = chain(report, "S(k)")
    ratio = re.search(r"term\(k \+ 1\)/term\(k\) = (.*)", report)

    for n in range(least, least + (1 if first > 100 else 4)):
        total = sum(value(term, k=k, n=n) for k in range(first, int(value(last, n=n)) + 1))
        for text in [formula] + chain(report, f"S({last})"):
            assert value(text, n=n) == total, (term, text, n)
        for text in chain(report, f"S({first - 1})") + [partial_sum]:
            assert value(text, k=first - 1, n=n) == 0, (term, text)
        for k in range(first, first + 4):
            current = value(term, k=k, n=n)
            assert value(partial_sum, k=k, n=n) - value(partial_sum, k=k - 1, n=n) == current
            for text in chain(report, "S(k) - S(k - 1)"):
                assert value(text, k=k, n=n) == current, (term, text, k)
            if ratio and current != 0:
                assert value(ratio.group(1), k=k) == value(term, k=k + 1, n=n) / current, (term, k)


assert value("2*3!^2 - (1 + 2)!/4 - 2^2") == Fraction(133, 2)
for case in SUMS:
    check(*case)

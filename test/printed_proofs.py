#!/usr/bin/env python3
"""Checks what the built program prints as a reader would, with Python's parser and arithmetic.

The formula has to match the terms added up one by one, and the ratio and each line of the proof
have to hold at several points. The last few sums are there for their size. After those come nested
terms, drawn at random and made to telescope.
"""
import random
import re

from program import run_range
from reader import check_ratio, check_undefined, draw_term, value

# The term, the first index and the last.
SUMS = [
    ("k^2", 1, "n"),
    ("k*2^k", 0, "n - 1"),
    ("(-1)^k*k^2", -3, "2*n + 1"),
    ("(2*k + 1)*(-2/3)^k", 1, "n"),
    ("(k^2 + 1)*k!", 0, "n"),
    ("(k - 1)/k!", 0, "n"),
    ("(2*k)!/(4^k*(k!)^2)", 0, "3*n"),
    ("(4*k + 1)*k!/(2*k + 1)!", 0, "n"),
    ("k^2*4^k/((k + 1)*(k + 2))", 0, "n"),
    ("k^4*4^k*(k!)^2/(2*k)!", 1, "n"),
    ("1/((3*k - 2)*(3*k + 4))", -2, "n"),
    ("(k^2 - 25)/(k - 5)", 6, "n"),
    ("k*2^(n - k) + (n - k)^2 + k*k!", 1, "n + 2"),
    ("2^k + k*k!", 1, "n"),
    ("(2*k)!^2/(16^k*k!^3*(k + 14)!)", 1, "n"),
    ("k^200", 1, "n"),
    ("k^100*(2/3)^k", 1, "n"),
    ("1/(k*(k + 100))", 1, "n"),
    ("k*k!", 3000, "1000*n"),
]


def chain(report, left):
    """Returns the expressions that the report says are equal to `left`."""
    lines = re.search(rf"^    {re.escape(left)}((?: += .*\n)+)", report, re.M).group(1)
    return re.findall(r"= (.*)", lines)


def ratios(report, term):
    """Returns each part of the term with its ratio."""
    whole = re.findall(r"term\(k \+ 1\)/term\(k\) = (.*)", report)
    return [(term, ratio) for ratio in whole] + re.findall(r"^    (.*) has the ratio (.*)", report, re.M)


def check(term, first, last, outcome):
    assert outcome.returncode == 0, (term, outcome)
    report = outcome.stdout
    formula = report.splitlines()[2]
    least = int(re.search(r"for every integer n >= (-?\d+)", report).group(1))
    [partial_sum] = chain(report, "S(k)")
    parts = ratios(report, term)

    for n in range(least, least + (1 if first > 100 else 4)):
        total = sum(value(term, k=k, n=n) for k in range(first, int(value(last, n=n)) + 1))
        for text in [formula] + chain(report, f"S({last})"):
            assert value(text, n=n) == total, (term, text, n)
        for text in chain(report, f"S({first - 1})") + [partial_sum]:
            assert value(text, k=first - 1, n=n) == 0, (term, text)
        for k in range(first, first + 4):
            current = value(term, k=k, n=n)
            assert value(partial_sum, k=k, n=n) - value(partial_sum, k=k - 1, n=n) == current
            for text in chain(report, "S(k) - S(k - 1)"):
                assert value(text, k=k, n=n) == current, (term, text, k)
            assert sum(value(part, k=k, n=n) for part, _ in parts) == current, (term, k)
        for part, ratio in parts:
            check_ratio(part, ratio, first, n)


for case in SUMS:
    check(*case, run_range(*case))

rng = random.Random(1)
formulas = 0
for _ in range(120):
    planted = draw_term(rng, 2)
    term = f"{planted.replace('K', '(k + 1)')} - {planted.replace('K', 'k')}"
    case = (term, rng.randint(-1, 3), rng.choice(["n", "n - 1", "2*n + 1"]))
    outcome = run_range(*case)
    if outcome.returncode == 3:
        check_undefined(term, case[1], outcome.stderr)
    else:
        check(*case, outcome)
        formulas += 1
assert 40 <= formulas <= 100, formulas

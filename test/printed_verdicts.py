#!/usr/bin/env python3
"""Checks the built program's verdicts of no formula as a reader would, line by line.

Gosper's equation is solved again by plain elimination, up to a degree well above the printed
bound. The last few terms are there for their size. After those come nested terms, drawn at random.
"""
import random
import re
from fractions import Fraction

from program import run_range
from reader import check_ratio, check_undefined, draw_term, value

TERMS = [
    "1/k",
    "k!",
    "k^2*k!",
    "k^6*k!",
    "(-1)^k/(2*k - 1)",
    "1/(k^2 + 1)",
    "2^k/(k*(k + 3))",
    "(2*k)!^2/(16^k*k!^4)",
    "k*(2*k)!^2/(16^k*k!^3*(k + 1)!)",
    "2^k + 1/k",
    "n/k",
    "2^(n - k)/k",
    "2^n + k!",
    "1/k + n - n",
]
LARGE_TERMS = ["k^1000*k!", "1/k^500", "2^k/(k*(k + 300))", "1/(k^30 + 1)", "1/(k + 10^30)"]


def coefficients(text):
    """Reads a polynomial that's multiplied out. The constant term comes first."""
    found = {}
    for monomial in text.replace(" - ", " + -").split(" + "):
        power = int(monomial.partition("^")[2] or 1) if "k" in monomial else 0
        found[power] = value(monomial, k=1)
    return [found.get(power, 0) for power in range(max(found) + 1)]


def at(polynomial, k):
    return sum(each * k**power for power, each in enumerate(polynomial))


def is_in_span(vectors, target):
    vectors = [[Fraction(each) for each in vector] for vector in vectors + [target]]
    while len(vectors) > 1:
        tool = vectors.pop(0)
        pivot = next((i for i, each in enumerate(tool) if each), None)
        if pivot is not None:
            vectors = [[x - y * v[pivot] / tool[pivot] for x, y in zip(v, tool)] for v in vectors]
    return not any(vectors[0])


def share_a_root(a, b, shift):
    """Two polynomials share no root just when multiples of them add up to 1."""
    points = range(len(a) + len(b))
    multiples = [[at(a, k) * k**power for k in points] for power in range(len(b))]
    multiples += [[at(b, k + shift) * k**power for k in points] for power in range(len(a))]
    return not is_in_span(multiples, [1] * len(points))


def check_kind(term, first, report):
    changes = any(value(term, k=k, n=2) != value(term, k=k, n=5) for k in range(first, first + 6))
    kind = "telescoping hypergeometric" if changes else "hypergeometric"
    scope = "for the sum up to k that holds for all large k and n" if changes else "that holds for all large n"
    assert f" has no {kind} formula.\n\nRuled out: any formula {scope}," in report, term


def check_form(term, first, report):
    """Returns A, B and C."""
    part = re.search(r"One part is (.*), and its neighbors", report)
    ratio = re.search(r"^    (.*) = A\(k\)/B\(k\) \* C\(k \+ 1\)/C\(k\)$", report, re.M).group(1)
    check_ratio(part.group(1) if part else term, ratio, first, n=2)
    a, b, c = (coefficients(re.search(rf"^    {name}\(k\) = (.*)", report, re.M).group(1)) for name in "ABC")
    for k in [Fraction(1, 7), Fraction(-20, 11)]:
        assert value(ratio, k=k) == at(a, k) / at(b, k) * at(c, k + 1) / at(c, k), term
    return a, b, c


def check_reasons(term, report, a, b, c):
    assert not any(share_a_root(a, b, shift) for shift in range(10)), term
    assert "\n    A(k)*X(k + 1) - B(k - 1)*X(k) = C(k)\n" in report, term
    limit = re.search(r"X has degree at most (\d+)", report)
    bound = int(limit.group(1)) if limit else -1
    assert limit or "the left side has a higher degree than the right" in report, term

    degrees = range(bound + 9)
    points = range(len(degrees) + len(a) + len(b) + len(c))
    sides = [[at(a, k) * (k + 1) ** d - at(b, k - 1) * k**d for k in points] for d in degrees]
    assert not is_in_span(sides, [at(c, k) for k in points]), term

    trials = re.findall(r"X\(k\) = (.*) makes the left side (.*)", report)
    assert len(trials) == (bound + 1 if bound <= 4 else 0), term
    for degree, (x, side) in enumerate(trials):
        assert coefficients(x) == [0] * degree + [1], term
        assert [value(side, k=k) for k in points] == sides[degree], term


def check(term, first, outcome, is_large=False):
    assert outcome.returncode == 1, (term, outcome)
    check_kind(term, first, outcome.stdout)
    form = check_form(term, first, outcome.stdout)
    if not is_large:
        check_reasons(term, outcome.stdout, *form)


assert [shift for shift in range(6) if share_a_root([3, 1], [-2, 1, 1], shift)] == [1, 4]
for term in TERMS + LARGE_TERMS:
    check(term, 1, run_range(term, 1), is_large=term in LARGE_TERMS)

rng = random.Random(2)
verdicts = 0
for _ in range(120):
    term, first = draw_term(rng, 2).replace("K", "k"), rng.randint(-1, 3)
    outcome = run_range(term, first)
    if outcome.returncode == 3:
        check_undefined(term, first, outcome.stderr)
    elif outcome.returncode != 0:
        check(term, first, outcome)
        verdicts += 1
assert verdicts >= 40, verdicts

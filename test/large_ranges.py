#!/usr/bin/env python3
"""Large numbers that only say where a sum lies mustn't make it slow, or change its formula."""
from reader import run

# K stands for the index.
TERMS = [
    "K^3",
    "1/(K*(K + 2))",
    "K*K!",
    "(2*K)!/(4^K*(K!)^2)",
    "K*2^K",
    "K*(-2/3)^K",
    "1.0001^K",
    "0.9999^(n - K)",
]


def formula(term, first, last):
    outcome = run(term, first, last, seconds=30)
    assert outcome.returncode == 0, (term, first, last, outcome.stderr)
    return outcome.stdout.splitlines()[2]


# Numbering the same terms from somewhere else gives the same formula.
for term in TERMS:
    expected = formula(term.replace("K", "k"), 1, "n")
    for shift in [-10000, -77, 1023, 10000]:
        renumbered = term.replace("K", f"(k - {shift})")
        assert formula(renumbered, 1 + shift, f"n + {shift}") == expected, renumbered

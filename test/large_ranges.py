#!/usr/bin/env python3
"""Large numbers that only say where a sum lies mustn't make it slow, or change its formula."""
from program import run_range
from reader import value

# K stands for the index.
TERMS = [
    "K^3",
    "1/(K*(K + 2))",
    "K*K!",
    "(2*K)!/(4^K*(K!)^2)",
    "(4*K + 1)*K!/(2*K + 1)!",
    "(4*K + 2)!/(2*K + 1)! - (4*K - 2)!/(2*K - 1)!",
    "K*2^K",
    "K*(-2/3)^K",
    "1.0001^K",
    "0.9999^(n - K)",
]


def formula(term, first, last):
    outcome = run_range(term, first, last, seconds=30)
    assert outcome.returncode == 0, (term, first, last, outcome.stderr)
    return outcome.stdout.splitlines()[2]


# Numbering the same terms from somewhere else gives the same formula.
for term in TERMS:
    expected = formula(term.replace("K", "k"), 1, "n")
    for shift in [-10000, -77, 1023, 10000]:
        renumbered = term.replace("K", f"(k - {shift})")
        assert formula(renumbered, 1 + shift, f"n + {shift}") == expected, renumbered

# Stopping at a multiple of the length puts that multiple in the formula, and adds no factor to it.
for term in [term.replace("K", "k") for term in TERMS if "n" not in term]:
    plain = formula(term, 1, "n")
    for multiple in [4096, 1000, 3, 2]:
        stretched = formula(term, 1, f"{multiple}*n")
        assert value(stretched, n=1) == value(plain, n=multiple), (term, multiple)
        assert stretched.count("n") <= plain.count("n"), (term, stretched)

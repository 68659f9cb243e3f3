#!/usr/bin/env python3
"""A value with millions of digits takes seconds, wherever its factorials are.

Each is compared with adding up the terms one by one, modulo a prime.
"""
from program import run

PRIME = 2**61 - 1

FACTORIALS = [1]
for factor in range(1, 1_000_002):
    FACTORIALS.append(FACTORIALS[-1] * factor % PRIME)

# The term, the length, and the term's numerator and denominator at k.
SUMS = [
    ("k*k!", 1_000_000, lambda k: (k * FACTORIALS[k], 1)),
    ("k/(k + 1)!", 1_000_000, lambda k: (k, FACTORIALS[k + 1])),
    ("(k - 1)*k!/2^k", 1_000_000, lambda k: ((k - 1) * FACTORIALS[k], pow(2, k, PRIME))),
    ("(k^2 + 2k)*k!^2", 500_000, lambda k: ((k * k + 2 * k) * FACTORIALS[k] ** 2, 1)),
    ("(4k + 1)*k!/(2k + 1)!", 500_000, lambda k: ((4 * k + 1) * FACTORIALS[k], FACTORIALS[2 * k + 1])),
]


def residue(digits):
    total = 0
    for at in range(0, len(digits), 1000):
        piece = digits[at : at + 1000]
        total = (total * 10 ** len(piece) + int(piece)) % PRIME
    return total


for term, length, term_at in SUMS:
    outcome = run(term, "--at", f"n = {length}", seconds=30)
    assert outcome.returncode == 0, (term, outcome.stderr)
    numerator, _, denominator = outcome.stdout.strip().partition("/")
    top, bottom = 0, 1
    for above, below in map(term_at, range(1, length + 1)):
        top, bottom = (top * below + above * bottom) % PRIME, bottom * below % PRIME
    assert (residue(numerator) * bottom - residue(denominator or "1") * top) % PRIME == 0, term

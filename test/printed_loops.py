#!/usr/bin/env python3
"""Checks the reports and values for nested loops against really running the loops, in Python.

Each line of each loop's proof has to hold at every pass that reaches the loop. Loops drawn at random
follow the chosen ones, and last come sums of six loops, which have to be quick.
"""
import itertools
import os
import random
import re
import subprocess

from reader import value


def run(term, loops, *more):
    options = [word for loop in loops for word in ["--for", "{} = {} to {}".format(*loop)]]
    command = [os.environ["PROGRAM"], term, *options, *more]
    return subprocess.run(command, capture_output=True, text=True, timeout=30)


def limits(loop, point):
    return [int(value(limit, **point)) for limit in loop[1:]]


def passes(loops, point):
    """Yields the sizes and indexes at each pass through all of these loops."""
    if not loops:
        yield point
        return
    first, last = limits(loops[0], point)
    for index in range(first, last + 1):
        yield from passes(loops[1:], {**point, loops[0][0]: index})


def total(term, loops, point):
    return sum(value(term, **inner) for inner in passes(loops, point))


def least_count(loops, point):
    reached = [(loop, outer) for at, loop in enumerate(loops) for outer in passes(loops[:at], point)]
    return min(last - first + 1 for first, last in (limits(*each) for each in reached))


def chains(section):
    """Returns each equation of a loop's proof, as a list of its sides."""
    found = re.findall(r"^    \S.*? = .*\n(?:     += .*\n)*", section, re.M)
    return [re.split(r"\s+= ", each.strip()) for each in found if "inside the loop" not in each]


def check_loop(section, term, loops, outer):
    index = loops[0][0]
    first, last = limits(loops[0], outer)
    shown_term, partial_sum, base, step, count, whole = chains(section)
    assert all(value(side, **outer) == 0 for side in base[1:])
    assert value(base[0][1:], **outer) == first - 1 and value(whole[0][1:], **outer) == last
    so_far = 0
    for inner in passes(loops[:1], outer):
        added = total(term, loops[1:], inner)
        so_far += added
        assert all(value(side, **inner) == added for side in shown_term[1:] + step[1:])
        assert value(partial_sum[1], **inner) == so_far
    assert value(partial_sum[1], **{**outer, index: first - 1}) == 0
    assert all(value(side, **outer) == so_far for side in whole[1:])

    assert all(value(fact, **outer) >= 0 for fact in re.findall(r"^    (.*) >= 0 [bi]", section, re.M))
    count[-1], bound = count[-1].split(" >= ")
    assert {value(side, start=first, end=last, **outer) >= int(bound) for side in count} == {True}
    assert len({value(side, start=first, end=last, **outer) for side in count}) == 1


def check(term, loops, report):
    _, formula, sizes_line, *sections, _ = report.split("\n\n")
    assert [section.split()[1] for section in sections] == [loop[0] for loop in reversed(loops)]
    sizes = sorted(set(re.findall("[a-z]", term + str(loops))) - {loop[0] for loop in loops})
    assert sorted(set(re.findall(r"\b[a-z]\b", sizes_line))) == sizes, sizes_line
    stated = re.sub("^for every integer |^.* with ", "", sizes_line[:-1])
    conditions = stated.split(" and ") if ">=" in stated else []
    assert len(set(conditions)) == len(conditions)

    for numbers in itertools.product([-1, 0, 1, 3], repeat=len(sizes)):
        point = dict(zip(sizes, numbers))
        unmet = [each for each in conditions if value("({}) - ({})".format(*each.split(" >= ")), **point) < 0]
        outcome = run(term, loops, "--at", ", ".join(f"{size} = {point[size]}" for size in sizes))
        if unmet:
            assert least_count(loops, point) <= 0, point
            assert (outcome.returncode, outcome.stdout) == (2, "") and unmet[0] in outcome.stderr
            continue
        expected = total(term, loops, point)
        assert value(formula.strip(), **point) == expected and outcome.stdout == f"{expected}\n", point
        for depth, section in enumerate(reversed(sections)):
            for outer in passes(loops[:depth], point):
                check_loop(section + "\n", term, loops[depth:], outer)


def check_answer(term, loops):
    """Returns whether there was a formula."""
    print(term, loops)
    outcome = run(term, loops)
    if outcome.returncode == 0:
        check(term, loops, outcome.stdout)
        return True

    # A refused loop really does end too far below its start, at large sizes.
    assert (outcome.returncode, outcome.stdout) == (2, ""), outcome
    named = re.search(r"can't handle the loop (\w)", outcome.stderr).group(1)
    upto = loops[: [loop[0] for loop in loops].index(named) + 1]
    assert all(least_count(upto, {"m": m, "n": n}) < 0 for m, n in [(12, 12), (9, 24), (24, 9)])
    return False


def loops_of(text):
    return [re.fullmatch("(.) = (.*) to (.*)", loop).groups() for loop in text.split(", ")]


for term, text in [
    ("c*(j - i)/2^(n - j)", "i = 1 to n, j = i to m"),
    ("i*j*k", "i = 1 to n, j = i + 1 to n, k = j + 1 to n"),
    ("(-1)^(i + j)*j^2", "i = -n to n, j = i to 2*n + 1"),
    ("2^j/4^i + i", "i = 0 to n, j = 0 to 2*i"),
    ("k", "i = 1 to n + 1, j = 2*i to 2*n + 1, k = i + 1 to n"),
    ("l", "i = 1 to n + 1, j = 2*i to 2*n + 2, k = j to 2*n + 1, l = i + 1 to n"),
    ("k", "i = 0 to n, j = 1 to 2*i, k = 2 to 2*i - 1"),
]:
    assert check_answer(term, loops_of(text))

rng = random.Random(1)


def draw_linear(usual, rare):
    parts = [str(rng.randint(-1, 2))] + rng.sample(usual, min(len(usual), rng.randint(0, 1)))
    return " + ".join(parts + [f"{rng.choice([-1, 1, 2])}*{name}" for name in rare if rng.random() < 0.15])


def draw_factor(names):
    linear = draw_linear(names, names)
    return rng.choice([f"({linear})", f"({linear})^2", f"2^({linear})", f"(-2/3)^({linear})"])


formulas = 0
for _ in range(50):
    indexes = list("ijk"[: rng.randint(2, 3)])
    loops = [
        (index, draw_linear(indexes[:at], "mn"), f"{rng.choice('mn')} + {draw_linear([], indexes[:at])}")
        for at, index in enumerate(indexes)
    ]
    names = indexes + ["m", "n"]
    formulas += check_answer("{}*{} - {}".format(*(draw_factor(names) for _ in range(3))), loops)
assert 25 <= formulas < 50, formulas

# Each takes about a second or less.
for text in [
    "i = 1 to n, j = i to n, k = j to n, l = k to n, p = l to n, q = p to n",
    "i = 1 to a, j = i to b, k = j to c, l = k to d, p = l to e, q = p to f",
    "i = a to A, j = b to B, k = c to C, l = d to D, p = e to E, q = f to F",
]:
    term, loops = "(i + j + k + l + p + q)^3", loops_of(text)
    point = {size: 3 if size.isupper() else 2 for size in set(re.findall(r"\b[a-fA-Fn]\b", text))}
    outcome = run(term, loops, "--at", ", ".join(f"{size} = {point[size]}" for size in point))
    assert outcome.stdout == f"{total(term, loops, point)}\n", outcome

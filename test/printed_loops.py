#!/usr/bin/env python3
"""Checks the reports and values for nested loops against really running the loops, in Python.

Each line of each loop's proof has to hold at every pass that reaches the loop. Loops drawn at random
follow the chosen ones, and last come sums of six loops, which have to be quick.
"""
import itertools
import random
import re

from program import run
from reader import value


def typed(loop):
    return "{} = {} to {}".format(*loop) + (f" by {loop[3]}" if loop[3] != 1 else "")


def run_loops(term, loops, *more):
    options = [word for loop in loops for word in ["--for", typed(loop)]]
    return run(term, *options, *more, seconds=30)


def limits(loop, point):
    return [int(value(limit, **point)) for limit in loop[1:3]] + [loop[3]]


def passes(loops, point):
    """Yields the sizes and indexes at each pass through all of these loops."""
    if not loops:
        yield point
        return
    first, last, by = limits(loops[0], point)
    for index in range(first, last + (1 if by > 0 else -1), by):
        yield from passes(loops[1:], {**point, loops[0][0]: index})


def total(term, loops, point):
    return sum(value(term, **inner) for inner in passes(loops, point))


def least_count(loops, point):
    reached = [(loop, outer) for at, loop in enumerate(loops) for outer in passes(loops[:at], point)]
    return min((last - first) // by + 1 for first, last, by in (limits(*each) for each in reached))


def chains(section):
    """Returns each equation of a loop's proof, as a list of its sides."""
    found = re.findall(r"^    \S.*? = .*\n(?:     += .*\n)*", section, re.M)
    return [re.split(r"\s+= ", each.strip()) for each in found if "inside the loop" not in each]


def check_loop(section, term, loops, outer):
    index = loops[0][0]
    first, last, by = limits(loops[0], outer)
    taken = [first - by] + [inner[index] for inner in passes(loops[:1], outer)]
    ends = {"start": first, "end": last, "stop": taken[-1]}
    shown_term, partial_sum, base, step, *landing, count, whole = chains(section)
    assert all(value(side, **outer) == 0 for side in base[1:])
    assert value(base[0][1:], **outer) == taken[0] and value(whole[0][1:], **outer) == taken[-1]
    so_far = 0
    for inner in passes(loops[:1], outer):
        added = total(term, loops[1:], inner)
        so_far += added
        assert all(value(side, **inner) == added for side in shown_term[1:] + step[1:])
        assert value(partial_sum[1], **inner) == so_far
        assert value(step[0].split(" - S")[1], **inner) == inner[index] - by
    assert value(partial_sum[1], **{**outer, index: first - by}) == 0
    assert all(value(side, **outer) == so_far for side in whole[1:])

    assert all(value(fact, **outer) >= 0 for fact in re.findall(r"^    (.*) >= 0 [bi]", section, re.M))
    count[-1], bound = count[-1].split(" >= ")
    scale = int(re.match(r"\d*", count[0]).group() or 1)
    travel = scale * abs(taken[-1] - taken[0])
    assert {value(side, **ends, **outer) for side in count} == {travel} and travel >= int(bound)

    assert len(landing) == (abs(by) > 1)
    for sides in landing:
        assert value(re.search(r"Let stop = (.*?)\.", section).group(1), **outer) == taken[-1]
        assert {value(side, **ends, **outer) for side in sides} == {abs(by) * (len(taken) - 2)}
    for moved, unit in re.findall(r"^    (.*) is a multiple of (\d+) inside", section, re.M):
        assert value(moved, **outer) % int(unit) == 0


def check(term, loops, report):
    heading, formula, sizes_line, *sections, _ = report.split("\n\n")
    assert [section.split()[1] for section in sections] == [loop[0] for loop in reversed(loops)]
    steps = {loop[0]: loop[3] for loop in loops}
    for index, by in re.findall(r"(\w) = [^,=\n]* to [^,\n]*?(?: by (-?\d+))?(?:,| is$|$)", report, re.M):
        assert int(by or 1) == steps[index]
    sizes = sorted(set(re.findall("[a-z]", term + str(loops))) - {loop[0] for loop in loops})
    assert sorted(set(re.findall(r"\b[a-z]\b", sizes_line))) == sizes, sizes_line
    stated = re.sub("^for every integer |^.* with ", "", sizes_line[:-1])
    conditions = stated.split(" and ") if ">=" in stated else []
    assert len(set(conditions)) == len(conditions)

    for numbers in itertools.product([-1, 0, 1, 3], repeat=len(sizes)):
        point = dict(zip(sizes, numbers))
        unmet = [each for each in conditions if value("({}) - ({})".format(*each.split(" >= ")), **point) < 0]
        outcome = run_loops(term, loops, "--at", ", ".join(f"{size} = {point[size]}" for size in sizes))
        if unmet:
            assert least_count(loops, point) <= 0, point
            assert (outcome.returncode, outcome.stdout) == (2, "") and unmet[0] in outcome.stderr
            continue
        expected = total(term, loops, point)
        assert value(formula.strip(), **point) == expected and outcome.stdout == f"{expected}\n", point
        assert outcome.stderr == heading.removesuffix(" is") + ".\n", outcome
        for depth, section in enumerate(reversed(sections)):
            for outer in passes(loops[:depth], point):
                check_loop(section + "\n", term, loops[depth:], outer)


def check_answer(term, loops):
    """Returns whether there was a formula."""
    print(term, loops)
    outcome = run_loops(term, loops)
    if outcome.returncode == 0:
        check(term, loops, outcome.stdout)
        return True

    # A refused loop really does end too far before its start, at large sizes.
    assert (outcome.returncode, outcome.stdout) == (2, ""), outcome
    named = re.search(r"can't handle the loop (\w)", outcome.stderr).group(1)
    upto = loops[: [loop[0] for loop in loops].index(named) + 1]
    assert all(least_count(upto, {"m": m, "n": n}) < 0 for m, n in [(12, 12), (9, 24), (24, 9)])
    return False


def loops_of(text):
    found = [re.fullmatch("(.) = (.*) to (.*?)(?: by (.*))?", loop).groups() for loop in text.split(", ")]
    return [(index, first, last, int(by or 1)) for index, first, last, by in found]


for term, text in [
    ("c*(j - i)/2^(n - j)", "i = 1 to n, j = i to m"),
    ("i*j*k", "i = 1 to n, j = i + 1 to n, k = j + 1 to n"),
    ("(-1)^(i + j)*j^2", "i = -n to n, j = i to 2*n + 1"),
    ("2^j/4^i + i", "i = 0 to n, j = 0 to 2*i"),
    ("k", "i = 1 to n + 1, j = 2*i to 2*n + 1, k = i + 1 to n"),
    ("l", "i = 1 to n + 1, j = 2*i to 2*n + 2, k = j to 2*n + 1, l = i + 1 to n"),
    ("k", "i = 0 to n, j = 1 to 2*i, k = 2 to 2*i - 1"),
    ("k", "i = 1 to n, j = n + 2 to i + m, k = 3 to i"),
    ("j", "i = 2*n to 2 by -2, j = i + 2 to 2*m by 2, k = i + 3 to 2*n"),
    ("i*2^j", "i = 1 to n - 1, j = i - 1 to 0 by -1"),
    ("(-1)^i*i^2 + (-2/3)^i", "i = m to m + 4*n + 2 by 4"),
    ("j/2^i", "i = 3*n to -1 by -3, j = 0 to i + 1"),
    ("(-1)^j*k", "i = 2*n + 1 to 0 by -2, j = 0 to i by 2, k = 2*j to -1 by -4"),
    ("k", "i = 0 to 2*n by 2, j = 1 to i, k = 2 to i - 1"),
    ("l", "i = 1 to n + 1, j = 2*i to 2*n + 2, k = j to 2*n + 1, l = 2*n to 2*i + 2 by -2"),
]:
    assert check_answer(term, loops_of(text))

rng = random.Random(1)


def draw_linear(usual, rare):
    parts = [str(rng.randint(-1, 2))] + rng.sample(usual, min(len(usual), rng.randint(0, 1)))
    return " + ".join(parts + [f"{rng.choice([-1, 1, 2])}*{name}" for name in rare if rng.random() < 0.15])


def draw_factor(names):
    linear = draw_linear(names, names)
    return rng.choice([f"({linear})", f"({linear})^2", f"2^({linear})", f"(-2/3)^({linear})"])


def draw_sum(most_loops):
    indexes = list("ijk"[: rng.randint(2, most_loops)])
    loops = [
        (index, draw_linear(indexes[:at], "mn"), f"{rng.choice('mn')} + {draw_linear([], indexes[:at])}", 1)
        for at, index in enumerate(indexes)
    ]
    names = indexes + ["m", "n"]
    return "{}*{} - {}".format(*(draw_factor(names) for _ in range(3))), loops


def with_step(index, low, high, _):
    """Returns a loop that runs as many times, and may end between two steps."""
    by = rng.choice([1, -1, 2, -2, 3, -4])
    first, spare = (low, rng.randrange(by)) if by > 0 else (high, -rng.randrange(-by))
    return index, first, f"{first} + {by}*({high} - ({low})) + {spare}", by


formulas = sum(check_answer(*draw_sum(3)) for _ in range(50))
assert 25 <= formulas < 50, formulas

sums = [draw_sum(2) for _ in range(40)]
formulas = sum(check_answer(term, [with_step(*loop) for loop in loops]) for term, loops in sums)
assert 20 <= formulas < 40, formulas

# Each takes about a second or less.
for text in [
    "i = 1 to n, j = i to n, k = j to n, l = k to n, p = l to n, q = p to n",
    "i = 1 to a, j = i to b, k = j to c, l = k to d, p = l to e, q = p to f",
    "i = a to A, j = b to B, k = c to C, l = d to D, p = e to E, q = f to F",
    "i = 2*a to 1 by -2, j = i to 2*b by 2, k = 2*c to j by -2, l = k to 2*d by 2, p = 2*e to l by -2, q = p to 2*f by 2",
]:
    term, loops = "(i + j + k + l + p + q)^3", loops_of(text)
    point = {size: 3 if size.isupper() else 2 for size in set(re.findall(r"\b[a-fA-Fn]\b", text))}
    outcome = run_loops(term, loops, "--at", ", ".join(f"{size} = {point[size]}" for size in point))
    assert outcome.stdout == f"{total(term, loops, point)}\n", outcome

#!/usr/bin/env python3
"""Has the built program mark random plans, and compares each report with one from the rules' words."""
import random
from collections import Counter
from functools import cache
from itertools import count, product
from pathlib import Path

from club import OUTCOMES, every_puzzle, narrow, read_weighing, weigh
from page import descendants, load
from program import run

rng = random.Random(1)
seen = Counter()
FORMS = ["Right:", "Not right:", "wrong:", "over the limit", "mistake: L", "mistake: E", "mistake: R", "; takes 3"]


def split(suspects, pans):
    return {result: narrow(suspects, pans, result) for result in OUTCOMES}


@cache
def can_finish(either, heavy, light, total, weighings):
    """Of the club's `total` coins, so many may be off either way, only heavy or only light."""
    possibilities = 2 * either + heavy + light
    if possibilities <= 1 or possibilities > 3 ** weighings:
        return possibilities <= 1
    good = total - either - heavy - light
    loads = ([(a, b) for a in range(n + 1) for b in range(n + 1 - a)] for n in (either, heavy, light))
    return any(
        abs(e1 + h1 + l1 - e2 - h2 - l2) <= good
        and can_finish(0, e1 + h1, e2 + l2, total, weighings - 1)
        and can_finish(0, e2 + h2, e1 + l1, total, weighings - 1)
        and can_finish(either - e1 - e2, heavy - h1 - h2, light - l1 - l2, total, weighings - 1)
        for (e1, e2), (h1, h2), (l1, l2) in product(*loads)
    )


def takes(suspects, coins):
    heavy, light = ({coin for coin, weight in suspects if weight == kind} for kind in ("heavy", "light"))
    counts = len(heavy & light), len(heavy - light), len(light - heavy), len(coins)
    return next(weighings for weighings in count() if can_finish(*counts, weighings))


class Plan:
    """A random plan, by a member who takes the best of several weighings, and sometimes slips."""

    def __init__(self, coins, suspects, allowed):
        self.coins, self.suspects, self.allowed = coins, suspects, allowed
        self.weighings, self.names = {}, {}
        self.grow("", suspects, tries=rng.choice([1, 3, 60]), slips=rng.choice([0, 0.15]))

    def random_pans(self):
        size = rng.randint(1, len(self.coins) // 2)
        chosen = rng.sample(self.coins, 2 * size)
        return chosen[:size], chosen[size:]

    def grow(self, place, suspects, tries, slips):
        if len(self.coins) > 1 and len(place) < 5 and (len(suspects) > 1) != (rng.random() < slips):
            choices = [self.random_pans() for _ in range(tries)]
            pans = self.weighings[place] = min(choices, key=lambda each: max(map(len, split(suspects, each).values())))
            for result, rest in split(suspects, pans).items():
                self.grow(place + result, rest, tries, slips)
        elif rng.random() < slips:
            self.names[place] = rng.choice(self.coins), rng.choice(["heavy", "light"])
        elif suspects and rng.random() < 0.5:
            self.names[place] = rng.choice(suspects)

    def text(self):
        steps = {place: [*left, "v", *right] for place, (left, right) in self.weighings.items()} | self.names
        written = [f"{place or 'start'}: {' '.join(words)}\n" for place, words in steps.items()]
        rng.shuffle(written)
        return "".join(rng.choice([line, line.swapcase(), line.replace(" ", "  ")]) for line in written)

    def follow(self, suspect):
        place = ""
        while place in self.weighings:
            place += weigh(self.weighings[place], suspect)
        return place

    def describe(self, place, here):
        if place in self.weighings:
            pans, left = self.weighings[place], self.allowed - len(place)
            after = split(here, pans)
            words = " v ".join(" ".join(sorted(pan, key=self.coins.index)) for pan in pans)
            words += f" splits {len(here)} into " + "/".join(str(len(rest)) for rest in after.values())
            if left < 1:
                return words + "; over the limit"
            needs = {result: takes(rest, self.coins) for result, rest in after.items()}
            worst = max(needs, key=needs.get)
            is_mistake = takes(here, self.coins) <= left and needs[worst] > left - 1
            return words + f"; mistake: {worst} takes {needs[worst]} more, with {left - 1} left" * is_mistake
        if len(here) > 1:
            return f"unfinished: {', '.join(map(' '.join, here))}; takes {takes(here, self.coins)} more"
        named = self.names.get(place, here[0])
        return f"wrong: says {' '.join(named)}, but " * (named != here[0]) + "coin " + " is ".join(here[0])

    def marked(self):
        """Returns the exit code and the report."""
        ends = {suspect: self.follow(suspect) for suspect in self.suspects}
        reached = {end[:size] for end in ends.values() for size in range(len(end) + 1)}
        report = ""
        for place in sorted(reached, key=lambda each: [OUTCOMES.index(result) for result in each]):
            here = [suspect for suspect, end in ends.items() if end.startswith(place)]
            report += f"{place or 'start'}: {self.describe(place, here)}\n"
        sharing = Counter(ends.values())
        found = sum(
            sharing[end] == 1 and len(end) <= self.allowed and self.names.get(end, suspect) == suspect
            for suspect, end in ends.items()
        )
        code, verdict = (0, "Right") if found == len(ends) else (4, "Not right")
        return code, f"{report}{verdict}: {found} of {len(ends)} found in time.\n"


def check(plan, *options):
    text = plan.text()
    Path("plan.txt").write_text(text)
    result = run("--check", "plan.txt", *options)
    assert (result.returncode, result.stdout) == plan.marked(), (text, result, plan.marked())
    seen.update(form for form in FORMS if form in result.stdout)


def suspects_on(card, suspects):
    """Returns those that fit the balances that are drawn on a question card."""
    for balance in descendants(card, "balance"):
        suspects = narrow(suspects, *read_weighing(balance))
    return suspects


def check_puzzle(puzzle):
    coins, suspects, options = puzzle.at_hand, puzzle.suspects, puzzle.options
    made = run("--out", "club", "--seed", rng.randrange(1000), *options)
    if made.returncode == 1:
        refused = run("--check", "missing.txt", *options)
        assert (refused.returncode, refused.stdout, refused.stderr) == (1, "", made.stderr)
        return

    needed = takes(suspects, coins)
    for _ in range(8):
        check(Plan(coins, suspects, needed), *options)
        check(Plan(coins, suspects, needed + 1), *options, "--weighings", needed + 1)

    pasted = made.stdout.split("Make again with: ")[1].split()
    for number, file in enumerate(sorted(Path("club").glob("case-??.svg")), 1):
        if "Finish the job" in file.read_text():
            for _ in range(3):
                check(Plan(coins, suspects_on(load(file), suspects), 1), *pasted, "--card", number)
            seen["card"] += 1
        else:
            wrong = run("--check", "plan.txt", *pasted, "--card", number)
            assert (wrong.returncode, wrong.stdout) == (2, "") and "--card" in wrong.stderr


def check_deep_plan(depth):
    """A member who keeps making the same weighing gets a line for each."""
    Path("deep.txt").write_text("".join(f"{'E' * size or 'start'}: 1 v 2\n" for size in range(depth)))
    result = run("--check", "deep.txt")
    assert result.returncode == 4 and result.stdout.count(" splits 20 into 0/20/0; over the limit\n") == depth - 3


def check_nothing_changes():
    def files():
        return {file: (file.stat().st_size, file.stat().st_ctime_ns) for file in [Path(), *Path().rglob("*")]}

    Path("plan.txt").write_text("start: 1 v 3\n")
    before = files()
    for code, options in (0, "-c 3 -f light"), (1, "-c 2"), (2, "-c 2 -g"), (2, "-o club"), (2, "-o new"), (4, ""):
        assert run("--check", "plan.txt", *options.split()).returncode == code
    for unreadable in "missing.txt", "club":
        assert run("--check", unreadable).returncode == 3
    assert files() == before


for each_puzzle in every_puzzle():
    check_puzzle(each_puzzle)
assert all(seen[form] >= 10 for form in [*FORMS, "card"]), seen

check_deep_plan(5_000)
check_nothing_changes()

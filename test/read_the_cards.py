#!/usr/bin/env python3
"""Runs the built program on all 72 puzzles, and checks the saved pictures as a club member would.

It goes only by what's drawn: the coins on each pan, which pan is lower, where the lines lead, and
the words.
"""
import os
import re
import subprocess
from itertools import combinations, product
from pathlib import Path

from page import SVG, Area, area, children, corners, descendants, lines, load, position, shapes

LEFT, LEVEL, RIGHT = "left pan sinks", "pans are level", "right pan sinks"


def read_balance(parent, at_hand):
    """Returns the coins on the two pans, and the tilt that's drawn."""
    [balance] = descendants(parent, "balance")
    left, right = sorted(children(balance, "pan"), key=position)
    pans = lines(left), lines(right)
    weighed = pans[0] + pans[1]
    assert len(pans[0]) == len(pans[1]), pans
    assert len(set(weighed)) == len(weighed) and set(weighed) <= set(at_hand), pans

    # The pans stand on the ends of the beam, and each coin is above the pan that it's counted on.
    [beam] = [path for path in balance.findall(SVG + "path") if path.get("stroke")]
    assert corners(beam) == [position(left), position(right)]
    for pan in left, right:
        for coin in children(pan, "coin"):
            assert abs(position(coin).x - position(pan).x) < abs(position(balance).x - position(pan).x)
            assert position(coin).y < position(pan).y

    drop = position(left).y - position(right).y
    return pans, LEFT if drop > 0 else RIGHT if drop < 0 else LEVEL


def weigh(pans, suspect):
    false_coin, weight = suspect
    false_grams = 11 if weight == "heavy" else 9
    left, right = (sum(false_grams if coin == false_coin else 10 for coin in pan) for pan in pans)
    return LEFT if left > right else RIGHT if left < right else LEVEL


def read_suspects(coin_list, weight):
    runs = [run.split("–") for run in coin_list.split(", ")]
    return {(str(coin), weight) for run in runs for coin in range(int(run[0]), int(run[-1]) + 1)}


def read_notes(parent):
    notes = re.findall(r"^may be (\w+): (.+)$", "\n".join(lines(parent)), re.M)
    return set().union(*(read_suspects(coins, weight) for weight, coins in notes))


def check_layout(picture):
    """Everything is on the page, and no words or coins cover each other."""
    assert picture.get("viewBox") == f"0 0 {picture.get('width')} {picture.get('height')}"
    coins = descendants(picture, "coin")
    labels = {text for coin in coins for text in coin}
    words = [text for text in shapes(picture, "text") if text not in labels]
    assert all(area(picture).holds(area(part)) for part in words + coins + shapes(picture, "rect"))

    # Coins nest in a pile, so drawing.tests measures those by their centers.
    areas = [area(part) for part in words + coins]
    for index, text in enumerate(words):
        assert not any(areas[index].overlaps(other) for other in areas[index + 1:]), text.text


def strokes(line):
    return [Area.around(ends).grown(0.5) for ends in zip(line, line[1:])]


class Tree:
    """The tree as a reader follows it, along its lines. How its groups nest is ignored."""

    def __init__(self, picture):
        self.nodes = {node: area(node) for role in ("weighing", "leaf") for node in descendants(picture, role)}
        paths = [branch.find(SVG + "path") for branch in descendants(picture, "branch")]
        assert all(path.get("stroke", "none") != "none" for path in paths)
        self.lines = [corners(path) for path in paths]
        self.labels = [text for text in shapes(picture, "text") if text.text in (LEFT, LEVEL, RIGHT)]
        self.root = min(self.nodes, key=lambda node: self.nodes[node].left)

        # One line leads to each node but the root, and nothing crosses to mislead the eye.
        reached = [end for node in self.nodes for _, end in self.branches(node)]
        assert len(reached) == len(self.lines) == len(self.labels) == len(self.nodes) - 1
        assert set(reached) == set(self.nodes) - {self.root}
        assert not any(a.overlaps(b) for a, b in combinations(self.nodes.values(), 2))
        for stroke in (stroke for line in self.lines for stroke in strokes(line)):
            assert not any(stroke.overlaps(node.grown(-1)) for node in self.nodes.values())
        for a, b in combinations(self.lines, 2):
            assert a[0] == b[0] or not any(x.overlaps(y) for x, y in product(strokes(a), strokes(b)))

    def branches(self, node):
        """Returns the label of each line that leaves a node and the node that it ends at, top first."""
        box = self.nodes[node]
        leaving = [line for line in self.lines if line[0].x == box.right and box.top < line[0].y < box.bottom]
        found = []
        for *_, bend, end in sorted(leaving, key=lambda line: line[-1].y):
            above = Area(bend.x, end.y - 20, end.x, end.y)
            labels = [label.text for label in self.labels if above.holds(area(label))]
            ends = [other for other, at in self.nodes.items()
                    if 0 <= at.left - end.x <= 10 and at.top < end.y < at.bottom]
            assert bend.y == end.y and len(labels) == len(ends) == 1, f"the line to {end} goes astray"
            found.append((labels[0], ends[0]))
        return found


def check_tree(tree, node, suspects, at_hand, allowed):
    branches = tree.branches(node)
    if node.get("class") == "leaf":
        verdicts = [f"Coin {coin} is {weight}" for coin, weight in suspects] or ["cannot happen"]
        assert verdicts == lines(node)[-1:] and not branches, verdicts
        return

    assert allowed > 0
    pans, _ = read_balance(node, at_hand)
    assert read_notes(node) == suspects
    assert [label for label, _ in branches] == [LEFT, LEVEL, RIGHT]
    for label, end in branches:
        rest = {suspect for suspect in suspects if weigh(pans, suspect) == label}
        check_tree(tree, end, rest, at_hand, allowed - 1)


def check_case(card, answer, suspects, at_hand):
    slots = list(zip(descendants(card, "slot"), descendants(answer, "slot"), strict=True))
    assert all(abs(position(slot)[0] - 420) <= 256 for slot, _ in slots), "off the card"
    for slot, explained in slots:
        if "your choice" in lines(slot):
            assert read_balance(slot, at_hand) == (([], []), LEVEL)
            continue
        pans, tilt = read_balance(slot, at_hand)
        assert tilt in lines(slot) and read_balance(explained, at_hand) == (pans, tilt)
        suspects = {suspect for suspect in suspects if weigh(pans, suspect) == tilt}
        assert read_notes(explained) == suspects

    title = card.find(SVG + "title").text
    words = " ".join(lines(answer))
    if title.endswith("Name the coin"):
        assert re.findall(r"Coin (\d+) is (heavy|light)\.", words) == list(suspects)
    elif title.endswith("Round up the suspects"):
        listed = re.findall(r"Coins? ([\d, –]+) may be (\w+)\.", words)
        assert set().union(*(read_suspects(*each) for each in listed)) == suspects
    else:
        pans, _ = read_balance(slots[-1][1], at_hand)
        assert f"Weigh {', '.join(pans[0])} against {', '.join(pans[1])}." in words
        endings = re.findall(r"If the ([a-z ]+), coin (\d+) is (\w+)\.", words)
        assert sorted(endings) == sorted((weigh(pans, suspect), *suspect) for suspect in suspects)
        assert len({ending[0] for ending in endings}) == len(suspects)


def check_puzzle(coins, fault, has_good_coin, seed):
    folder = Path(f"{coins}-{fault}-{has_good_coin}")
    options = f"--out {folder} --coins {coins} --fault {fault} --cases 99 --seed {seed}".split()
    options += ["--good-coin"] * has_good_coin
    print(*options)
    run = subprocess.run([os.environ["PROGRAM"], *options], capture_output=True, text=True)
    if fault == "unknown" and coins < 3 and not has_good_coin:
        assert (run.returncode, run.stdout, folder.exists()) == (1, "", False)
        return
    assert run.returncode == 0, run.stderr

    numbers = [str(coin) for coin in range(1, coins + 1)]
    suspects = set(product(numbers, ["heavy", "light"] if fault == "unknown" else [fault]))
    at_hand = numbers + ["G"] * has_good_coin
    pictures = {file.stem: load(file) for file in folder.iterdir()}
    for picture in pictures.values():
        check_layout(picture)
        words = " ".join(lines(picture))
        assert ("heavier" in words, "lighter" in words) == (fault != "light", fault != "heavy")
        assert ("coin G" in words) == has_good_coin

    assert lines(children(pictures["plan"], "row")[0]) == at_hand
    allowed = int(re.search(r"at most (\d+) weighing", " ".join(lines(pictures["plan"])))[1])
    tree = Tree(pictures["plan-answer"])
    check_tree(tree, tree.root, suspects, at_hand, allowed)

    cases = [name for name in pictures if re.fullmatch(r"case-\d+", name)]
    assert bool(cases) == (len(suspects) > 1)
    for name in cases:
        check_case(pictures[name], pictures[name + "-answer"], suspects, at_hand)


every_puzzle = product(range(1, 13), ["heavy", "light", "unknown"], [False, True])
for seed, puzzle in enumerate(every_puzzle):
    check_puzzle(*puzzle, seed)

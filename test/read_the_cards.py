#!/usr/bin/env python3
"""Runs the built program on all 72 puzzles, and checks the saved pictures as a club member would.

It goes only by what's drawn: the coins on each pan, which pan is lower, and the words.
"""
import os
import re
import subprocess
import xml.etree.ElementTree as ElementTree
from itertools import product
from pathlib import Path

SVG = "{http://www.w3.org/2000/svg}"
LEFT, LEVEL, RIGHT = "left pan sinks", "pans are level", "right pan sinks"


def children(parent, role):
    return [group for group in parent if group.get("class") == role]


def descendants(parent, role):
    return [group for group in parent.iter() if group.get("class") == role]


def lines(parent):
    return [text.text for text in parent.iter(SVG + "text")]


def position(group):
    return tuple(map(int, re.match(r"translate\((\S+) (\S+)\)", group.get("transform")).groups()))


def read_balance(parent, at_hand):
    """Returns the coins on the two pans, and the tilt that's drawn."""
    [balance] = descendants(parent, "balance")
    left, right = sorted(children(balance, "pan"), key=position)
    pans = lines(left), lines(right)
    weighed = pans[0] + pans[1]
    assert len(pans[0]) == len(pans[1]), pans
    assert len(set(weighed)) == len(weighed) and set(weighed) <= set(at_hand), pans
    drop = position(left)[1] - position(right)[1]
    return pans, LEFT if drop > 0 else RIGHT if drop < 0 else LEVEL


def weigh(pans, suspect):
    false_coin, weight = suspect
    false_grams = 11 if weight == "heavy" else 9
    left, right = (sum(false_grams if coin == false_coin else 10 for coin in pan) for pan in pans)
    return LEFT if left > right else RIGHT if left < right else LEVEL


def read_suspects(coin_list, weight):
    runs = [run.split("–") for run in coin_list.split(", ")]
    return {(str(coin), weight) for run in runs for coin in range(int(run[0]), int(run[-1]) + 1)}


def read_notes(parent):
    notes = re.findall(r"^may be (\w+): (.+)$", "\n".join(lines(parent)), re.M)
    return set().union(*(read_suspects(coins, weight) for weight, coins in notes))


def check_tree(node, suspects, at_hand, allowed):
    if leaves := children(node, "leaf"):
        verdicts = [f"Coin {coin} is {weight}" for coin, weight in suspects] or ["cannot happen"]
        assert verdicts == lines(leaves[0])[-1:], verdicts
        return

    assert allowed > 0
    [box] = children(node, "weighing")
    pans, _ = read_balance(box, at_hand)
    assert read_notes(box) == suspects
    branches = children(node, "branch")
    labels = [branch.find(SVG + "text").text for branch in branches]
    assert labels == [LEFT, LEVEL, RIGHT]
    for label, branch in zip(labels, branches):
        rest = {suspect for suspect in suspects if weigh(pans, suspect) == label}
        check_tree(children(branch, "then")[0], rest, at_hand, allowed - 1)


def check_case(card, answer, suspects, at_hand):
    slots = list(zip(descendants(card, "slot"), descendants(answer, "slot"), strict=True))
    assert all(abs(position(slot)[0] - 420) <= 256 for slot, _ in slots), "off the card"
    for slot, explained in slots:
        if "your choice" in lines(slot):
            assert read_balance(slot, at_hand) == (([], []), LEVEL)
            continue
        pans, tilt = read_balance(slot, at_hand)
        assert tilt in lines(slot) and read_balance(explained, at_hand) == (pans, tilt)
        suspects = {suspect for suspect in suspects if weigh(pans, suspect) == tilt}
        assert read_notes(explained) == suspects

    title = card.find(SVG + "title").text
    words = " ".join(lines(answer))
    if title.endswith("Name the coin"):
        assert re.findall(r"Coin (\d+) is (heavy|light)\.", words) == list(suspects)
    elif title.endswith("Round up the suspects"):
        listed = re.findall(r"Coins? ([\d, –]+) may be (\w+)\.", words)
        assert set().union(*(read_suspects(*each) for each in listed)) == suspects
    else:
        pans, _ = read_balance(slots[-1][1], at_hand)
        assert f"Weigh {', '.join(pans[0])} against {', '.join(pans[1])}." in words
        endings = re.findall(r"If the ([a-z ]+), coin (\d+) is (\w+)\.", words)
        assert sorted(endings) == sorted((weigh(pans, suspect), *suspect) for suspect in suspects)
        assert len({ending[0] for ending in endings}) == len(suspects)


def check_puzzle(coins, fault, has_good_coin, seed):
    folder = Path(f"{coins}-{fault}-{has_good_coin}")
    options = f"--out {folder} --coins {coins} --fault {fault} --cases 99 --seed {seed}".split()
    options += ["--good-coin"] * has_good_coin
    print(*options)
    run = subprocess.run([os.environ["PROGRAM"], *options], capture_output=True, text=True)
    if fault == "unknown" and coins < 3 and not has_good_coin:
        assert (run.returncode, run.stdout, folder.exists()) == (1, "", False)
        return
    assert run.returncode == 0, run.stderr

    numbers = [str(coin) for coin in range(1, coins + 1)]
    suspects = set(product(numbers, ["heavy", "light"] if fault == "unknown" else [fault]))
    at_hand = numbers + ["G"] * has_good_coin
    pictures = {file.stem: ElementTree.parse(file).getroot() for file in folder.iterdir()}
    for picture in pictures.values():
        words = " ".join(lines(picture))
        assert ("heavier" in words, "lighter" in words) == (fault != "light", fault != "heavy")
        assert ("coin G" in words) == has_good_coin

    assert lines(children(pictures["plan"], "row")[0]) == at_hand
    allowed = int(re.search(r"at most (\d+) weighing", " ".join(lines(pictures["plan"])))[1])
    check_tree(children(pictures["plan-answer"], "tree")[0], suspects, at_hand, allowed)

    cases = [name for name in pictures if re.fullmatch(r"case-\d+", name)]
    assert bool(cases) == (len(suspects) > 1)
    for name in cases:
        check_case(pictures[name], pictures[name + "-answer"], suspects, at_hand)


every_puzzle = product(range(1, 13), ["heavy", "light", "unknown"], [False, True])
for seed, puzzle in enumerate(every_puzzle):
    check_puzzle(*puzzle, seed)

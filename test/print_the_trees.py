#!/usr/bin/env python3
"""Prints the built program's trees with Chromium, and checks that each is whole, on one page."""
import os
import subprocess
import sys
from itertools import product
from pathlib import Path

from page import lines, load
from printer import CHROMIUM, PAPER_INCHES, open_printer

LONGEST_LINE = f"--weighings {2 ** 63 - 1} --seed {-2 ** 63} --hints"


def check_tree(printer, options):
    subprocess.run([os.environ["PROGRAM"], "--out", "club", *options.split()], capture_output=True, check=True)
    tree = Path("club/plan-answer.svg")
    for paper in PAPER_INCHES:
        printout = printer.print(tree, paper)
        about = options, paper, printout
        assert printout.pages == 1, about
        assert printout.room.grown(1).holds(printout.background), about  # Chromium rounds to whole pixels.
        assert not printout.room.grown(-36).holds(printout.background), about  # It's no smaller than it needs to be.
        assert printout.letters == len("".join(lines(load(tree)))), about


if not CHROMIUM:
    Path(os.environ["SKIP_FILE"]).write_text("Chromium isn't installed")
    sys.exit()

with open_printer() as chromium:
    check_tree(chromium, "--seed 1")
    check_tree(chromium, "--seed 1 --coins 4")
    for coins, fault, good_coin in product(range(1, 13), ["heavy", "light", "unknown"], ["", "--good-coin"]):
        if coins >= 3 or good_coin or fault != "unknown":
            check_tree(chromium, f"--coins {coins} --fault {fault} {good_coin} {LONGEST_LINE}")

#!/usr/bin/env python3
"""Prints the built program's trees with Chromium, and checks that each is whole, on one page."""
import os
import sys
from pathlib import Path

from club import every_puzzle
from page import lines, load
from printer import CHROMIUM, PAPER_INCHES, open_printer
from program import make

LONGEST_LINE = ["--weighings", 2 ** 63 - 1, "--seed", -2 ** 63, "--hints"]


def check_tree(printer, *options):
    make("club", *options)
    tree = Path("club/plan-answer.svg")
    for paper in PAPER_INCHES:
        printout = printer.print(tree, paper)
        about = options, paper, printout
        assert printout.pages == 1, about
        assert printout.room.grown(1).holds(printout.background), about  # Chromium rounds to whole pixels.
        assert not printout.room.grown(-36).holds(printout.background), about  # It's no smaller than it needs to be.
        assert printout.letters == len("".join(lines(load(tree)))), about


if not CHROMIUM:
    Path(os.environ["SKIP_FILE"]).write_text("Chromium isn't installed")
    sys.exit()

with open_printer() as chromium:
    check_tree(chromium, "--seed", 1)
    check_tree(chromium, "--seed", 1, "--coins", 4)
    for puzzle in every_puzzle():
        if puzzle.has_plan:
            check_tree(chromium, *puzzle.options, *LONGEST_LINE)

"""The scripts' model of the puzzles and the balance. It works from the spec's words, and not from the program's code."""
from itertools import product

from page import children, lines, position

# The left pan sinks, the pans are level, or the right pan sinks.
OUTCOMES = LEFT, LEVEL, RIGHT = "L", "E", "R"


class Puzzle:
    """A coin is its label, and a suspect is a coin with "heavy" or "light"."""

    def __init__(self, coins, fault, has_good_coin):
        self.coins, self.fault, self.has_good_coin = coins, fault, has_good_coin
        numbers = [str(coin) for coin in range(1, coins + 1)]
        self.is_unknown = fault == "unknown"
        self.suspects = list(product(numbers, ["heavy", "light"] if self.is_unknown else [fault]))
        self.at_hand = numbers + ["G"] * has_good_coin
        self.options = ["--coins", str(coins), "--fault", fault] + ["--good-coin"] * has_good_coin
        self.has_plan = coins >= 3 or has_good_coin or not self.is_unknown


def every_puzzle():
    """Returns all 72 puzzles that the leader can choose."""
    return [Puzzle(*choices) for choices in product(range(1, 13), ["heavy", "light", "unknown"], [False, True])]


def weigh(pans, suspect):
    false_coin, weight = suspect
    false_grams = 11 if weight == "heavy" else 9
    left, right = (sum(false_grams if coin == false_coin else 10 for coin in pan) for pan in pans)
    return LEFT if left > right else RIGHT if left < right else LEVEL


def narrow(suspects, pans, outcome):
    return [suspect for suspect in suspects if weigh(pans, suspect) == outcome]


def drawn_pans(balance):
    """Returns the groups that picture a balance's left and right pans."""
    return sorted(children(balance, "pan"), key=position)


def read_weighing(balance):
    """Returns the coins on the two pans, and the tilt that's drawn."""
    left, right = drawn_pans(balance)
    drop = position(left).y - position(right).y
    return (lines(left), lines(right)), LEFT if drop > 0 else RIGHT if drop < 0 else LEVEL

#!/usr/bin/env python3
"""Runs the built program on all 72 puzzles, and checks the saved pictures as a club member would.

It goes only by what's drawn: the coins on each pan, which pan is lower, where the lines lead, the
colors and the words.
"""
import re
from itertools import combinations, product
from pathlib import Path

from club import LEFT, LEVEL, OUTCOMES, RIGHT, Puzzle, drawn_pans, every_puzzle, narrow, read_weighing, weigh
from page import SVG, Area, area, children, corners, descendants, lines, load, position, shapes
from program import make, run

CAPTIONS = {LEFT: "left pan sinks", LEVEL: "pans are level", RIGHT: "right pan sinks"}
LIST, NAME, FINISH = "Round up the suspects", "Name the coin", "Finish the job"
EMPTY_BALANCE = ([], []), LEVEL
GOOD = "known to be good"

FAULTS = {
    "heavy": "It is a little heavier than a true coin.",
    "light": "It is a little lighter than a true coin.",
    "unknown": "It is a little heavier or lighter than a true coin, and nobody knows which.",
}


def setting(puzzle):
    return " ".join([
        "Coin 1 is false." if puzzle.coins == 1 else f"These {puzzle.coins} coins look alike, but exactly one is false.",
        FAULTS[puzzle.fault],
        *["You also have coin G, which is known to be good."] * puzzle.has_good_coin,
    ])


def goal(puzzle):
    return "the false coin" + ", and tells whether it is heavy or light," * puzzle.is_unknown


def plan_question(puzzle, allowed):
    return f"Make a plan that always finds {goal(puzzle)} in at most {weighings(allowed)}."


def make_again_line(puzzle, allowed, cases, seed):
    return f"Make again with: {' '.join(puzzle.options)} --weighings {allowed} --cases {cases} --seed {seed}"


def read_balance(parent, at_hand):
    """Checks how the one balance in `parent` is loaded and drawn, and returns its pans and its tilt."""
    [balance] = descendants(parent, "balance")
    pans, tilt = read_weighing(balance)
    weighed = pans[0] + pans[1]
    assert len(pans[0]) == len(pans[1]), pans
    assert len(set(weighed)) == len(weighed) and set(weighed) <= set(at_hand), pans

    # The pans stand on the ends of the beam, and each coin is above the pan that it's counted on.
    left, right = drawn_pans(balance)
    [beam] = [path for path in balance.findall(SVG + "path") if path.get("stroke")]
    assert corners(beam) == [position(left), position(right)]
    for pan in left, right:
        for coin in children(pan, "coin"):
            assert abs(position(coin).x - position(pan).x) < abs(position(balance).x - position(pan).x)
            assert position(coin).y < position(pan).y
    return pans, tilt


def captions(parent):
    """Returns the lines of text around a balance, from the top down."""
    [balance] = descendants(parent, "balance")
    texts = set(shapes(parent, "text")) - set(shapes(balance, "text"))
    return [text.text for text in sorted(texts, key=lambda text: position(text)[::-1])]


def read_suspects(coin_list, weight):
    spans = [span.split("–") for span in coin_list.split(", ")]
    return {(str(coin), weight) for span in spans for coin in range(int(span[0]), int(span[-1]) + 1)}


def read_notes(notes):
    matches = [re.fullmatch(r"may be (heavy|light): (.+)", note) for note in notes]
    return set().union(*(read_suspects(match[2], match[1]) for match in matches))


def fill(coin):
    return shapes(coin, "circle")[0].get("fill")


def is_grey(color):
    channels = bytes.fromhex(color.removeprefix("#"))
    return max(channels) - min(channels) < 16


def brightness(color):
    digits = color.removeprefix("#")
    return sum(bytes.fromhex(digits if len(digits) == 6 else re.sub("(.)", r"\1\1", digits))) / 3


def check_ink(picture):
    """Words and the tree's lines are dark on a light page, but light on a card's dark title band."""
    assert brightness(picture.find(SVG + "rect").get("fill")) > 192
    band = picture.find(SVG + "path")
    assert band is None or brightness(band.get("fill")) < 128
    for text in shapes(picture, "text"):
        is_on_band = band is not None and position(text).y < 84
        ink = brightness(text.get("fill"))
        assert (ink > 192 if is_on_band else ink < 128), text.text
    for branch in descendants(picture, "branch"):
        assert brightness(branch.find(SVG + "path").get("stroke")) < 128


def read_legend(picture):
    """Returns what each color means, going by the words to the right of each dot."""
    [legend] = children(picture, "legend")
    parts = sorted(legend, key=lambda part: position(part).x)
    meanings = {dot.get("fill"): words.text for dot, words in zip(parts[::2], parts[1::2], strict=True)}
    assert len(set(meanings.values())) == len(parts) // 2, "two entries are alike"

    # The answer cards have no legend, and just say that the grey coins are cleared.
    assert all(is_grey(color) == (words == GOOD) for color, words in meanings.items()), meanings
    return meanings


def check_colors(part, suspects, legend):
    for coin in descendants(part, "coin"):
        weights = sorted(weight for label, weight in suspects if [label] == lines(coin))
        assert legend[fill(coin)] == ("may be " + " or ".join(weights) if weights else GOOD), lines(coin)


def check_coins_look_alike(card):
    """On a question card, nothing but its number sets one coin apart, and only G is cleared."""
    looks = set()
    for coin in descendants(card, "coin"):
        assert is_grey(fill(coin)) == (lines(coin) == ["G"])
        if lines(coin) != ["G"]:
            looks.add(tuple((part.tag, *(item for item in part.items() if item[0] != "placement")) for part in coin))
    assert len(looks) == 1, looks


def counted(count, one, many):
    return f"{count:,} {one if count == 1 else many}"


def weighings(count):
    return counted(count, "weighing", "weighings")


def check_words(picture, puzzle, small_print, title, sentences):
    """The picture states the puzzle and its small print, and nothing else but the title and these sentences."""
    header = [title, "Find the False Coin", setting(puzzle), small_print]
    assert picture.find(SVG + "title").text == title
    assert prose(picture) == header + sentences, prose(picture)


def prose(picture):
    """Returns the headings and paragraphs, without the words that are part of a drawing."""
    drawings = [part for role in ("slot", "row", "tree", "legend") for part in children(picture, role)]
    return [" ".join(lines(part)) for part in picture if part not in drawings and lines(part)]


def check_layout(picture):
    """Everything is on the page, and no words or coins cover each other."""
    assert picture.get("viewBox") == f"0 0 {picture.get('width')} {picture.get('height')}"
    coins = descendants(picture, "coin")
    labels = {text for coin in coins for text in coin}
    words = [text for text in shapes(picture, "text") if text not in labels]
    assert all(area(picture).holds(area(part)) for part in words + coins + shapes(picture, "rect"))

    # Coins nest in a pile, so drawing.tests measures those by their centers.
    areas = [area(part) for part in words + coins]
    for index, text in enumerate(words):
        assert not any(areas[index].overlaps(other) for other in areas[index + 1:]), text.text
    check_small_print(picture)


def check_small_print(picture):
    """The small print has the foot of the page to itself, and stays clear of a card's frame."""
    [words] = [text for text in shapes(picture, "text") if text.text.startswith("Make again with: ")]
    room = area(words).grown(4)
    page, *frames = picture.findall(SVG + "rect")
    assert all(area(border).holds(room) for border in [page, *frames])
    others = [part for part in picture if part is not words and lines(part)]
    assert all(area(part).bottom < room.top for part in others)


def strokes(line):
    return [Area.around(ends).grown(0.5) for ends in zip(line, line[1:])]


class Tree:
    """The tree as a reader follows it, along its lines. How its groups nest is ignored."""

    def __init__(self, picture):
        self.nodes = {node: area(node) for role in ("weighing", "leaf") for node in descendants(picture, role)}
        paths = [branch.find(SVG + "path") for branch in descendants(picture, "branch")]
        self.lines = [corners(path) for path in paths]
        self.labels = [text for text in shapes(picture, "text") if text.text in CAPTIONS.values()]
        self.legend = read_legend(picture)
        self.root = min(self.nodes, key=lambda node: self.nodes[node].left)

        # One line leads to each node but the root, and nothing crosses to mislead the eye.
        reached = [end for node in self.nodes for _, end in self.branches(node)]
        assert len(reached) == len(self.lines) == len(self.labels) == len(self.nodes) - 1
        assert set(reached) == set(self.nodes) - {self.root}
        assert not any(a.overlaps(b) for a, b in combinations(self.nodes.values(), 2))
        for stroke in (stroke for line in self.lines for stroke in strokes(line)):
            assert not any(stroke.overlaps(node.grown(-1)) for node in self.nodes.values())
        for a, b in combinations(self.lines, 2):
            assert a[0] == b[0] or not any(x.overlaps(y) for x, y in product(strokes(a), strokes(b)))

    def branches(self, node):
        """Returns the label of each line that leaves a node and the node that it ends at, top first."""
        box = self.nodes[node]
        leaving = [line for line in self.lines if line[0].x == box.right and box.top < line[0].y < box.bottom]
        found = []
        for *_, bend, end in sorted(leaving, key=lambda line: line[-1].y):
            above = Area(bend.x, end.y - 20, end.x, end.y)
            labels = [label.text for label in self.labels if above.holds(area(label))]
            ends = [other for other, at in self.nodes.items()
                    if 0 <= at.left - end.x <= 10 and at.top < end.y < at.bottom]
            assert bend.y == end.y and len(labels) == len(ends) == 1, f"the line to {end} goes astray"
            found.append((labels[0], ends[0]))
        return found


def check_subtree(tree, node, suspects, puzzle, number):
    """Returns the most weighings that this part of the tree takes."""
    check_colors(node, suspects, tree.legend)
    branches = tree.branches(node)
    if node.get("class") == "leaf":
        verdict = [words for coin, weight in suspects for words in (coin, f"Coin {coin} is {weight}")]
        assert len(suspects) <= 1 and lines(node) == (verdict or ["cannot happen"]), lines(node)
        assert not branches
        return 0

    pans, tilt = read_balance(node, puzzle.at_hand)
    heading, count, *notes = captions(node)
    assert pans[0] and tilt == LEVEL and heading == f"Weighing {number}"
    assert count == counted(len(suspects), "possibility", "possibilities"), count
    assert read_notes(notes) == set(suspects)
    assert [label for label, _ in branches] == [CAPTIONS[outcome] for outcome in OUTCOMES]
    return 1 + max(
        check_subtree(tree, end, narrow(suspects, pans, outcome), puzzle, number + 1)
        for outcome, (_, end) in zip(OUTCOMES, branches)
    )


def check_tree(answer, puzzle):
    """Returns the most weighings that the tree takes."""
    tree = Tree(answer)
    return check_subtree(tree, tree.root, puzzle.suspects, puzzle, 1)


def check_plan_answer(answer, puzzle, small_print, needed):
    check_words(answer, puzzle, small_print, f"Answer: a plan with {weighings(needed)}", [])


def check_plan_card(card, puzzle, small_print, allowed):
    check_coins_look_alike(card)
    check_words(card, puzzle, small_print, "Make a plan", [
        plan_question(puzzle, allowed),
        "Put the same number of coins on each pan. You may choose each weighing after seeing the last "
        "one, so say what you would do if the left pan sinks, if the pans stay level, and if the right "
        "pan sinks.",
    ])
    assert read_balance(card, puzzle.at_hand) == EMPTY_BALANCE and not descendants(card, "slot")


def read_slots(picture):
    """Returns the weighings on a card, from left to right."""
    slots = sorted(descendants(picture, "slot"), key=position)
    assert [captions(slot)[0] for slot in slots] == [f"Weighing {n + 1}" for n in range(len(slots))]
    assert all(abs(position(slot).x - 420) <= 256 for slot in slots), "off the card"
    return slots


def check_case(card, answer, puzzle, small_print, number, count, legend):
    """Solves the question card, compares the answer card with that, and returns the case's kind."""
    check_coins_look_alike(card)
    kind = prose(card)[0].removeprefix(f"Case {number} of {count}: ")
    slots = list(zip(read_slots(card), read_slots(answer), strict=True))
    if kind == FINISH:
        blank, last = slots.pop()
        assert read_balance(blank, puzzle.at_hand) == EMPTY_BALANCE and captions(blank)[1:] == ["your choice"]

    suspects = puzzle.suspects
    for slot, explained in slots:
        pans, tilt = read_balance(slot, puzzle.at_hand)
        assert pans[0] and read_balance(explained, puzzle.at_hand) == (pans, tilt)
        check_colors(explained, suspects, legend)  # The coins on the pans show what was known before.
        suspects = narrow(suspects, pans, tilt)
        assert captions(slot)[1:] == [CAPTIONS[tilt]] == captions(explained)[1:2]
        assert read_notes(captions(explained)[2:]) == set(suspects)

    check_colors(children(answer, "row")[0], suspects, legend)
    assert slots and (len(suspects) == 1 if kind == NAME else len(suspects) > 1)
    advice = "Cross out the coins that you can clear."
    if kind == NAME:
        question = "Which coin is false, and is it heavy or light?" if puzzle.is_unknown else "Which coin is false?"
        [(coin, weight)] = suspects
        solution = [f"Coin {coin} is {weight}.", "No other possibility fits what the balance showed."]
    elif kind == LIST:
        question = "Which coins could still be false?"
        question += " For each one, say whether it could be heavy, light or either." * puzzle.is_unknown
        listed = prose(answer)[-2]
        sentences = [re.fullmatch(r"Coins? ([\d, –]+) may be (\w+)\.", each) for each in re.split(r"(?<=\.) ", listed)]
        assert set().union(*(read_suspects(*each.groups()) for each in sentences)) == set(suspects)
        solution = [
            listed,
            f"That leaves {len(suspects)} of the {len(puzzle.suspects)} possibilities. The grey coins are cleared.",
        ]
    else:
        assert kind == FINISH, kind
        question = f"Choose one more weighing that finds {goal(puzzle)} whatever the balance shows."
        advice += " Then put the same number of coins on each pan."
        check_colors(last, suspects, legend)
        solution = finishing_words(last, suspects, puzzle)

    check_words(card, puzzle, small_print, f"Case {number} of {count}: {kind}", [question, advice])
    check_words(answer, puzzle, small_print, f"Answer to case {number} of {count}", solution)
    return kind


def finishing_words(slot, suspects, puzzle):
    """Checks that the slot's weighing tells the suspects apart, and returns what the card should say."""
    pans, tilt = read_balance(slot, puzzle.at_hand)
    assert tilt == LEVEL and captions(slot)[1:] == ["one way to finish"]
    assert len({weigh(pans, suspect) for suspect in suspects}) == len(suspects)
    endings = [
        f"If the {CAPTIONS[outcome]}, coin {coin} is {weight}."
        for outcome in OUTCOMES for coin, weight in narrow(suspects, pans, outcome)
    ]
    return [
        f"Weigh {', '.join(pans[0])} against {', '.join(pans[1])}.",
        " ".join([*endings, "Any other weighing that tells these apart is right too."]),
    ]


def run_puzzle(folder, puzzle, seed, *more):
    return run("--out", folder, "--seed", seed, *puzzle.options, *more)


def contents(folder):
    return {file.name: file.read_bytes() for file in folder.iterdir()}


def check_made_again(folder, picture):
    """Typing what a picture says makes the whole set again, in another folder."""
    [options] = [words.removeprefix("Make again with: ") for words in lines(picture) if "Make again" in words]
    again = Path("again")
    make(again, *options.split())
    assert contents(again) == contents(folder), options


def check_allowances(folder, puzzle, seed, needed):
    """Runs again, over the riddle in `folder`, with too few weighings and then with enough."""
    before = contents(folder)
    for allowed in range(needed):
        result = run_puzzle(folder, puzzle, seed, "--weighings", allowed)
        assert (result.returncode, result.stdout, contents(folder)) == (1, "", before)
        count = len(puzzle.suspects)
        reason = (
            f"that gives at most {counted(3 ** allowed, 'outcome', 'outcomes')} for {count} possibilities"
            if 3 ** allowed < count else f"no first weighing splits the {count} possibilities evenly enough"
        )
        assert result.stderr == f"false-coin: {weighings(allowed)} can't be enough: {reason}. It takes {needed}.\n"

    for allowed in needed, needed + 1, 2 ** 63 - 1:
        result = run_puzzle(folder, puzzle, seed, "--weighings", allowed, "--cases", 0)
        assert result.returncode == 0 and plan_question(puzzle, allowed) in result.stdout.splitlines()
        small_print = make_again_line(puzzle, allowed, 0, seed)
        assert result.stdout.splitlines()[-1] == small_print
        card, answer = load(folder / "plan.svg"), load(folder / "plan-answer.svg")
        check_plan_card(card, puzzle, small_print, allowed)
        check_layout(card)
        check_layout(answer)
        check_made_again(folder, answer)
        after = contents(folder)
        assert set(after) == {"plan.svg", "plan-answer.svg"}, "an earlier run's cards were left"

        # Only the tree's small print changes.
        earlier = re.sub(b"Make again with: [^<]*", small_print.encode(), before["plan-answer.svg"])
        assert after["plan-answer.svg"] == earlier


def check_hint(card, answer, puzzle):
    """Checks a card that was made with --hints against its first balance, and returns its hint's lines."""
    first, *later = read_slots(card)
    pans, tilt = read_balance(first, puzzle.at_hand)
    _, caption, *hint = captions(first)
    assert caption == CAPTIONS[tilt] and all(len(captions(slot)) == 2 for slot in later)
    if not later:  # The card asks what its only weighing leaves, so a hint would answer it.
        assert not hint, hint
        return hint

    assert read_notes(hint) == set(narrow(puzzle.suspects, pans, tilt)), hint
    assert hint == captions(read_slots(answer)[0])[2:]

    # It's centered below the caption, inside the frame, and has the card's width there to itself.
    texts = {text.text: text for text in first.findall(SVG + "text")}
    _, frame = card.findall(SVG + "rect")
    for line in hint:
        room = area(texts[line])
        assert position(texts[line]).x == position(texts[caption]).x and area(frame).holds(room.grown(4))
        assert all(area(slot).bottom < room.top for slot in later) and area(texts[caption]).bottom < room.top
        assert not any(room.grown(4).overlaps(area(words)) for words in children(card, "paragraph")), line
    return hint


def check_hints(plain_folder, plain_summary, puzzle, seed):
    """Makes the set in `plain_folder` with --hints, which adds the hints and that option, and no more."""
    folder = Path("hinted")
    result = run_puzzle(folder, puzzle, seed, "--cases", 99, "--hints")
    summary = plain_summary.replace(str(plain_folder), str(folder)).removesuffix("\n") + " --hints\n"
    assert (result.returncode, result.stdout, result.stderr) == (0, summary, ""), result

    plain, hinted = contents(plain_folder), contents(folder)
    assert set(hinted) == set(plain)
    for name, svg in hinted.items():
        picture = load(folder / name)
        check_layout(picture)
        check_ink(picture)
        if re.fullmatch(r"case-\d+\.svg", name):
            for line in check_hint(picture, load(folder / name.replace(".svg", "-answer.svg")), puzzle):
                svg = re.sub(f"<text [^>]*>{line}</text>\n".encode(), b"", svg, count=1)
        assert svg == re.sub(b"(Make again with: [^<]*)", rb"\1 --hints", plain[name]), name
    check_made_again(folder, load(folder / "plan.svg"))


def check_puzzle(puzzle, seed):
    folder = Path(f"club-{seed}")
    result = run_puzzle(folder, puzzle, seed, "--cases", 99)
    if not puzzle.has_plan:
        assert (result.returncode, result.stdout, folder.exists()) == (1, "", False)
        return
    assert (result.returncode, result.stderr) == (0, ""), result.stderr

    pictures = {file.stem: load(file) for file in folder.iterdir()}
    for name, picture in pictures.items():
        check_layout(picture)
        check_ink(picture)
        rows = [lines(row) for row in descendants(picture, "row")]
        assert rows == ([] if name == "plan-answer" else [puzzle.at_hand])

    legend = read_legend(pictures["plan-answer"])
    needed = check_tree(pictures["plan-answer"], puzzle)
    count = (len(pictures) - 2) // 2
    small_print = make_again_line(puzzle, needed, count, seed)
    check_made_again(folder, pictures["plan"])
    check_plan_answer(pictures.pop("plan-answer"), puzzle, small_print, needed)
    check_plan_card(pictures.pop("plan"), puzzle, small_print, needed)
    kinds = []
    while pictures:
        number = len(kinds) + 1
        card, answer = pictures.pop(f"case-{number:02}"), pictures.pop(f"case-{number:02}-answer")
        kinds.append(check_case(card, answer, puzzle, small_print, number, count, legend))
    assert bool(kinds) == (len(puzzle.suspects) > 1)

    assert result.stdout.splitlines() == [
        setting(puzzle),
        plan_question(puzzle, needed),
        "",
        f"Saved in {folder}, with seed {seed}:",
        "  plan.svg     Make a plan",
        *(f"  case-{index + 1:02}.svg  {kind}" for index, kind in enumerate(kinds)),
        "Each card's answer is beside it, in NAME-answer.svg.",
        f"The plan ran out of detective cases after {len(kinds)}.",
        small_print,
    ], result.stdout

    check_hints(folder, result.stdout, puzzle, seed)
    check_allowances(folder, puzzle, seed, needed)


def check_longest_line(puzzle, *more):
    folder, longest = Path("longest"), 2 ** 63 - 1
    result = run_puzzle(folder, puzzle, -2 ** 63, "--weighings", longest, "--cases", longest, *more)
    assert result.returncode == 0, result.stderr
    for file in folder.iterdir():
        check_layout(load(file))
    check_made_again(folder, load(folder / "case-01.svg"))


for index, each_puzzle in enumerate(every_puzzle()):
    check_puzzle(each_puzzle, index)
    check_puzzle(each_puzzle, -2 ** 63 + index)  # No seed takes more room on a card than these.

for coins in 1, 12:
    check_longest_line(Puzzle(coins, "unknown", True))
    check_longest_line(Puzzle(coins, "unknown", True), "--hints")

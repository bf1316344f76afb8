"""Reads an SVG picture, and works out where on the page each of its parts is drawn."""
import re
import xml.etree.ElementTree as ElementTree
from collections import namedtuple

SVG = "{http://www.w3.org/2000/svg}"

# The widths of Helvetica's letters, in thousandths of its size. Arial and Liberation Sans share them.
LETTERS_BY_WIDTH = {
    "normal": {
        222: "ijl", 278: " ,.:ftI", 333: "-r", 500: "cksvxyzJ", 556: "–0123456789abdeghnopquL", 611: "FTZ",
        667: "ABEKPSVXY", 722: "wCDHNRU", 778: "GOQ", 833: "mM", 944: "W",
    },
    "bold": {
        278: " ,.ijlI", 333: ":-ft", 389: "r", 500: "z", 556: "–0123456789aceksvxyJ", 611: "bdghnopquFLTZ?",
        667: "EPSVXY", 722: "ABCDHKNRU", 778: "wGOQ", 833: "M", 889: "m", 944: "W",
    },
}
WIDTHS = {
    (weight, letter): width / 1000
    for weight, groups in LETTERS_BY_WIDTH.items() for width, letters in groups.items() for letter in letters
}

Point = namedtuple("Point", "x y")


class Area(namedtuple("Area", "left top right bottom")):
    @staticmethod
    def around(points):
        xs, ys = zip(*points)
        return Area(min(xs), min(ys), max(xs), max(ys))

    def holds(self, other):
        return (self.left <= other.left and other.right <= self.right
                and self.top <= other.top and other.bottom <= self.bottom)

    def overlaps(self, other):
        return (self.left < other.right and other.left < self.right
                and self.top < other.bottom and other.top < self.bottom)

    def grown(self, by):
        return Area(self.left - by, self.top - by, self.right + by, self.bottom + by)


def load(file):
    picture = ElementTree.parse(file).getroot()
    place(picture, Point(0, 0), 1)
    return picture


def place(element, origin, scale):
    if transform := element.get("transform"):
        x, y, by = map(float, re.fullmatch(r"translate\((\S+) (\S+)\) scale\((\S+)\)", transform).groups())
        origin, scale = Point(origin.x + x * scale, origin.y + y * scale), scale * by
    element.set("placement", (origin, scale))
    for child in element:
        place(child, origin, scale)


def on_page(element, x, y):
    origin, scale = element.get("placement")
    return Point(origin.x + x * scale, origin.y + y * scale)


def number(element, name):
    return float(element.get(name, 0))


def position(element):
    """Returns a circle's center, a text's anchor, a rectangle's corner or a group's origin."""
    x, y = ("cx", "cy") if element.tag == SVG + "circle" else ("x", "y")
    return on_page(element, number(element, x), number(element, y))


def corners(path):
    """Returns the points that a path of straight lines goes through."""
    points = []
    for command, numbers in re.findall(r"([A-Za-z])([^A-Za-z]*)", path.get("d")):
        values = [float(value) for value in numbers.split()]
        if command == "H":
            values = [*values, points[-1].y]
        elif command == "V":
            values = [points[-1].x, *values]
        else:
            assert command == ("L" if points else "M"), path.get("d")
        points.append(Point(*values))
    return [on_page(path, *point) for point in points]


def area(element):
    """Returns the room that a shape takes up, or a group's circles, rectangles and text."""
    if element.tag == SVG + "g":
        parts = [area(part) for tag in ("circle", "rect", "text") for part in element.iter(SVG + tag)]
        return Area.around([corner for part in parts for corner in (part[:2], part[2:])])

    x, y = position(element)
    _, scale = element.get("placement")
    if element.tag == SVG + "circle":
        return Area(x, y, x, y).grown(number(element, "r") * scale)
    if element.tag == SVG + "text":
        size = number(element, "font-size") * scale
        width = size * sum(WIDTHS[element.get("font-weight"), letter] for letter in element.text)
        left = x - width * {"start": 0, "middle": 0.5, "end": 1}[element.get("text-anchor")]
        return Area(left, y - 0.75 * size, left + width, y + 0.2 * size)
    return Area(x, y, x + number(element, "width") * scale, y + number(element, "height") * scale)


def children(parent, role):
    return [group for group in parent if group.get("class") == role]


def descendants(parent, role):
    return [group for group in parent.iter() if group.get("class") == role]


def shapes(parent, tag):
    return list(parent.iter(SVG + tag))


def lines(parent):
    return [text.text for text in shapes(parent, "text")]

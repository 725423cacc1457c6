#!/usr/bin/env python3
"""Reads the built program's cards and keys as a teacher would: by following the lines on the page."""
import ast
import glob
import math
import os
import re
import subprocess
import tempfile
import xml.etree.ElementTree as ElementTree
from collections import Counter, namedtuple
from fractions import Fraction
from itertools import combinations
from operator import add, mul, sub
from pathlib import Path

SVG = "{http://www.w3.org/2000/svg}"
OPERATIONS = {"+": add, "−": sub, "×": mul, "÷": Fraction}
GRADES = {"+": 1, "−": 2, "×": 3, "÷": 4}
SIGNS = {ast.Add: "+", ast.Sub: "−", ast.Mult: "×", ast.Div: "÷"}
SHEET = 297 * 4
STEP = re.compile(r"M(\d+) (\d+)V(\d+)H(\d+)V(\d+)M(\d+) \d+V(\d+)")


# Both readers give a way as a tag's number, or as (left, sign, right).
def read_tree(tree, tags, price):
    labels = {(int(t.get("x")), int(t.get("y"))): t.text for t in tree.iter(SVG + "text")}

    def take_label(x, low, high):
        [spot] = [spot for spot in labels if spot[0] == x and low <= spot[1] <= high]
        return spot, labels.pop(spot)

    ways = {(x, y): int(text) for (x, y), text in labels.items() if y < 42}
    assert not Counter(ways.values()) - Counter(tags), "a tag is used too often"
    for path in tree.iter(SVG + "path"):
        if step := STEP.fullmatch(path.get("d")):
            left_x, left_y, sign_y, right_x, right_y, x, box_y = map(int, step.groups())
            left_spot, left = take_label(left_x, left_y - 26, left_y)
            right_spot, right = take_label(right_x, right_y - 26, right_y)
            _, sign = take_label(x, sign_y - 13, sign_y + 13)
            spot, result = take_label(x, box_y, box_y + 26)
            assert left_x < x < right_x
            assert OPERATIONS[sign](int(left), int(right)) == int(result) > 0
            labels[spot] = result
            ways[spot] = (ways.pop(left_spot), sign, ways.pop(right_spot))
    assert list(labels.values()) == [str(price)]
    [way] = ways.values()
    return way


# Python's precedence is the usual one, so this checks the printed brackets.
def read_text(text):
    def read(node):
        if isinstance(node, ast.Constant):
            return node.value
        return read(node.left), SIGNS[type(node.op)], read(node.right)

    return read(ast.parse(text.translate(str.maketrans("−×÷", "-*/")), mode="eval").body)


def grade_of(way):
    return 1 if isinstance(way, int) else max(grade_of(way[0]), GRADES[way[1]], grade_of(way[2]))


Rules = namedtuple("Rules", "signs highest tables")


# The limits as a pupil reads them from the card.
def read_rules(card):
    text = "\n".join(words(card))
    signs = re.search(r"^Use (.+), and each tag", text, re.M)[1].split()
    highest = re.search(r"^No number may be above (\d+)\.$", text, re.M)
    tables = re.search(r"^Times tables: (.+) \(up to 12 times\)\.$", text, re.M)
    return Rules(signs, highest and int(highest[1]), tables and [*map(int, tables[1].split(", "))])


def rules_as_heading(rules):
    if len(rules.signs) < 4:
        yield f"Use {' '.join(rules.signs)} only."
    if rules.highest:
        yield f"No number may be above {rules.highest}."
    if rules.tables:
        yield f"Times tables: {', '.join(map(str, rules.tables))} (up to 12 times)."


# Returns what the way comes to.
def check_keeps_rules(way, rules):
    value = way
    if not isinstance(way, int):
        left, right = check_keeps_rules(way[0], rules), check_keeps_rules(way[2], rules)
        sign = way[1]
        value = OPERATIONS[sign](left, right)
        assert sign in rules.signs, f"the card doesn't allow {sign}"
        if rules.tables and sign in "×÷":
            facts = [{table, times} for table in rules.tables for times in range(1, 13)]
            assert {left if sign == "×" else value, right} in facts, f"{way} isn't in the tables"
    assert not rules.highest or value <= rules.highest, f"{way} is too high"
    return value


def stars(parent):
    return [path for path in parent.findall(SVG + "path") if path.get("d").startswith("M0-13")]


def check_stars(parent, grade):
    row = sorted(stars(parent), key=lambda star: numbers(star.get("transform")))
    assert [star.get("fill") != "white" for star in row] == [n <= grade for n in (1, 2, 3, 4)]


def numbers(text):
    return [float(number) for number in re.findall(r"-?[\d.]+", text)]


def words(parent):
    return [text.text for text in parent.findall(SVG + "text")]


Box = namedtuple("Box", "left top right bottom")


def box_around(points):
    xs, ys = zip(*points)
    return Box(min(xs), min(ys), max(xs), max(ys))


def is_inside(inner, outer):
    return box_around([inner[:2], inner[2:], outer[:2], outer[2:]]) == outer


def check_apart(boxes):
    for a, b in combinations(boxes, 2):
        is_beside = a.right <= b.left or b.right <= a.left
        assert is_beside or a.bottom <= b.top or b.bottom <= a.top, f"{a} overlaps {b}"


def path_points(path):
    x = y = 0
    for command, arguments in re.findall(r"([A-Za-z])([^A-Za-z]*)", path):
        values = numbers(arguments)
        assert command in "MHVhvlz"
        if command in "Hh":
            values = [values[0], y if command == "H" else 0]
        elif command in "Vv":
            values = [x if command == "V" else 0, values[0]]
        for to_x, to_y in zip(values[::2], values[1::2]):
            x, y = (to_x, to_y) if command.isupper() else (x + to_x, y + to_y)
            yield x, y


def corners(element):
    def get(*names):
        return [float(element.get(name, 0)) for name in names]

    kind = element.tag.removeprefix(SVG)
    if kind == "g":
        return [corner for child in element for corner in (box(child)[:2], box(child)[2:])]
    if kind == "path":
        return list(path_points(element.get("d")))
    if kind == "circle":
        x, y, radius = get("cx", "cy", "r")
        return [(x - radius, y - radius), (x + radius, y + radius)]
    if kind == "rect":
        x, y, width, height = get("x", "y", "width", "height")
        return [(x, y), (x + width, y + height)]

    # No digit or sign of bold Helvetica is wider than 0.6 of its size.
    x, y, size = get("x", "y", "font-size")
    assert kind == "text" and size > 0
    width = 0.6 * size * len(element.text)
    left = x - width * {"start": 0, "middle": 0.5, "end": 1}[element.get("text-anchor", "middle")]
    return [(left, y - 0.75 * size), (left + width, y + 0.2 * size)]


# The room that an element takes up in its parent.
def box(element):
    transform = element.get("transform", "translate(0 0)")
    moved = re.fullmatch(r"translate\((\S+) (\S+)\)(?: scale\((\S+)\))?", transform)
    right, down, scale = map(float, moved.groups("1"))
    assert scale > 0
    return box_around([(right + scale * x, down + scale * y) for x, y in corners(element)])


def check_sheets(panels, page):
    for panel in panels:
        assert panel.top // SHEET == panel.bottom // SHEET, f"a sheet ends inside {panel}"
    used = {panel.top // SHEET for panel in panels}
    assert len(used) == math.ceil(page.bottom / SHEET), "a sheet has no way on it"


def check_key_layout(key):
    page = Box(*numbers(key.get("viewBox")))
    assert numbers(key.get("width") + " " + key.get("height")) == [210, page.bottom / 4]
    panels = key.findall(SVG + "g")
    on_page = [box(part) for part in key.findall(SVG + "text") + panels]
    assert all(is_inside(part, page) for part in on_page), "something is off the page"
    check_apart(on_page)
    check_sheets([box(panel) for panel in panels], page)
    for panel in panels:
        frame, *contents = map(box, panel)
        assert all(is_inside(part, frame) for part in contents), "something is outside its panel"
        check_apart(contents)
        tree = panel.find(SVG + "g")
        check_apart([box(label) for label in tree.findall(SVG + "text")])
        check_apart([box(result) for result in tree.findall(SVG + "rect")])


# Returns the room that a hanging tag takes up on the card, below its string.
def check_tag(tag):
    moved = re.fullmatch(r"translate\((\S+) (\S+)\) rotate\((\S+)\)", tag.get("transform"))
    right, down, degrees = map(float, moved.groups())
    outline = tag.find(SVG + "path")
    assert is_inside(box(tag.find(SVG + "text")), box(outline)), "a number is outside its tag"
    turned = [complex(x, y) * 1j ** (degrees / 90) for x, y in corners(outline)]
    return box_around([(right + point.real, down + point.imag) for point in turned])


def check_card_layout(card, tags):
    page = Box(*numbers(card.get("viewBox")))
    assert (card.get("width"), card.get("height")) == ("210mm", "148.5mm")
    title, price, *notes = map(box, card.findall(SVG + "text"))
    sign, face = [box(rect) for rect in card.findall(SVG + "rect[@rx]")]
    assert is_inside(price, face) and is_inside(face, sign), "the price is outside its sign"
    hanging = [check_tag(tag) for tag in card.findall(SVG + "g")]
    assert len(hanging) == len(tags)
    on_page = [title, sign, *hanging, *map(box, stars(card)), *notes]
    assert all(is_inside(part, page) for part in on_page), "something is off the card"
    check_apart(on_page)


# Returns the grade of the panel's way.
def check_panel(panel, number, printed, tags, price, rules):
    [tree] = panel.findall(SVG + "g[@class='tree']")
    way = read_tree(tree, tags, price)
    _, grade, text = printed.split(None, 2)
    assert words(panel) == [f"Way {number}", f"{text} = {price}"]
    assert way == read_text(text), f"the tree isn't {text}"
    check_keeps_rules(way, rules)
    assert int(grade) == grade_of(way), printed
    check_stars(panel, grade_of(way))
    return grade_of(way)


# Each step of a way that's on two tags, from left to right.
def steps_on_tags(way):
    if isinstance(way, int):
        return []
    left, _, right = way
    is_on_tags = isinstance(left, int) and isinstance(right, int)
    return [way] if is_on_tags else steps_on_tags(left) + steps_on_tags(right)


# Runs the command again with --clue, into the folder that has its plain card and key.
def check_clue(command, folder, easiest, tags):
    def read_folder():
        return {path.name: path.read_bytes() for path in Path(folder).iterdir()}

    plain = read_folder()
    ended = subprocess.run(command + ["--clue"], capture_output=True, encoding="utf-8", check=True)
    both = read_folder()
    if isinstance(easiest, int) or steps_on_tags(easiest) == [easiest]:
        assert both == plain and "no clue" in ended.stderr, "a card gives its answer away"
        return

    sentence = "Start with {} {} {}.".format(*steps_on_tags(easiest)[0])
    assert (ended.stdout.splitlines()[-1], ended.stderr) == (sentence, "")
    name = min(plain).removesuffix(".card.svg")
    card = ElementTree.fromstring(both.pop(f"{name}-clue.card.svg"))
    assert both.pop(f"{name}-clue.key.svg") == plain[f"{name}.key.svg"] and both == plain
    plain_card = ElementTree.fromstring(plain[f"{name}.card.svg"])
    assert Counter(words(card)) == Counter(words(plain_card) + [sentence])
    sizes = {text.text: float(text.get("font-size")) for text in card.findall(SVG + "text")}
    [hint] = [text for text in sizes if text.startswith("It can be done with")]
    assert sizes[sentence] >= sizes[hint]
    check_stars(card, grade_of(easiest))
    check_card_layout(card, tags)


def check_puzzle(tags, price, limits="", rules=Rules([*OPERATIONS], None, None)):
    folder = tempfile.mkdtemp(dir=".")
    command = [os.environ["PROGRAM"], "solve", *map(str, tags), "-p", str(price), "-o", folder]
    command += limits.split()
    ways = subprocess.check_output(command, encoding="utf-8").splitlines()[1:]
    [card], [key] = glob.glob(f"{folder}/*.card.svg"), glob.glob(f"{folder}/*.key.svg")
    card, key = ElementTree.parse(card).getroot(), ElementTree.parse(key).getroot()
    assert card.tag == key.tag == SVG + "svg"
    assert read_rules(card) == rules
    panels = key.findall(SVG + "g")
    assert len(panels) == len(ways) > 0
    grades = [
        check_panel(panels[at], at + 1, way, tags, price, rules) for at, way in enumerate(ways)
    ]
    assert grades == sorted(grades)

    count = "1 way" if len(ways) == 1 else f"{len(ways):,} ways"
    assert words(key) == [
        f"Key: {price} from {', '.join(map(str, tags))}",
        f"Grade {grades[0]} · {count}, not counting rearrangements",
        *rules_as_heading(rules),
    ]
    check_stars(card, grades[0])
    check_card_layout(card, tags)
    check_key_layout(key)
    check_clue(command, folder, read_tree(panels[0].find(SVG + "g"), tags, price), tags)


check_puzzle([7], 7)
for price in 15, 9, 36, 4:  # One of each grade
    check_puzzle([3, 12], price)
check_puzzle([3, 8, 20, 25], 70)
check_puzzle([2, 3, 7, 8, 25], 113)
check_puzzle([1, 3, 5], 2)  # Just fills a sheet
check_puzzle([2, 3, 4, 6], 24)  # Three sheets
check_puzzle([1, 2, 3, 4, 6], 6)  # Hundreds of ways
check_puzzle([6201, 6203, 6205, 6207, 6209], 6201 * 6203 * 6205 * 6207 * 6209)  # Nearly 2^63

# Wider numbers leave room for fewer columns.
check_puzzle([100, 200, 300, 400, 500], 600)
check_puzzle([1000, 2000, 3000, 4000, 6000], 6000)
check_puzzle([1, 1, 1, 1, 2**60], 2**60)
check_puzzle([2**63 - 1], 2**63 - 1)

# These have from one way to eight, so that the last row is of every length.
for price in 36, 22, 33, 16, 18, 19, 13, 17:
    check_puzzle([2, 3, 4, 7], price)

# Each limit alone, with one row of trees and with several sheets of them.
for tags, price in ([2, 3, 7], 8), ([2, 3, 4, 6], 24), ([1, 2, 3, 4, 6], 6):
    check_puzzle(tags, price, "--ops multiply,subtract", Rules(["−", "×"], None, None))
    check_puzzle(tags, price, "--up-to 24", Rules([*OPERATIONS], 24, None))
    check_puzzle(tags, price, "--tables 2-3,10", Rules([*OPERATIONS], None, [2, 3, 10]))

check_puzzle([3, 12], 12, "--ops divide", Rules(["÷"], None, None))  # No hint

# Every limit at its longest. The last of these has the longest file names too.
longest = f"--ops add,multiply,divide --up-to {2**63 - 1} --tables 2-12"
huge = [10**18] * 5
for tags, price in ([7], 7), ([2, 3, 7, 8, 25], 81), ([1, 2, 3, 4, 6], 6), (huge, sum(huge)):
    check_puzzle(tags, price, longest, Rules(["+", "×", "÷"], 2**63 - 1, [*range(2, 13)]))

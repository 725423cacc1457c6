#!/usr/bin/env python3
"""Reads the built program's keys as a teacher would: by following the lines on the page."""
import ast
import glob
import os
import re
import subprocess
import xml.etree.ElementTree as ElementTree
from collections import Counter
from fractions import Fraction
from operator import add, mul, sub

SVG = "{http://www.w3.org/2000/svg}"
OPERATIONS = {"+": add, "−": sub, "×": mul, "÷": Fraction}
GRADES = {"+": 1, "−": 2, "×": 3, "÷": 4}
SIGNS = {ast.Add: "+", ast.Sub: "−", ast.Mult: "×", ast.Div: "÷"}
STEP = re.compile(r"M(\d+) (\d+)V(\d+)H(\d+)V(\d+)M(\d+) \d+V(\d+)")


# Both readers give a way as a tag's number, or as (left, sign, right).
def read_tree(tree, tags, price):
    labels = {(int(t.get("x")), int(t.get("y"))): t.text for t in tree.iter(SVG + "text")}

    def take_label(x, low, high):
        [spot] = [spot for spot in labels if spot[0] == x and low <= spot[1] <= high]
        return spot, labels.pop(spot)

    ways = {(x, y): int(text) for (x, y), text in labels.items() if y < 42}
    assert not Counter(ways.values()) - Counter(tags), "a tag is used too often"
    for path in tree.iter(SVG + "path"):
        if step := STEP.fullmatch(path.get("d")):
            left_x, left_y, sign_y, right_x, right_y, x, box_y = map(int, step.groups())
            left_spot, left = take_label(left_x, left_y - 26, left_y)
            right_spot, right = take_label(right_x, right_y - 26, right_y)
            _, sign = take_label(x, sign_y - 13, sign_y + 13)
            spot, result = take_label(x, box_y, box_y + 26)
            assert left_x < x < right_x
            assert OPERATIONS[sign](int(left), int(right)) == int(result) > 0
            labels[spot] = result
            ways[spot] = (ways.pop(left_spot), sign, ways.pop(right_spot))
    assert list(labels.values()) == [str(price)]
    [way] = ways.values()
    return way


# Python's precedence is the usual one, so this checks the printed brackets.
def read_text(text):
    def read(node):
        if isinstance(node, ast.Constant):
            return node.value
        return read(node.left), SIGNS[type(node.op)], read(node.right)

    return read(ast.parse(text.translate(str.maketrans("−×÷", "-*/")), mode="eval").body)


def grade_of(way):
    return 1 if isinstance(way, int) else max(grade_of(way[0]), GRADES[way[1]], grade_of(way[2]))


def stars(parent):
    return [path for path in parent.findall(SVG + "path") if path.get("d").startswith("M0-13")]


def check_stars(parent, grade):
    row = sorted(stars(parent), key=lambda star: numbers(star.get("transform")))
    assert [star.get("fill") != "white" for star in row] == [n <= grade for n in (1, 2, 3, 4)]


def numbers(text):
    return [float(number) for number in re.findall(r"-?[\d.]+", text)]


def words(parent):
    return [text.text for text in parent.findall(SVG + "text")]


# Returns the grade of the panel's way.
def check_panel(panel, number, printed, tags, price):
    [tree] = panel.findall(SVG + "g[@class='tree']")
    way = read_tree(tree, tags, price)
    _, grade, text = printed.split(None, 2)
    assert words(panel) == [f"Way {number}", f"{text} = {price}"]
    assert way == read_text(text), f"the tree isn't {text}"
    assert int(grade) == grade_of(way), printed
    check_stars(panel, grade_of(way))
    return grade_of(way)


def check_puzzle(tags, price):
    folder = f"out-{price}-from-{'-'.join(map(str, tags))}"
    command = [os.environ["PROGRAM"], "solve", *map(str, tags), "-p", str(price), "-o", folder]
    ways = subprocess.check_output(command, encoding="utf-8").splitlines()[1:]
    [card], [key] = glob.glob(f"{folder}/*.card.svg"), glob.glob(f"{folder}/*.key.svg")
    card, key = ElementTree.parse(card).getroot(), ElementTree.parse(key).getroot()
    assert card.tag == key.tag == SVG + "svg"
    panels = key.findall(SVG + "g")
    assert len(panels) == len(ways) > 0
    grades = [check_panel(panels[at], at + 1, way, tags, price) for at, way in enumerate(ways)]
    assert grades == sorted(grades)

    count = "1 way" if len(ways) == 1 else f"{len(ways):,} ways"
    assert words(key) == [
        f"Key: {price} from {', '.join(map(str, tags))}",
        f"Grade {grades[0]} · {count}, not counting rearrangements",
    ]
    check_stars(card, grades[0])


check_puzzle([7], 7)
for price in 15, 9, 36, 4:  # One of each grade
    check_puzzle([3, 12], price)
check_puzzle([2, 3, 7, 8, 25], 113)
check_puzzle([1, 2, 3, 4, 6], 6)  # Hundreds of ways
check_puzzle([6201, 6203, 6205, 6207, 6209], 6201 * 6203 * 6205 * 6207 * 6209)  # Nearly 2^63

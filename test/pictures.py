#!/usr/bin/env python3
"""Reads the built program's keys as a teacher would: by following the lines on the page."""
import glob
import os
import re
import subprocess
import xml.etree.ElementTree as ElementTree
from collections import Counter
from fractions import Fraction
from operator import add, mul, sub

SVG = "{http://www.w3.org/2000/svg}"
OPERATIONS = {"+": add, "−": sub, "×": mul, "÷": Fraction}
STEP = re.compile(r"M(\d+) (\d+)V(\d+)H(\d+)V(\d+)M(\d+) \d+V(\d+)")


def check_tree(tree, tags, price):
    labels = {(int(t.get("x")), int(t.get("y"))): t.text for t in tree.iter(SVG + "text")}

    def take_label(x, low, high):
        [spot] = [spot for spot in labels if spot[0] == x and low <= spot[1] <= high]
        return spot, labels.pop(spot)

    used = Counter(int(text) for (_, y), text in labels.items() if y < 42)
    assert not used - Counter(tags), "a tag is used too often"
    for path in tree.iter(SVG + "path"):
        if step := STEP.fullmatch(path.get("d")):
            left_x, left_y, sign_y, right_x, right_y, x, box_y = map(int, step.groups())
            _, left = take_label(left_x, left_y - 26, left_y)
            _, right = take_label(right_x, right_y - 26, right_y)
            _, sign = take_label(x, sign_y - 13, sign_y + 13)
            spot, result = take_label(x, box_y, box_y + 26)
            assert left_x < x < right_x
            assert OPERATIONS[sign](int(left), int(right)) == int(result) > 0
            labels[spot] = result
    assert list(labels.values()) == [str(price)]


def check_puzzle(tags, price):
    folder = f"out-{price}"
    command = [os.environ["PROGRAM"], "solve", *map(str, tags), "-p", str(price), "-o", folder]
    ways = subprocess.check_output(command, encoding="utf-8").splitlines()[1:]
    [card], [key] = glob.glob(f"{folder}/*.card.svg"), glob.glob(f"{folder}/*.key.svg")
    assert ElementTree.parse(card).getroot().tag == SVG + "svg"
    trees = ElementTree.parse(key).findall(f".//{SVG}g[@class='tree']")
    assert len(trees) == len(ways) > 0
    for tree in trees:
        check_tree(tree, tags, price)

    # Python's precedence is the usual one, so this checks the printed brackets.
    for way in ways:
        text = way.split(None, 2)[2].translate(str.maketrans("−×÷", "-*/"))
        assert eval(re.sub(r"\d+", r"Fraction(\g<0>)", text)) == price, way


check_puzzle([7], 7)
check_puzzle([2, 3, 7, 8, 25], 113)
check_puzzle([1, 2, 3, 4, 6], 6)  # Hundreds of ways
check_puzzle([6201, 6203, 6205, 6207, 6209], 6201 * 6203 * 6205 * 6207 * 6209)  # Nearly 2^63

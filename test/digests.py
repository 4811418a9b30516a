#!/usr/bin/env python3
"""Guards the output against a change that nobody meant, even in what no other test reads, such as
the sprites' art and the styles. For eight runs on mazes with no boardwalk, a digest covers each byte
of the summary and of an answer key. Of a picture it covers the shapes and their times, but not the
player or the ends of the sprites' ids.

If you meant to change the output, look at it, and then copy in the digests that this prints."""
import hashlib, re, sys
import xml.etree.ElementTree as ElementTree
from helpers import program
from helpers.mazes import FARM

RACES = [
    (FARM, "--bites 2", "0aaa682e2048575a"),
    (FARM, "--bites 2 --at 2", "7b7c0974fea228e5"),
    (FARM, "--bites 2 --at 25-40", "2d4b1d7a645e2096"),
    (FARM, "--bites 2 --trace", "3a257902961b395e"),
    ("S12345\nG~9876\n", "", "d6cc30d9b259253e"),
    ("S12345\nG~9876\n", "--trace", "bf903c63cd8e3bd0"),
    ("S.#.#.\n.9#.#G\n", "--bites 1", "a25d4cf8eb087ef6"),
    ("S.#.#.\n.9#.#G\n", "--bites 1 --trace", "a375e0bf3d456cfe"),
]


def shapes(element, around=()):
    """What's drawn, in order, each with what the groups around it say of its place, look and time."""
    tag = element.tag.split("}")[1]
    settings = around if element.get("class") == "cornrace" else around + tuple(element.items())
    if tag in ("svg", "defs", "g"):
        timing = [item for change in element.findall("{*}set") for item in change.items()]
        return [shape for child in element for shape in shapes(child, settings + tuple(timing))]
    if tag == "set" or element.get("class") == "player":
        return []
    return [(tag, settings, element.text, [(span.items(), span.text) for span in element])]


problems = []
for maze, options, expected in RACES:
    run = program.run(maze, options)
    output = run.stdout
    if "--trace" not in options:
        without_id_suffixes = re.sub(rb"-\d{9,}", b"", output)
        output = repr(shapes(ElementTree.fromstring(without_id_suffixes))).encode()
    digest = hashlib.sha256(output + run.stderr).hexdigest()[:16]
    if digest != expected:
        problems.append(f"{maze!r} {options}: expected {expected}, but got {digest}")

sys.exit("\n".join(problems) or None)

#!/usr/bin/env python3
"""Runs the built program on a long lesson and a very long sentence, and reads its pages as XML."""
import itertools
import os
import pathlib
import random
import subprocess
import xml.etree.ElementTree as ElementTree

PARTS = [("wasi", "house"), ("ñan", "road"), ("t'anta", "<bread>"), ("kuna", "PL"), ("y", "1SG.POSS")]
WORDS = ["a", "the", "house", "R&D", '"quoted"', "niño's", "]]>"]

random.seed(1)
entered = {"form": [], "gloss": [], "translation": []}
spellings = []


def sentence(size):
    marks = [""] + random.choices([" ", "-", "-", "="], k=size - 1)
    parts = random.choices(PARTS, k=size)
    forms = [mark + form for mark, (form, _) in zip(marks, parts)]
    glosses = [mark + gloss for mark, (_, gloss) in zip(marks, parts)]
    words = random.choices(WORDS, k=size)
    links = [f"#{part} > #{random.randint(1, size)}" for part in range(1, size + 1)]
    entered["form"] += [form.strip() for form in forms]
    entered["gloss"] += [gloss.strip() for gloss in glosses]
    entered["translation"] += words
    spellings.append("".join(forms).replace("-", "").replace("=", ""))
    return (
        f"quechua: {''.join(forms)}\ngloss: {''.join(glosses)}\n"
        f"translation: {' '.join(words)}\nlinks: {'; '.join(links)}\n"
    )


lesson = "".join(sentence(20) for _ in range(500)) + sentence(1000)
subprocess.run([os.environ["PROGRAM"], "--out", "pages"], input=lesson.encode(), check=True)

shown = {tier: [] for tier in entered}
for page in sorted(pathlib.Path("pages").iterdir()):
    root = ElementTree.parse(page).getroot()
    assert (root.get("width"), root.get("height")) == ("794", "1123"), page
    for text in root.iter("{http://www.w3.org/2000/svg}text"):
        if text.get("class") in shown:
            shown[text.get("class")].append(text.text)

assert shown == entered

# With --spelling the tiers are the same, and each sentence is spelled once, in order.
subprocess.run([os.environ["PROGRAM"], "--spelling", "--out", "spelled"], input=lesson.encode(), check=True)
texts = [
    text
    for page in sorted(pathlib.Path("spelled").iterdir())
    for text in ElementTree.parse(page).getroot().iter("{http://www.w3.org/2000/svg}text")
]
assert {tier: [text.text for text in texts if text.get("class") == tier] for tier in entered} == entered
runs = itertools.groupby(texts, lambda text: text.get("class"))
assert [" ".join(text.text for text in run) for kind, run in runs if kind == "spelling"] == spellings

# Each answer is printed, and has a blank with its number. Only punctuation is left of the text.
hide = [os.environ["PROGRAM"], "--hide", "quechua,gloss,translation"]
subprocess.run(hide + ["--out", "pages"], input=lesson.encode(), check=True)
printed = subprocess.run(hide + ["--answers"], input=lesson.encode(), check=True, capture_output=True)
sheet = [line.split(" ") for line in printed.stdout.decode().splitlines()]
assert [line[0] for line in sheet] == [f"({number})" for number in range(1, 502)]
cores = [text.strip('-=<>"]') for tier in entered.values() for text in tier]
assert sorted(answer for line in sheet for answer in line[2::2]) == sorted(filter(None, cores))

numbers = []
for page in pathlib.Path("pages").glob("practice-*.svg"):
    for text in ElementTree.parse(page).getroot().iter("{http://www.w3.org/2000/svg}text"):
        if text.get("class") == "blank_number":
            numbers.append(text.text)
        elif text.get("class") in shown:
            assert not any(c.isalnum() for c in text.text), page

assert sorted(numbers) == sorted(number for line in sheet for number in line[1::2])

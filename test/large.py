#!/usr/bin/env python3
"""Runs the built program on a long lesson and a very long sentence, and reads its pages as XML."""
import itertools
import os
import pathlib
import random
import subprocess
import xml.etree.ElementTree as ElementTree

SVG_TEXT = "{http://www.w3.org/2000/svg}text"
PARTS = [("wasi", "house"), ("ñan", "road"), ("t'anta", "<bread>"), ("kuna", "PL"), ("y", "1SG.POSS")]
WORDS = ["a", "the", "house", "R&D", '"quoted"', "niño's", "]]>"]

random.seed(1)
entered = {"form": [], "gloss": [], "translation": []}
spellings = []


def sentence(size):
    marks = [""] + random.choices([" ", "-", "-", "="], k=size - 1)
    parts = random.choices(PARTS, k=size)
    forms = [mark + form for mark, (form, _) in zip(marks, parts)]
    glosses = [mark + gloss for mark, (_, gloss) in zip(marks, parts)]
    words = random.choices(WORDS, k=size)
    links = [f"#{part} > #{random.randint(1, size)}" for part in range(1, size + 1)]
    entered["form"] += [form.strip() for form in forms]
    entered["gloss"] += [gloss.strip() for gloss in glosses]
    entered["translation"] += words
    spellings.append("".join(forms).replace("-", "").replace("=", ""))
    return (
        f"quechua: {''.join(forms)}\ngloss: {''.join(glosses)}\n"
        f"translation: {' '.join(words)}\nlinks: {'; '.join(links)}\n"
    )


lesson = "".join(sentence(20) for _ in range(500)) + sentence(1000)


def run(*arguments):
    """Runs the program on the lesson, and returns what it prints."""
    command = [os.environ["PROGRAM"], *arguments]
    return subprocess.run(command, input=lesson.encode(), check=True, stdout=subprocess.PIPE).stdout.decode()


def read_pages(folder, pattern="*"):
    return [ElementTree.parse(page).getroot() for page in sorted(pathlib.Path(folder).glob(pattern))]


def texts_of(pages):
    """Returns the class and the content of every text, in order."""
    return [(text.get("class"), text.text) for page in pages for text in page.iter(SVG_TEXT)]


def of_class(texts, wanted):
    return [content for kind, content in texts if kind == wanted]


def tiers(texts):
    return {tier: of_class(texts, tier) for tier in entered}


run("--out", "pages")
study = read_pages("pages")
assert {(page.get("width"), page.get("height")) for page in study} == {("794", "1123")}
assert tiers(texts_of(study)) == entered

# With --spelling the tiers are the same, and each sentence is spelled once, in order.
run("--spelling", "--out", "spelled")
spelled = texts_of(read_pages("spelled"))
assert tiers(spelled) == entered
groups = itertools.groupby(spelled, lambda text: text[0])
assert [" ".join(content for _, content in group) for kind, group in groups if kind == "spelling"] == spellings

# Each answer is printed, and has a blank with its number. Only punctuation is left of the text.
hide = ["--hide", "quechua,gloss,translation"]
sheet = [line.split(" ") for line in run(*hide, "--answers").splitlines()]
assert [line[0] for line in sheet] == [f"({number})" for number in range(1, 502)]
cores = [text.strip('-=<>"]') for tier in entered.values() for text in tier]
assert sorted(answer for line in sheet for answer in line[2::2]) == sorted(filter(None, cores))

run(*hide, "--out", "pages")
practice = texts_of(read_pages("pages", "practice-*.svg"))
assert sorted(of_class(practice, "blank_number")) == sorted(number for line in sheet for number in line[1::2])
assert not any(c.isalnum() for tier in tiers(practice).values() for text in tier for c in text)

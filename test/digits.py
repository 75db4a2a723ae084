#!/usr/bin/env python3
"""Draws numbers of every length on each screen that shows them, and has misdrawn.js look at each.

A student scales a row by a long fraction, makes a slip and takes a hint. Her screen is looked at
then and once she has finished, and so are her lecturer's screens and the replay.
"""
import json, os, pathlib, random, sys, tempfile
from fractions import Fraction
import chromium
from harness import PASSWORD, URL, Person, Work, applied, join, server, texts, wait_for, wording_of

rng = random.Random(1)
MISDRAWN = pathlib.Path(__file__).with_name("misdrawn.js").read_text()

# Each has the digits of her multiplier, those of the problem's numbers, and its equations and unknowns.
CASES = [(20, 1, 2, 2), (19, 1, 2, 4), (12, 4, 3, 5), (6, 5, 4, 5), (3, 2, 5, 5), (21, 1, 1, 1)]

# The width, and styles that stand for another device: one with wide fonts, and an older browser.
WIDE_FONTS = ':root { --font-math: "DejaVu Serif" !important; --font-sans: "DejaVu Sans" !important }'
OLD_BROWSER = "input { field-sizing: fixed !important }"
DEVICES = [(320, ""), (320, WIDE_FONTS + OLD_BROWSER), (390, ""), (700, WIDE_FONTS), (1280, WIDE_FONTS)]
faults = []


def any_number(digits):
    return rng.choice([-1, 1]) * rng.randrange(10 ** (digits - 1) + 1, 10 ** digits)


def long_fraction(digits):
    """It's negative, and has that many digits above and below the bar."""
    while True:
        number = -abs(Fraction(any_number(digits), any_number(digits)))
        if min(-number.numerator, number.denominator) >= 10 ** (digits - 1):
            return number


def visit(tab, person, path, ready):
    tab.open(URL + path, person.cookie)
    tab.call("Emulation.setEmulatedMedia", features=[dict(name="prefers-reduced-motion", value="reduce")])
    wait_for(lambda: tab.run(f"!!document.querySelector({json.dumps(ready)})"))
    tab.run("document.adoptedStyleSheets = [new CSSStyleSheet()]")


def look(tab, screen):
    for width, styles in DEVICES:
        tab.call("Emulation.setDeviceMetricsOverride", width=width, height=800, deviceScaleFactor=1, mobile=width < 600)
        tab.run(f"document.adoptedStyleSheets[0].replaceSync({json.dumps(styles)})")
        faults.extend(f"{screen}, at {width}: {fault}" for fault in tab.run(f"({MISDRAWN})()"))


def try_case(tab, lee, ann, long, short, equations, unknowns):
    start = [[Fraction(any_number(short)) for _ in range(unknowns + 1)] for _ in range(equations)]
    start[0][:2] = Fraction(7), Fraction(1)
    id = lee.call("authoring/add", wording=wording_of(start))
    lee.call("authoring/set_published", seen=lee.call("authoring/one", id=id), is_published=True)
    work = Work(ann, id, start)
    work.take_step(dict(kind="scale", row=0, factor=str(long_fraction(long))))
    ann.call("working/ask_for_hint", id=id, turn=work.turn)
    move = work.progress()["hint"]["move"]
    wrong = applied(work.table, move)
    wrong[move["row"]] = [long_fraction(long) for _ in wrong[0]]
    assert work.submit(move, texts(wrong))["wrong"]

    visit(tab, ann, f"/work/{id}", ".slip")
    look(tab, "her step")
    work.follow_hints()
    for person, path, ready, screen in [
        (ann, f"/work/{id}", ".answer", "her answer"),
        (ann, "/", ".equations", "her list"),
        (lee, f"/problems/{id}", ".answer", "the problem"),
        (lee, f"/problems/{id}/edit", ".answer", "the editor"),
    ]:
        visit(tab, person, path, ready)
        look(tab, screen)

    [line] = lee.call("results/report", id=id)["students"]
    visit(tab, lee, f"/problems/{id}/attempts/{line['id']}", ".timeline")
    for frame in [1, 2, 3, 4, -1]:
        tab.run(f"[...document.querySelectorAll('.timeline button')].at({frame}).click()")
        look(tab, "the replay")


if not chromium.PROGRAM:
    pathlib.Path(os.environ["SKIP_FILE"]).write_text("It needs Chromium.")
    sys.exit()

with tempfile.TemporaryDirectory(ignore_cleanup_errors=True) as folder, server(folder), chromium.open_tab(folder) as tab:
    lee, ann = Person(), join(folder)
    lee.call("account/sign_in", email="lee@example.com", password=PASSWORD)
    for case in CASES:
        try_case(tab, lee, ann, *case)

if faults:
    sys.exit("\n".join([f"{len(faults)} faults, such as:", *faults[:: len(faults) // 30 + 1]]))

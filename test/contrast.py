#!/usr/bin/env python3
"""Reads back from the screen how seals look with forced colors, as in Windows' contrast themes."""
import itertools
import json
import sys

sys.dont_write_bytecode = True
from support.chromium import open_tab

THEMES = ["light", "dark"]

# For each match, a square of 20 by 20 samples, which are true where it stands out from its corner.
INK = """async (png, selector) => {
  const bytes = Uint8Array.from(atob(png), letter => letter.charCodeAt(0))
  const picture = await createImageBitmap(new Blob([bytes]))
  return [...document.querySelectorAll(selector)].map(mark => {
    const box = mark.getBoundingClientRect()
    const pen = new OffscreenCanvas(20, 20).getContext("2d")
    pen.filter = "grayscale(1)"
    pen.drawImage(picture, box.x, box.y, box.width, box.height, 0, 0, 20, 20)
    const grays = [...pen.getImageData(0, 0, 20, 20).data].filter((_, at) => at % 4 == 0)
    return grays.map(gray => Math.abs(gray - grays[0]) > 64)
  })
}"""


def force_colors(tab, theme):
    features = {"forced-colors": "active", "prefers-color-scheme": theme}
    tab.send(
        "Emulation.setEmulatedMedia",
        features=[{"name": name, "value": value} for name, value in features.items()],
    )


def ink_of(tab, selector):
    tab.run("Promise.allSettled(document.getAnimations().map(animation => animation.finished))")
    png = tab.send("Page.captureScreenshot")["data"]
    return tab.run(f"({INK})({png!r}, {selector!r})")


def middle_of(ink):
    return [ink[20 * row + column] for row in range(5, 15) for column in range(5, 15)]


def shape_of(ink):
    """A disc is X, a ring is o, nothing at all is a space, and anything else is ?."""
    if not any(ink):
        return " "
    return "X" if all(middle_of(ink)) else "?" if any(middle_of(ink)) else "o"


def open_skies(tab, seals):
    logbook = {"entries": [{"sky": sky, "seals": count} for sky, count in seals.items()]}
    tab.visit("/")
    tab.run(f"localStorage.logbook = {json.dumps(logbook)!r}")
    tab.visit("/?sky=1")
    tab.click("Skies")
    tab.wait_for(".wild .pips")


def test_skies_shows_earned_seals_as_discs(tab):
    open_skies(tab, {1: 3, 2: 1, 9: 3})
    assert tab.run("document.querySelector('.total').textContent") == "7 seals in all"
    for theme in THEMES:
        force_colors(tab, theme)
        shapes = "".join(map(shape_of, ink_of(tab, ".pips span")))
        skies = [shapes[at:at + 3] for at in range(0, len(shapes), 3)]
        assert skies == ["XXX", "Xoo", "ooo", "ooo", "ooo", "ooo", "XXX"], (theme, skies)


def check_told_apart(theme, earned, missing):
    """Whatever seals look like, each can be seen, and no earned one looks like a missing one."""
    assert earned and missing
    assert all(any(ink) for ink in earned + missing), f"a seal can't be seen in the {theme} theme"
    for one, other in itertools.product(earned, missing):
        unlike = sum(a != b for a, b in zip(middle_of(one), middle_of(other)))
        assert unlike >= 10, f"an earned seal looks like a missing one in the {theme} theme"


def test_any_count_of_seals_can_be_read_in_skies(tab):
    open_skies(tab, {sky: sky % 4 for sky in range(1, 11)})
    for theme in THEMES:
        force_colors(tab, theme)
        check_told_apart(theme, ink_of(tab, ".pips .won"), ink_of(tab, ".pips :not(.won)"))


def seals_in_report(tab, label):
    tab.wait_for(".report")
    inks = {}
    for theme in THEMES:
        force_colors(tab, theme)
        inks[theme] = ink_of(tab, f".report [aria-label='{label}']")
    return inks


def test_a_reports_seals_can_be_read(tab):
    tab.visit("/?sky=1")
    tab.click("Take off")
    missing = seals_in_report(tab, "Not earned")
    tab.click("Watch the weaver")
    tab.wait_for(".outlook", "Garden: glide in")
    tab.click("Take the thread")
    tab.click("Fly on")
    earned = seals_in_report(tab, "Earned")
    for theme in THEMES:
        check_told_apart(theme, earned[theme], missing[theme])


for test in [
    test_a_reports_seals_can_be_read,
    test_any_count_of_seals_can_be_read_in_skies,
    test_skies_shows_earned_seals_as_discs,
]:
    with open_tab() as tab:
        test(tab)

#!/usr/bin/env python3
"""Presses keys of other layouts on the built page.

A page test can't say where on the keyboard a letter is, so this drives Chromium itself.
"""
import sys

sys.dont_write_bytecode = True
from driver import main

ALT, CTRL, SHIFT = 1, 2, 8

# What each layout types in the places of a US keyboard's Z, Y, R, H, M and L. Some of the Hindi
# and Thai letters are vowel signs and tone marks.
PLACES = ["KeyZ", "KeyY", "KeyR", "KeyH", "KeyM", "KeyL"]
NOT_LATIN = ["янкрьд", "ЯНКРЬД", "ζυρημλ", "זטריצך", "ئغقاةم", "\u0946ब\u0940पसत", "ผ\u0e31พ\u0e49ทส"]

# Where each Latin layout has z, y, r, h, m and l: US, French and Dvorak.
LATIN = [
    PLACES,
    ["KeyW", "KeyY", "KeyR", "KeyH", "Semicolon", "KeyL"],
    ["Slash", "KeyT", "KeyO", "KeyJ", "KeyM", "KeyP"],
]


def flip(tab):
    """Flips between the snake's two ends, and returns the count of moves."""
    return [tab.press(key, key) for key in ["ArrowRight", "Enter", "ArrowLeft", "Enter"]][-1]


def reload_level_3(tab):
    tab.reload()
    assert tab.text_of("header h2") == "3. The Whole Length"


def play(tab, address):
    tab.visit(address)
    tab.wait_for("header h2", "1. First Shade")
    tab.run("""localStorage["sidewinder-steps"] = '{"last_played":"The Whole Length"}'""")
    reload_level_3(tab)

    assert flip(tab) == "1"
    assert tab.press("я", "KeyZ") == "0", "the Russian key in Z's place should undo"
    assert flip(tab) == "1"
    assert tab.press("y", "KeyZ") == "1", "the German key in Z's place shouldn't undo"
    assert tab.press("z", "KeyY") == "0", "the German z should undo"

    for letters in NOT_LATIN:
        try_shortcuts(tab, zip(letters, PLACES))
    for places in LATIN:
        try_shortcuts(tab, zip("zyrhml", places))

    # Latin letters, and keys that type no letter, don't go by their place.
    assert flip(tab) == "1"
    for key in ["w", "é", "ı", "ß", "µ", ";", "«", "؟", "٣", "Dead"]:
        assert tab.press(key, "KeyZ") == "1", f"{key} shouldn't undo"
    assert tab.press("Ω", "KeyZ", ALT) == tab.press("Я", "KeyZ", SHIFT) == "1"

    # Thai has a letter in the place of the question mark.
    tab.press("ฦ", "Slash", SHIFT)
    assert tab.text_of("dialog h2") == "How to play"


def try_shortcuts(tab, keys):
    undo, redo, restart, hint, sound, levels = keys
    counts = [flip(tab), tab.press(*undo), tab.press(*redo), tab.press(*restart)]
    counts += [tab.press(*undo, CTRL), tab.press(*undo, CTRL | SHIFT)]
    assert counts == ["1", "0", "1", "0", "1", "0"], (undo, counts)

    tab.press(*hint)
    assert tab.text_of(".advice").endswith("the glow."), hint
    for is_on in ["false", "true"]:
        tab.press(*sound)
        assert tab.run("document.querySelector('[aria-label=Sound]').ariaPressed") == is_on, sound
    tab.press(*levels)
    assert tab.text_of("dialog h2") == "Levels", levels

    # The hint would otherwise still be on show for the next layout.
    reload_level_3(tab)


main(play)

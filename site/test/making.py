#!/usr/bin/env python3
"""Finds par and opens links on the built page.

A page test runs no real worker, and can't have the clipboard refuse, so this drives Chromium itself.
"""
import json
import sys
import time

sys.dont_write_bytecode = True
from driver import LEVEL_13, link_to, main

TOO_HARD = "Too hard to work out. Try a simpler level."
LEVEL_16 = "s87sssss-sss6ssxso-ssss5ssbso-ss34sxsbb-ss2ssxxsss-s1ssssssh-sssobssshh"


def give_up_on_a_hard_level(tab):
    tab.run("""localStorage["sidewinder-steps"] = '{"last_played":"Four to Bed"}'""")
    tab.reload()
    tab.wait_for("header h2", "16. Four to Bed")
    for label in ["Levels", "Make a level", "Beetle"]:
        tab.click(label)
    for key in ["ArrowRight", "Enter"]:
        tab.press(key, key)

    tab.click("Find par")
    tab.click("Cancel")
    assert tab.text_of("#verdict") == "No par yet"
    assert tab.text_of(".advice") == "Spot 1 of row 1: a beetle."

    began, answers = time.monotonic(), 0
    tab.click("Find par")
    while tab.text_of("#verdict") == "Working it out…":
        answers += 1
        time.sleep(0.05)
    assert tab.text_of("#verdict") == TOO_HARD
    assert answers >= 5, "the page should respond during a search"
    print(f"gave up after {time.monotonic() - began:.1f} s")
    for label in ["Leave", "Lose my edits"]:
        tab.click(label)


def make_from_the_hardest_level(tab):
    game = json.dumps({"level": "Four to Bed", "moves": [{"flip": [5, 7]}]})
    tab.run(f"localStorage['sidewinder-steps-game'] = {json.dumps(game)}")
    tab.reload()
    tab.wait_for("#moves", "1")

    began = time.monotonic()
    for label in ["Levels", "Make from here"]:
        tab.click(label)
    while tab.text_of("#verdict") == "Working it out…":
        time.sleep(0.05)
    assert tab.text_of("#verdict") == "Par 5"
    print(f"found the par after {time.monotonic() - began:.1f} s")
    tab.click("Leave")
    assert tab.text_of("#moves") == "1"


def open_links(tab, address):
    # This level can be won, but is too hard for the editor to have saved.
    tab.visit(address + link_to(LEVEL_16, "Too hard"))
    tab.wait_for(".notice", "That link isn't a level.")

    link = address + link_to(LEVEL_13, "Горячий <b>&#%")
    tab.load(link)
    tab.wait_for("header h2", "Горячий <b>&#%")
    assert tab.text_of("#par") == "5" and tab.run("location.href") == address

    tab.run("navigator.clipboard.writeText = () => Promise.reject(new Error('refused'))")
    for label in ["Levels", "Copy link"]:
        tab.click(label)
    selected = "(f => f.value.slice(f.selectionStart, f.selectionEnd))(document.activeElement)"
    assert tab.run(selected) == link, "a link that can't be copied should be shown, and selected"


def play(tab, address):
    tab.visit(address)
    tab.wait_for("header h2", "1. First Shade")
    give_up_on_a_hard_level(tab)
    make_from_the_hardest_level(tab)
    open_links(tab, address)


main(play)

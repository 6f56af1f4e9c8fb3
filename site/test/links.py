#!/usr/bin/env python3
"""Opens links and tiles on the built page, while the search's script can't be loaded.

A page test's search always starts, and its address can't have a doubled slash, so this drives
Chromium itself.
"""
import sys

sys.dont_write_bytecode = True
from keyboards import Files, main
from making import LEVEL_13, click, link_to, text_of

GIFT = "#ssosss-sssbhhs-sssshhss-65ssxss-ss4321ss-ssssssx.R2lmdA.2ac471c8"
FAILURE = "The search couldn't be started. Check your connection, and try again."


def load(tab, address):
    tab.call("Page.navigate", url="about:blank")
    tab.wait_for("body", "")
    tab.call("Page.navigate", url=address)


def start_afresh(tab, address):
    load(tab, address)
    tab.wait_for("header h1", "Sidewinder Steps")
    tab.run("localStorage.clear()")


def standing(tab):
    """Waits for any check, and returns the title and the count."""
    tab.wait_for(".tally dt", "Moves")
    return [text_of(tab, "header h2"), text_of(tab, "#moves")]


def reload(tab):
    tab.run("document.querySelector('main').remove()")
    tab.call("Page.reload")
    return standing(tab)


def pick_tile(tab, title):
    click(tab, "Levels")
    tab.run(f"[...document.querySelectorAll('.tile b')].find(b => b.textContent == '{title}').click()")
    tab.wait_for("header h2", title)


def flip_from_head(tab, segment):
    for key in ["ArrowRight", "Enter"]:
        tab.press(key, key)
    while not text_of(tab, ".advice").startswith(f"Flip between segments 1 and {segment}"):
        tab.press("ArrowRight", "ArrowRight")
    assert tab.press("Enter", "Enter") == "1"


def fail_to_open_gift(tab, address):
    start_afresh(tab, address)
    Files.can_load_search = False
    load(tab, address + GIFT)
    tab.wait_for(".notice", FAILURE)
    Files.can_load_search = True
    click(tab, "Levels")
    assert text_of(tab, ".made") is None
    tab.run("document.querySelector('[aria-label=Close]').click()")


def expect_later_game_kept(tab):
    pick_tile(tab, "7. Room for Two")
    flip_from_head(tab, 6)
    assert reload(tab) == ["7. Room for Two", "1"], "the link shouldn't open again at a reload"


def go_on_by_tile(tab, address):
    load(tab, address + link_to(LEVEL_13, "Long"))
    assert standing(tab) == ["Long", "0"]
    flip_from_head(tab, 3)
    Files.can_load_search = False
    assert reload(tab) == ["1. First Shade", "0"] and text_of(tab, ".notice") == FAILURE
    Files.can_load_search = True
    pick_tile(tab, "Long")
    assert standing(tab) == ["Long", "1"] and text_of(tab, ".notice") is None


def play(tab, address):
    go_on_by_tile(tab, address)

    fail_to_open_gift(tab, address)
    expect_later_game_kept(tab)

    fail_to_open_gift(tab, address)
    assert tab.run("location.href") == address
    tab.call("Page.navigate", url=address + GIFT)
    tab.wait_for("header h2", "Gift")
    assert standing(tab) == ["Gift", "0"] and text_of(tab, ".notice") is None

    start_afresh(tab, address)
    load(tab, address + "/" + GIFT)
    assert standing(tab) == ["Gift", "0"]
    expect_later_game_kept(tab)


main(play)

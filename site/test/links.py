#!/usr/bin/env python3
"""Opens links and tiles on the built page, while the search's script can't be loaded.

A page test's search always starts, and its address can't have a doubled slash, so this drives
Chromium itself.
"""
import sys

sys.dont_write_bytecode = True
from driver import LEVEL_13, Files, link_to, main

GIFT = "#ssosss-sssbhhs-sssshhss-65ssxss-ss4321ss-ssssssx.R2lmdA.2ac471c8"
FAILURE = "The search couldn't be started. Check your connection, and try again."


class FlakyFiles(Files):
    can_load_search = True

    def do_GET(self):
        if "worker" in self.path and not FlakyFiles.can_load_search:
            return self.send_error(503)
        super().do_GET()

    def end_headers(self):
        # A script that the browser had kept would load whatever the connection.
        if "worker" in self.path:
            self.send_header("Cache-Control", "no-store")
        super().end_headers()


def start_afresh(tab, address):
    tab.load(address)
    tab.wait_for("header h1", "Sidewinder Steps")
    tab.run("localStorage.clear()")


def title_and_count(tab):
    """Waits for any check first."""
    tab.wait_for(".tally dt", "Moves")
    return [tab.text_of("header h2"), tab.text_of("#moves")]


def pick_tile(tab, title):
    tab.click("Levels")
    tab.run(f"[...document.querySelectorAll('.tile b')].find(b => b.textContent == '{title}').click()")
    tab.wait_for("header h2", title)


def flip_from_head(tab, segment):
    for key in ["ArrowRight", "Enter"]:
        tab.press(key, key)
    while not tab.text_of(".advice").startswith(f"Flip between segments 1 and {segment}"):
        tab.press("ArrowRight", "ArrowRight")
    assert tab.press("Enter", "Enter") == "1"


def fail_to_open_gift(tab, address):
    start_afresh(tab, address)
    FlakyFiles.can_load_search = False
    tab.load(address + GIFT)
    tab.wait_for(".notice", FAILURE)
    FlakyFiles.can_load_search = True
    tab.click("Levels")
    assert tab.text_of(".made") is None
    tab.run("document.querySelector('[aria-label=Close]').click()")


def expect_later_game_kept(tab):
    pick_tile(tab, "7. Room for Two")
    flip_from_head(tab, 6)
    tab.reload()
    assert title_and_count(tab) == ["7. Room for Two", "1"], "the link shouldn't open again"


def go_on_by_tile(tab, address):
    tab.load(address + link_to(LEVEL_13, "Long"))
    assert title_and_count(tab) == ["Long", "0"]
    flip_from_head(tab, 3)
    FlakyFiles.can_load_search = False
    tab.reload()
    assert title_and_count(tab) == ["1. First Shade", "0"] and tab.text_of(".notice") == FAILURE
    FlakyFiles.can_load_search = True
    pick_tile(tab, "Long")
    assert title_and_count(tab) == ["Long", "1"] and tab.text_of(".notice") is None


def play(tab, address):
    go_on_by_tile(tab, address)

    fail_to_open_gift(tab, address)
    expect_later_game_kept(tab)

    fail_to_open_gift(tab, address)
    assert tab.run("location.href") == address
    tab.visit(address + GIFT)
    tab.wait_for("header h2", "Gift")
    assert title_and_count(tab) == ["Gift", "0"] and tab.text_of(".notice") is None

    start_afresh(tab, address)
    tab.load(address + "/" + GIFT)
    assert title_and_count(tab) == ["Gift", "0"]
    expect_later_game_kept(tab)


main(play, FlakyFiles)

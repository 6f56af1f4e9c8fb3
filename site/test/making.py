#!/usr/bin/env python3
"""Finds par and opens links on the built page.

A page test runs no real worker, and can't have the clipboard refuse, so this drives Chromium itself.
"""
import base64
import json
import sys
import time
import zlib

sys.dont_write_bytecode = True
from keyboards import main

TOO_HARD = "Too hard to work out. Try a simpler level."
LEVEL_13 = "sssssoso-s8sssbxss-s7sssssbsh-s65sxsssh-sss4sssbhh-ss3sssxso-12ssssss"
LEVEL_16 = "s87sssss-sss6ssxso-ssss5ssbso-ss34sxsbb-ss2ssxxsss-s1ssssssh-sssobssshh"


def text_of(tab, selector):
    return tab.run(f"document.querySelector('{selector}')?.textContent")


def click(tab, label):
    tab.run(f"""[...document.querySelectorAll('button')]
        .find(button => button.textContent == {json.dumps(label)}).click()""")
    tab.run("new Promise(done => requestAnimationFrame(() => requestAnimationFrame(done)))")


def link_to(code, name):
    body = f"{code}.{base64.urlsafe_b64encode(name.encode()).decode().rstrip('=')}"
    return f"#{body}.{zlib.crc32(body.encode()):08x}"


def give_up_on_a_hard_level(tab):
    tab.run("""localStorage["sidewinder-steps"] = '{"last_played":"Four to Bed"}'""")
    tab.call("Page.reload")
    tab.wait_for("header h2", "16. Four to Bed")
    for label in ["Levels", "Make a level", "Beetle"]:
        click(tab, label)
    for key in ["ArrowRight", "Enter"]:
        tab.press(key, key)

    click(tab, "Find par")
    click(tab, "Cancel")
    assert text_of(tab, "#verdict") == "No par yet"
    assert text_of(tab, ".advice") == "Spot 1 of row 1: a beetle."

    began, answers = time.monotonic(), 0
    click(tab, "Find par")
    while text_of(tab, "#verdict") == "Working it out…":
        answers += 1
        time.sleep(0.05)
    assert text_of(tab, "#verdict") == TOO_HARD
    assert answers >= 5, "the page should respond during a search"
    print(f"gave up after {time.monotonic() - began:.1f} s")
    for label in ["Leave", "Lose my edits"]:
        click(tab, label)


def make_from_the_hardest_level(tab):
    game = json.dumps({"level": "Four to Bed", "moves": [{"flip": [5, 7]}]})
    tab.run(f"localStorage['sidewinder-steps-game'] = {json.dumps(game)}")
    tab.call("Page.reload")
    tab.wait_for("#moves", "1")

    began = time.monotonic()
    for label in ["Levels", "Make from here"]:
        click(tab, label)
    while text_of(tab, "#verdict") == "Working it out…":
        time.sleep(0.05)
    assert text_of(tab, "#verdict") == "Par 5"
    print(f"found the par after {time.monotonic() - began:.1f} s")
    click(tab, "Leave")
    assert text_of(tab, "#moves") == "1"


def open_links(tab, address):
    # This level can be won, but is too hard for the editor to have saved.
    tab.call("Page.navigate", url=address + link_to(LEVEL_16, "Too hard"))
    tab.wait_for(".notice", "That link isn't a level.")

    link = address + link_to(LEVEL_13, "Горячий <b>&#%")
    tab.call("Page.navigate", url="about:blank")
    tab.call("Page.navigate", url=link)
    tab.wait_for("header h2", "Горячий <b>&#%")
    assert text_of(tab, "#par") == "5" and tab.run("location.href") == address

    tab.run("navigator.clipboard.writeText = () => Promise.reject(new Error('refused'))")
    for label in ["Levels", "Copy link"]:
        click(tab, label)
    selected = "(f => f.value.slice(f.selectionStart, f.selectionEnd))(document.activeElement)"
    assert tab.run(selected) == link, "a link that can't be copied should be shown, and selected"


def play(tab, address):
    tab.call("Page.navigate", url=address)
    tab.wait_for("header h2", "1. First Shade")
    give_up_on_a_hard_level(tab)
    make_from_the_hardest_level(tab)
    open_links(tab, address)


if __name__ == "__main__":
    main(play)

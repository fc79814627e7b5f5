#!/usr/bin/env python3
"""Plays the built page in a tab that's behind another, in real time, and times its silences.

    stet build && slow/background.py

It takes about nine minutes, since a browser slows a hidden tab further after five.
"""
import time

from shared import NOTE_TIMER, chromium

BAR = 240 / 112


def first_light(browser):
    browser.open_afresh()
    browser.click("[aria-label=Dusk]")
    browser.click("[aria-label=Undo]")
    return browser.run("JSON.parse(localStorage.brood)")


def play_behind(browser, seconds):
    browser.click(".play")
    with browser.behind_another_tab():
        time.sleep(seconds)
    return browser.run("bars"), [note["heard"] for note in browser.run("notes")]


def lasts(title, seconds, expected):
    is_good = bool(seconds) and all(abs(each - expected) < 1 for each in seconds)
    took = ", ".join(f"{each:.1f}" for each in seconds) or "too many"
    print(f"{'ok' if is_good else 'FAILED'}: {title} took {took} seconds, and should take {expected:.1f}.")
    return is_good


def check(browser):
    browser.on_each_page(NOTE_TIMER + chromium.BAR_TIMER)
    brood = first_light(browser)

    browser.open({**brood, "passage": {"first": 1, "last": 60}})
    browser.click("[role=switch]")
    bars, notes = play_behind(browser, 3 * 60 * BAR + 5)
    rounds, silences = ([at for bar, at in bars if bar == first] for first in [1, 26])

    # Bar 1 is shown as soon as Loop is on, so the first round is timed from its first note.
    rounds[0] = notes[0]
    spans = list(zip(silences, rounds[1:]))
    results = [
        len(spans) == 3,
        lasts("bars 26 to 60", [end - start for start, end in spans], 35 * BAR),
        lasts("each round", [b - a for a, b in zip(rounds, rounds[1:])], 60 * BAR),
    ]
    strays = [note for note in notes for start, end in spans if start + 0.1 < note < end - 0.1]
    print(f"{'FAILED' if strays else 'ok'}: {len(strays)} notes began in a silent bar.")

    next(each for each in brood["ducklings"] if each["name"] == "wren")["boosts"] = [[57, 1]]
    browser.open(brood)
    _, notes = play_behind(browser, 56 * BAR + 5)
    after_lull = [note - notes[0] for note in notes if note - notes[0] > 26 * BAR]
    results.append(lasts("from Pip in bar 1 to Wren in bar 57", after_lull[:1], 56 * BAR))
    return all(results) and not strays


chromium.run(check, seconds=700)

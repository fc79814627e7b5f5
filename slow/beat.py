#!/usr/bin/env python3
"""Plays the built page in Chromium, in real time, and checks when its notes begin.

    stet build && slow/beat.py [SLOWDOWN]

The gate's tests have a simulated clock, so they can't see the page being too slow for the beat. This
can, but it needs a machine that's otherwise idle. SLOWDOWN makes the page that many times slower.
"""
import collections, sys, time

from shared import NOTE_TIMER, chromium

TEMPO = 160
STEP = 15 / TEMPO


def duckling(name, voice, part, **rule):
    return {"name": name, "voice": voice, "part": part, "swim_bars": 8, "rest_bars": 1, **rule}


# The drummers rest in different bars, so every step has a note. Wren is left waiting, so each change
# also looks for a suggestion. The hum's chords are the slowest notes to make.
BROOD = {"mood": "morning", "tempo": TEMPO, "ducklings": [
    duckling("moss", "hum", "3.......5.......", watches=["pip", "wren"], needs=2),
    duckling("pip", "drums", "1777477717774777"),
    duckling("otis", "drums", "6666666666666666", swim_bars=7),
    duckling("mabel", "hum", "1..............."),
    duckling("juno", "bells", "6..4..5.8...3..."),
    duckling("fen", "harp", "1468146814681468"),
    duckling("biscuit", "quack", "2.6...6...4.6..."),
    duckling("wren", "flute", "6.....5.8...7.5.", watches=["pip", "otis", "moss", "fen"], needs=4),
]}


def with_rules(**rules):
    return {**BROOD, "ducklings": [{**each, **rules.get(each["name"], {})} for each in BROOD["ducklings"]]}


# With Mabel's longer rest there's no pattern, so every period is tried. Biscuit and Wren swim once
# and are left waiting, which leaves more ties than are played out.
NO_PATTERN = with_rules(
    mabel={"rest_bars": 3},
    biscuit={"watches": ["wren"], "needs": 1, "rest_bars": 8},
    wren={"watches": ["biscuit"], "needs": 1, "rest_bars": 8, "boosts": [[1, 1]]})


# Passages are typed in while this is playing, so its tempo and its drummers are the same.
LOOPED = {**BROOD, "passage": {"first": 8, "last": 9}}

# Seven hums wait for each other, so "Everybody in" brings in the most long notes that it can.
HUMMERS = ["otis", "mabel", "juno", "fen", "biscuit", "wren", "moss"]
CHOIR = {**BROOD, "ducklings": [duckling("pip", "drums", "1777477717774777")] + [
    duckling(name, "hum", f"{row}" + "." * 15, watches=[other for other in HUMMERS if other != name], needs=2)
    for row, name in enumerate(HUMMERS, 1)]}

# Otis is selected, since he's listed first.
OTIS_FIRST = {**CHOIR, "ducklings": CHOIR["ducklings"][1:] + CHOIR["ducklings"][:1]}


class Take:
    """Plays a brood while `meanwhile` does something to the page, and keeps what was heard."""

    def __init__(self, browser, brood, meanwhile):
        browser.open(brood)
        browser.click(".play")

        # The audio's clock takes a moment to start.
        time.sleep(3)
        browser.run("notes.length = 0")
        meanwhile(browser)
        time.sleep(2)
        notes = browser.run("notes")
        self.shown = browser.run("document.querySelector('.now').textContent")

        heard = [note for note in notes if "stopped" not in note]
        notes_in_step = collections.Counter(note["due"] for note in heard)
        steps = sorted(notes_in_step)
        assert len(steps) > 40, "too little was played"
        self.gaps = [b - a for a, b in zip(steps, steps[1:])]
        self.most_at_once = max(notes_in_step.values())
        self.least_lead = min(note["due"] - note["cued"] for note in heard)
        self.taken_back = [note for note in notes if "stopped" in note]

    def odd_gaps(self):
        return [gap for gap in self.gaps if abs(gap - STEP) >= 0.001]

    def is_even(self):
        return not self.odd_gaps() and self.least_lead >= 0

    def report(self, title, is_good):
        print(f"{'ok' if is_good else 'FAILED'}: {title}. Steps were {min(self.gaps) * 1000:.1f} to "
              f"{max(self.gaps) * 1000:.1f} ms apart, and the closest cue was {self.least_lead * 1000:.0f} ms ahead.")
        return is_good


# What's done to the page while it plays.

def change_rules(browser):
    for round in range(4):
        for label in ["Needs 1 swimmer", "Swims 5 bars", "Dusk", "Needs 2 swimmers", "Night"]:
            time.sleep(0.41 + 0.07 * round)
            browser.click(f"[aria-label='{label}']")


def loop_and_change_rules(browser):
    browser.click("[role=switch]")
    change_rules(browser)


def change_passages(browser):
    """The changes fall all through a bar, so some come after the next bar has been cued."""
    browser.click("[role=switch]")
    for round in range(60):
        time.sleep(0.27)
        browser.run(f"""for (const field of document.querySelectorAll("[aria-label=Passage] [inputmode]")) {{
          field.value = {1 + 7 * round};
          for (const kind of ["input", "change"]) field.dispatchEvent(new Event(kind, {{bubbles: true}}));
        }}""")


def press_in_bar_3(button, step):
    """Presses the button so many steps into bar 3."""
    def meanwhile(browser):
        browser.run(f"""const watch = setInterval(() => {{
          if (document.querySelector(".now strong").textContent !== "Bar 3") return;
          clearInterval(watch);
          setTimeout(() => document.querySelector("{button}").click(), {step * STEP * 1000});
        }}, 2)""")
        time.sleep(2.5)
    return meanwhile


def hold_up(browser):
    time.sleep(1)
    browser.run("for (const end = performance.now() + 1500; performance.now() < end; );")
    time.sleep(2)


def stop_audio(browser):
    time.sleep(1)
    browser.run("audio.suspend()")
    time.sleep(4)
    browser.run("audio.resume()")
    time.sleep(2)


# The cases. Each prints a line, and returns whether it passed.

def rules_change(browser, kind, brood):
    take = Take(browser, brood, change_rules)
    return take.report(f"with {kind}, the beat stays even while rules are changed", take.is_even())


def loop_comes_round(browser):
    take = Take(browser, LOOPED, loop_and_change_rules)
    is_round = take.shown.startswith(("Bar 8 ", "Bar 9 "))
    return take.report("the beat stays even as a loop comes round", take.is_even() and is_round)


def passage_changes(browser):
    take = Take(browser, LOOPED, change_passages)
    are_in_time = all(note["stopped"] < note["due"] for note in take.taken_back)
    title = f"it stays even as the passage changes, with {len(take.taken_back)} notes taken back in time"
    return take.report(title, take.is_even() and are_in_time)


def everybody_comes_in(browser, step):
    take = Take(browser, CHOIR, press_in_bar_3(".everybody", step))
    are_in = take.shown.endswith(" 8 in the pond")

    # The 21 notes of the hums all begin together, unless the press was too late for the first step.
    are_heard = step > 15.5 or take.most_at_once > 21
    title = f"it stays even as everybody is called in at step {step}"
    return take.report(title, take.is_even() and are_in and are_heard)


def one_comes_in(browser, step):
    take = Take(browser, OTIS_FIRST, press_in_bar_3(".boosts button", step))

    # Otis's chord, Pip's kick and the plop are five notes.
    title = f"Jump next bar at step {step} is heard once, from the first step"
    return take.report(title, take.is_even() and take.most_at_once == 5)


def page_is_held_up(browser):
    take = Take(browser, BROOD, hold_up)
    odd = take.odd_gaps()
    return take.report("a hold-up makes one gap, and no rush", len(odd) == 1 and 1.3 < odd[0] < 1.7)


def audio_is_stopped(browser):
    take = Take(browser, BROOD, stop_audio)

    # The step after the stop may come a little early, since the audio's clock is found afresh.
    is_spread = sum(gap < STEP - 0.001 for gap in take.gaps) <= 1
    return take.report("notes don't pile up while the browser stops the audio", is_spread)


def check(browser):
    browser.on_each_page(NOTE_TIMER)
    browser.call("Emulation.setCPUThrottlingRate", rate=float(sys.argv[1]) if sys.argv[1:] else 1)

    # A sound is only slow the first time that it's made, so each case opens a page of its own.
    return all([
        rules_change(browser, "a pattern", BROOD),
        rules_change(browser, "no pattern", NO_PATTERN),
        loop_comes_round(browser),
        passage_changes(browser),
        *(everybody_comes_in(browser, step) for step in [8, 14.6, 14.8, 15.2, 15.7]),
        *(one_comes_in(browser, step) for step in [14.8, 15.2]),
        page_is_held_up(browser),
        audio_is_stopped(browser),
    ])


chromium.run(check)

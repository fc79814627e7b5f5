#!/usr/bin/env python3
"""Plays the built page in Chromium, in real time, and checks when its notes begin.

    stet build && slow/beat.py [SLOWDOWN]

The gate's tests have a simulated clock, so they can't see the page being too slow for the beat. This
can, but it needs a machine that's otherwise idle. SLOWDOWN makes the page that many times slower.
"""
import sys, time

import chromium

TEMPO = 160
STEP = 15 / TEMPO


def duckling(name, voice, part, **rule):
    return {"name": name, "voice": voice, "part": part, "swim_bars": 8, "rest_bars": 1, **rule}


# The drummers rest in different bars, so every step has a note. Wren is left waiting, so each change
# also looks for a suggestion. The hum's chords are the slowest notes to make.
BROOD = {"mood": "morning", "tempo": TEMPO, "ducklings": [
    duckling("moss", "hum", "3.......5.......", watches=["pip", "wren"], needs=2),
    duckling("pip", "drums", "1777477717774777"),
    duckling("otis", "drums", "6666666666666666", swim_bars=7),
    duckling("mabel", "hum", "1..............."),
    duckling("juno", "bells", "6..4..5.8...3..."),
    duckling("fen", "harp", "1468146814681468"),
    duckling("biscuit", "quack", "2.6...6...4.6..."),
    duckling("wren", "flute", "6.....5.8...7.5.", watches=["pip", "otis", "moss", "fen"], needs=4),
]}


def with_rules(**rules):
    return {**BROOD, "ducklings": [{**each, **rules.get(each["name"], {})} for each in BROOD["ducklings"]]}


# With Mabel's longer rest there's no pattern, so every period is tried. Biscuit and Wren swim once
# and drop out, which leaves more ties than are played out.
DROPOUTS = with_rules(
    mabel={"rest_bars": 3},
    biscuit={"watches": ["wren"], "needs": 1, "rest_bars": 8},
    wren={"watches": ["biscuit"], "needs": 1, "rest_bars": 8, "boosts": [[1, 1]]})


# Passages are typed in while this is playing, so its tempo and its drummers are the same.
LOOPED = {**BROOD, "passage": {"first": 8, "last": 9}}

# Seven hums wait for each other, so "Everybody in" brings in the most long notes that it can.
HUMMERS = ["otis", "mabel", "juno", "fen", "biscuit", "wren", "moss"]
CHOIR = {**BROOD, "ducklings": [duckling("pip", "drums", "1777477717774777")] + [
    duckling(name, "hum", f"{row}" + "." * 15, watches=[other for other in HUMMERS if other != name], needs=2)
    for row, name in enumerate(HUMMERS, 1)]}

# For each note, keeps when it's to begin and when it was cued, on the audio's clock. One that's
# stopped before it has begun is never heard.
LISTENER = """
  window.cues = [];
  const start = AudioBufferSourceNode.prototype.start;
  AudioBufferSourceNode.prototype.start = function (when) {
    window.audio = this.context;
    if (this.context instanceof AudioContext) cues.push(this.cue = [when, audio.currentTime]);
    return start.call(this, when);
  };
  window.stops = [];
  const stop = AudioBufferSourceNode.prototype.stop;
  AudioBufferSourceNode.prototype.stop = function () {
    stops.push(this.cue[0] - this.context.currentTime);
    cues = cues.filter(cue => cue !== this.cue);
    return stop.call(this);
  };
"""


def play(browser, meanwhile, brood=BROOD):
    """Gives the gaps between the steps, and the least time by which a note was cued ahead."""
    browser.open(brood)
    browser.click(".play")

    # The audio's clock takes a moment to start.
    time.sleep(3)
    browser.run("cues.length = 0")
    meanwhile(browser)
    time.sleep(2)
    cues = browser.run("cues")
    steps = sorted({when for when, _ in cues})
    assert len(steps) > 40, "too little was played"
    return [b - a for a, b in zip(steps, steps[1:])], min(when - cued for when, cued in cues)


def change_rules(browser):
    for round in range(4):
        for label in ["Needs 1 swimmer", "Swims 5 bars", "Dusk", "Needs 2 swimmers", "Night"]:
            time.sleep(0.41 + 0.07 * round)
            browser.click(f"[aria-label='{label}']")


def loop_and_change_rules(browser):
    browser.click("[role=switch]")
    change_rules(browser)


def change_passages(browser):
    """The changes fall all through a bar, so some come after the next bar has been cued."""
    browser.click("[role=switch]")
    for round in range(60):
        time.sleep(0.27)
        browser.run(f"""for (const field of document.querySelectorAll("[aria-label=Passage] [inputmode]")) {{
          field.value = {1 + 7 * round};
          for (const kind of ["input", "change"]) field.dispatchEvent(new Event(kind, {{bubbles: true}}));
        }}""")


def bring_in(button, step):
    """Presses the button so many steps into bar 3."""
    def meanwhile(browser):
        browser.run(f"""const watch = setInterval(() => {{
          if (document.querySelector(".now strong").textContent !== "Bar 3") return;
          clearInterval(watch);
          setTimeout(() => document.querySelector("{button}").click(), {step * STEP * 1000});
        }}, 2)""")
        time.sleep(2.5)
    return meanwhile


def hold_up(browser):
    time.sleep(1)
    browser.run("for (const end = performance.now() + 1500; performance.now() < end; );")
    time.sleep(2)


def stop_audio(browser):
    time.sleep(1)
    browser.run("audio.suspend()")
    time.sleep(4)
    browser.run("audio.resume()")
    time.sleep(2)


def is_even(gaps, lead):
    return all(abs(gap - STEP) < 0.001 for gap in gaps) and lead >= 0


def report(title, is_good, gaps, lead):
    print(f"{'ok' if is_good else 'FAILED'}: {title}. Steps were {min(gaps) * 1000:.1f} to "
          f"{max(gaps) * 1000:.1f} ms apart, and the closest cue was {lead * 1000:.0f} ms ahead.")
    return is_good


def check(browser):
    browser.on_each_page(LISTENER)
    browser.call("Emulation.setCPUThrottlingRate", rate=float(sys.argv[1]) if sys.argv[1:] else 1)

    first = True
    for kind, brood in [("a pattern", BROOD), ("dropouts", DROPOUTS)]:
        gaps, lead = play(browser, change_rules, brood)
        first &= report(f"with {kind}, the beat stays even while rules are changed", is_even(gaps, lead), gaps, lead)

    gaps, lead = play(browser, loop_and_change_rules, LOOPED)
    is_round = browser.run("document.querySelector('.now strong').textContent") in ["Bar 8", "Bar 9"]
    first &= report("the beat stays even as a loop comes round", is_even(gaps, lead) and is_round, gaps, lead)

    gaps, lead = play(browser, change_passages, LOOPED)
    stops = browser.run("stops")
    is_good = is_even(gaps, lead) and min(stops, default=0) > 0
    first &= report(f"it stays even as the passage changes, with {len(stops)} notes taken back in time", is_good, gaps, lead)

    # A sound is only slow the first time that it's made, so each press gets a page of its own.
    for step in [8, 14.6, 14.8, 15.2, 15.7]:
        gaps, lead = play(browser, bring_in(".everybody", step), CHOIR)
        are_in = browser.run("document.querySelector('.now').textContent").endswith(" 8 in the pond")

        # The 21 notes of the hums all begin together, unless the press was too late for the first step.
        starts = [when for when, _ in browser.run("cues")]
        are_heard = step > 15.5 or max(map(starts.count, starts)) > 21
        is_good = is_even(gaps, lead) and are_in and are_heard
        first &= report(f"it stays even as everybody is called in at step {step}", is_good, gaps, lead)

    # Otis is selected, since he's listed first. His chord, Pip's kick and the plop are five notes.
    otis_first = {**CHOIR, "ducklings": CHOIR["ducklings"][1:] + CHOIR["ducklings"][:1]}
    for step in [14.8, 15.2]:
        gaps, lead = play(browser, bring_in(".boosts button", step), otis_first)
        starts = [when for when, _ in browser.run("cues")]
        is_good = is_even(gaps, lead) and max(map(starts.count, starts)) == 5
        first &= report(f"Jump next bar at step {step} is heard once, from the first step", is_good, gaps, lead)

    gaps, lead = play(browser, hold_up)
    odd = [gap for gap in gaps if abs(gap - STEP) >= 0.001]
    is_resumed = len(odd) == 1 and 1.3 < odd[0] < 1.7
    second = report("a hold-up makes one gap, and no rush", is_resumed, gaps, lead)

    # The step after the stop may come a little early, since the audio's clock is found afresh.
    gaps, lead = play(browser, stop_audio)
    is_spread = sum(gap < STEP - 0.001 for gap in gaps) <= 1
    third = report("notes don't pile up while the browser stops the audio", is_spread, gaps, lead)
    return first and second and third


chromium.run(check)

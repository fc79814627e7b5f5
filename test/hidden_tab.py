#!/usr/bin/env python3
"""Checks that the built page keeps its tempo behind another tab, whatever the reason for its silence.

A browser slows the timers of a hidden tab that makes no sound. It spares one that has sounded in the
last half minute, so these songs are silent from the start. slow/background.py has some that aren't.
"""
import multiprocessing, sys, time

import chromium

# Steps are longest at the slowest tempo, so a busy machine is least likely to hold one up.
TEMPO = 70
BAR = 240 / TEMPO

# Neither will jump before the other, until Pip's boost.
WAITING = [{"name": "pip", "watches": ["otis"], "needs": 1, "boosts": [[400, 1]]},
           {"name": "otis", "watches": ["pip"], "needs": 1}]
STOP_AUDIO = """
  const resume = AudioContext.prototype.resume;
  AudioContext.prototype.resume = function () { return resume.call(this).then(() => this.suspend()); };
"""
SILENCES = [
    ("a lull", {"ducklings": WAITING}, ""),
    ("a silent loop", {"ducklings": WAITING, "passage": {"first": 2, "last": 3}},
     "document.querySelector('[role=switch]').click()"),
    ("an empty part", {"ducklings": [{"name": "pip", "swim_bars": 8}]},
     "for (const _ of [1, 2]) document.querySelector('[aria-label=\"Next bar\"]').click()"),
    ("stopped audio", {"ducklings": [{"name": "pip", "part": "1" * 16}]}, STOP_AUDIO),
]


def keeps_time(browser, title, brood, beforehand):
    browser.on_each_page(chromium.BAR_TIMER)
    browser.open({"mood": "morning", "tempo": TEMPO, **brood})
    browser.run(beforehand)
    browser.click(".play")
    with browser.behind_another_tab():
        time.sleep(5 * BAR + 2)

    # The first bar may have been shown before Play was pressed.
    starts = [at for _, at in browser.run("bars")][1:]
    lengths = [b - a for a, b in zip(starts, starts[1:])]
    is_good = len(lengths) >= 4 and abs(sum(lengths) - len(lengths) * BAR) < 1
    print(f"{'ok' if is_good else 'FAILED'}: in {title}, bars of {BAR:.2f} seconds took",
          ", ".join(f"{length:.2f}" for length in lengths) or "too long to time")
    return is_good


def play(silence):
    chromium.run(lambda browser: keeps_time(browser, *silence))


# Each has a browser of its own, so that they can be played at the same time.
if __name__ == "__main__":
    runs = [multiprocessing.Process(target=play, args=[silence]) for silence in SILENCES]
    for run in runs:
        run.start()
    for run in runs:
        run.join()
    sys.exit(any(run.exitcode for run in runs))

#!/usr/bin/env python3
"""Plays the built page in Chromium, in real time, and checks that its sound doesn't clip.

    stet build && slow/loudness.py
"""
import time

from shared import chromium

NAMES = ["pip", "otis", "mabel", "juno", "fen", "biscuit", "wren", "moss"]
VOICES = ["drums", "bass", "hum", "harp", "marimba", "quack", "flute", "bells", "drips"]

# Keeps the loudest sample that reaches the loudspeaker, out of 1.
LISTENER = """
  window.peak = 0;
  const connect = AudioNode.prototype.connect;
  AudioNode.prototype.connect = function (to) {
    if (to instanceof AudioDestinationNode) {
      window.ear = this.context.createScriptProcessor(4096, 2, 2);
      ear.onaudioprocess = ({ inputBuffer }) => {
        for (const channel of [0, 1]) {
          for (const sample of inputBuffer.getChannelData(channel)) {
            peak = Math.max(peak, Math.abs(sample));
          }
        }
      };
      connect.call(this, ear);
      connect.call(ear, to);
    }
    return connect.call(this, to);
  };
"""


def sings_cleanly(browser, voice):
    ducklings = [{"name": name, "voice": voice, "part": "1" * 16} for name in NAMES]
    browser.open({"mood": "morning", "tempo": 160, "ducklings": ducklings})
    browser.click(".play")
    time.sleep(4)
    peak = browser.run("peak")
    is_good = 0.5 < peak < 1
    print(f"{'ok' if is_good else 'FAILED'}: eight singing {voice} in unison peak at {peak:.3f}.")
    return is_good


def check(browser):
    browser.on_each_page(LISTENER)
    return all([sings_cleanly(browser, voice) for voice in VOICES])


chromium.run(check)

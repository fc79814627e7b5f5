"""What the slow scripts share: the gate's Chromium, and a listener for when notes begin."""
import pathlib, sys

sys.path.insert(0, str(pathlib.Path(__file__).parent.parent / "test"))
import chromium

# Keeps each live note in `notes`. Its `due` and `cued` are on the audio's clock, and `heard` is on
# the page's. One that's taken back gets `stopped`, on the audio's clock too.
NOTE_TIMER = """
  window.notes = [];
  const {start, stop} = AudioBufferSourceNode.prototype;
  AudioBufferSourceNode.prototype.start = function (due) {
    if (this.context instanceof AudioContext) {
      window.audio = this.context;
      const cued = audio.currentTime;
      notes.push(this.note = {due, cued, heard: performance.now() / 1000 + due - cued});
    }
    return start.call(this, due);
  };
  AudioBufferSourceNode.prototype.stop = function () {
    this.note.stopped = this.context.currentTime;
    return stop.call(this);
  };
"""

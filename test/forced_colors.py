#!/usr/bin/env python3
"""Takes pictures of the built page with forced colors on, light and dark, and checks what can be seen.

`stet test` can't force colors. Two colors count as different if their contrast is 3 to 1.
"""
import collections, json

import chromium


def pixels(browser, selector, margin=4):
    """The brightness of each pixel of an element, and of a margin around it, from 0 to 1."""
    x, y, width, height = browser.run(f"""(box => [box.x, box.y, box.width, box.height])(
      document.querySelector({json.dumps(selector)}).getBoundingClientRect())""")
    clip = {"x": x - margin, "y": y - margin, "width": width + 2 * margin, "height": height + 2 * margin, "scale": 1}
    picture = browser.call("Page.captureScreenshot", clip=clip)["data"]
    return browser.call("Runtime.evaluate", awaitPromise=True, returnByValue=True, expression=f"""(async () => {{
      const image = await createImageBitmap(new Blob([Uint8Array.from(atob("{picture}"), c => c.charCodeAt(0))]));
      const pen = new OffscreenCanvas(image.width, image.height).getContext("2d");
      pen.drawImage(image, 0, 0);
      const light = Array.from(pen.getImageData(0, 0, image.width, image.height).data,
        level => level <= 10 ? level / 255 / 12.92 : ((level / 255 + 0.055) / 1.055) ** 2.4);
      return Array.from({{length: light.length / 4}},
        (_, at) => 0.2126 * light[4 * at] + 0.7152 * light[4 * at + 1] + 0.0722 * light[4 * at + 2]);
    }})()""")["result"]["value"]


def differ(one, other):
    return (max(one, other) + 0.05) / (min(one, other) + 0.05) >= 3


def main_color(picture):
    return collections.Counter(picture).most_common(1)[0][0]


def is_filled(browser, selector):
    return differ(main_color(pixels(browser, selector, margin=0)), main_color(pixels(browser, "hgroup")))


def is_seen(browser, selector):
    """Whether hiding it makes a plain difference to more than a few pixels."""
    style = f"document.querySelector({json.dumps(selector)}).style"
    shown = pixels(browser, selector)
    browser.run(f"{style}.visibility = 'hidden'")
    hidden = pixels(browser, selector)
    browser.run(f"{style}.visibility = ''")
    return sum(map(differ, shown, hidden)) >= 8


def label_of(name):
    return f"label:has([aria-label='{name}'])"


def faults_in_first_light(browser):
    names = browser.run("[...document.querySelectorAll('.setting input')].map(field => field.ariaLabel)")
    marked = [name for name in names if is_filled(browser, label_of(name))]
    if marked != ["Watches Fen", "Watches Biscuit", "Needs 1 swimmer", "Swims 8 bars", "Rests 6 bars"]:
        yield f"those that look picked are {marked}"

    # After a key press, the browser shows the focus.
    browser.call("Input.dispatchKeyEvent", type="rawKeyDown", key="Tab", windowsVirtualKeyCode=9)
    for name in ["Watches Otis", "Watches Fen", "Swims 8 bars", "Playhead"]:
        control = label_of(name) if name in names else ".strip"
        before = pixels(browser, control)
        browser.run(f"document.querySelector(\"[aria-label='{name}']\").focus()")
        is_ringed = sum(map(differ, before, pixels(browser, control))) > 100
        if not is_ringed or is_filled(browser, control) != (name in marked):
            yield f"the focus on {name} can't be told from a pick"
        browser.run("document.activeElement.blur()")

    for mark in [".duck-biscuit > :nth-child(1 of .swim)", ".duck-biscuit > :nth-child(2 of .swim)", ".day-in-view"]:
        if not is_seen(browser, mark):
            yield f"{mark} can't be seen"


# Gives a selector for the last element of each kind that matches, with each duckling's as a kind of
# its own. They're found in the page, so a new kind is checked too.
SAMPLES = """(selector => {
  const kinds = new Map();
  for (const element of document.querySelectorAll(selector)) {
    const owners = [element.parentElement, element].map(each => each.getAttribute("class") ?? "");
    const kind = `${owners.join(" ")} ${element.tagName}`.replace(/ +/g, " ");
    element.dataset.sample ??= window.samples = (window.samples ?? 0) + 1;
    kinds.set(kind, `[data-sample="${element.dataset.sample}"]`);
  }
  return [...kinds];
})"""
PICKS = ".setting label:has(:checked), [aria-pressed=true]"

# Washes and guide lines are faint on purpose, as are the dares of ducklings that aren't selected.
FAINT = ".track, .bar-line, .silence, .passage, .passage-ruler, .day-ground, .day-silence, .dares:not(.selected) *"
MARKS = f":is(.strip, .chart) :is(rect, line, circle, path, text):not({FAINT}), .names button"


def faults_anywhere(browser):
    browser.run("""const field = document.querySelector("[aria-label=Passage] [inputmode]");
      field.value = 9;
      for (const kind of ["input", "change"]) field.dispatchEvent(new Event(kind, {bubbles: true}));""")
    marks = browser.run(f"{SAMPLES}({json.dumps(MARKS)})")
    assert len(marks) > 40, marks
    yield from (f"{kind} can't be seen" for kind, mark in marks if not is_seen(browser, mark))

    for lane in range(8):
        browser.run(f"document.querySelectorAll('[role=tab]')[{lane}].click()")
        for kind, pick in browser.run(f"{SAMPLES}({json.dumps(PICKS)})"):
            if not is_filled(browser, pick):
                yield f"in lane {lane + 1}, {kind} doesn't look picked"


def check(browser):
    browser.call("Emulation.setDeviceMetricsOverride", width=1366, height=900, deviceScaleFactor=1, mobile=False)
    is_good = True
    for theme in ["light", "dark"]:
        media = {"forced-colors": "active", "prefers-color-scheme": theme, "prefers-reduced-motion": "reduce"}
        browser.call("Emulation.setEmulatedMedia", features=[{"name": name, "value": value} for name, value in media.items()])
        browser.open_afresh()
        faults = [*faults_in_first_light(browser), *faults_anywhere(browser)]
        print(f"{'FAILED' if faults else 'ok'}: the {theme} theme", *faults, sep="\n  ")
        is_good &= not faults
    return is_good


chromium.run(check)

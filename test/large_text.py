#!/usr/bin/env -S python3 -B
"""With the browser's default font at up to 24 pixels, everything is within reach."""
import sys
from chromium import open_bay

faults = []


def expect(tab, where, code):
    """The code gives a list of what's wrong."""
    faults.extend(f"{where}: {fault}" for fault in tab.run(code))


def swipe(tab, x, y, fall):
    tab.call("Input.dispatchTouchEvent", type="touchStart", touchPoints=[{"x": x, "y": y}])
    for step in range(1, 9):
        point = {"x": x, "y": y + fall * step / 8}
        tab.call("Input.dispatchTouchEvent", type="touchMove", touchPoints=[point])
        tab.run("runFrames(1).then(redraw)")
    tab.call("Input.dispatchTouchEvent", type="touchEnd", touchPoints=[])


def check_phone(tab, width, height):
    where = f"{width} by {height}"
    tab.resize(width, height, font=16)
    expect(tab, where, "document.documentElement.scrollHeight > innerHeight ? ['it scrolls at 16'] : []")

    tab.resize(width, height, font=24)
    tab.run("runFrames(20)")
    expect(tab, where, "outOfReach('input, button, .ledger dd, figcaption')")

    # The mast is a little to the right of the middle of the bay. A drag that's below it takes the
    # sail to starboard, which leaves clockwise eddies.
    tab.run("press('Start over'); scrollTo(0, 100); runFrames(2)")
    bay = tab.run("one('#bay').getBoundingClientRect().toJSON()")
    swipe(tab, bay["x"] + bay["width"] / 2 + 10, bay["y"] + bay["height"] / 2, fall=60)
    expect(tab, where, "scrollY != 100 ? ['a drag of the sail scrolls'] : []")
    expect(tab, where, "+all('#sail dd')[1].textContent > 15 ? [] : ['the sail does not swing']")

    swipe(tab, 20, bay["y"] - 50, fall=60)
    expect(tab, where, "scrollY < 100 ? [] : ['a finger does not scroll from the title']")


def windows(font):
    """README.md's smallest windows, some usual ones, and each side of where the layout changes."""
    def around(rems):
        return [int(font * rem) + step for rem in rems for step in (-1, 0, 1)]

    widths = {320, 360, 480, 740, 1200, *around([20, 22.5, 30, 46])}
    heights = {320, 420, 640, 800, *around([20, 26.25, 32.5])}
    return [(width, height) for width in sorted(widths) for height in sorted(heights)
            if width >= 320 and height >= 420 or width >= 480 and height >= 320]


def check_every_window(tab, code):
    for font in [16, 20, 24]:
        for width, height in windows(font):
            tab.resize(width, height, font)
            expect(tab, f"{width} by {height} at {font}", code)

    # A small bay is quick to paint.
    tab.resize(320, 420, font=16)


with open_bay() as tab:
    check_phone(tab, 360, 640)
    check_phone(tab, 740, 360)

    # The bottle's notice is the longest.
    tab.resize(320, 420, font=16)
    tab.run("press('Start over'); sailUntil(() => one('.toast')?.textContent.includes('bottle'))")
    tab.run("press('Pause'); showLongestWords()")
    check_every_window(tab, "bayFaults()")

    tab.run("press('Resume'); sailUntil(() => one('.homecoming'))")
    check_every_window(tab, "dialogFaults()")
    tab.run("press('Keep drifting'); press('Help')")
    check_every_window(tab, "dialogFaults()")
    tab.run("press('Forget best')")
    check_every_window(tab, "dialogFaults()")

sys.exit("\n".join(faults) or 0)

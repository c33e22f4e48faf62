#!/usr/bin/env -S python3 -B
"""With the browser's default font at up to 24 pixels, everything is within reach."""
import sys
from chromium import open_bay

faults = []


def expect(tab, where, code):
    """The code gives a list of what's wrong."""
    faults.extend(f"{where}: {fault}" for fault in tab.run(code))


def swipe(tab, x, y, rise):
    tab.call("Input.dispatchTouchEvent", type="touchStart", touchPoints=[{"x": x, "y": y}])
    for step in range(1, 9):
        point = {"x": x, "y": y - rise * step / 8}
        tab.call("Input.dispatchTouchEvent", type="touchMove", touchPoints=[point])
        tab.run("runFrames(1).then(redraw)")
    tab.call("Input.dispatchTouchEvent", type="touchEnd", touchPoints=[])


def check_phone(tab, width, height):
    where = f"{width} by {height}"
    tab.resize(width, height, font=16)
    expect(tab, where, "document.documentElement.scrollHeight > innerHeight ? ['it scrolls at 16'] : []")

    tab.resize(width, height, font=24)
    tab.run("runFrames(20)")
    expect(tab, where, "outOfReach('input, button, .ledger dd, figcaption')")

    # The mast is a little to the right of the middle of the bay.
    tab.run("press('Start over'); scrollTo(0, 0); runFrames(2)")
    bay = tab.run("one('#bay').getBoundingClientRect().toJSON()")
    swipe(tab, bay["x"] + bay["width"] / 2 + 20, bay["y"] + bay["height"] / 2, rise=60)
    expect(tab, where, "scrollY > 0 ? ['a drag of the sail scrolls'] : []")
    expect(tab, where, "all('#sail dd').every(figure => figure.textContent == '0') ? ['no swing'] : []")


with open_bay() as tab:
    check_phone(tab, 360, 640)
    check_phone(tab, 740, 360)

sys.exit("\n".join(faults) or 0)
